// These tests break each rule in `State.rules` on purpose, which the server never does.

// A run whose files have one pair and have ended.
fn complete_run(is_published: Bool) -> Run {
  end = Position { offset: 9, record_count: 1 }
  Run {
    settings: Settings { shard_count: 1, look_ahead: 1 },
    progress: Progress {
      placed: Both { first: end, second: end },
      ends: Both { first: end, second: end },
      tally: Tally { ..Tally(1), pair_count: 1 },
    },
    is_published,
  }
}

fn is_allowed(is_published: Bool, make_edit: fn(edit Run)) -> Bool {
  var run = complete_run(is_published)
  make_edit(edit run)
  allows_change(is_published, state => state.runs.put("oak", run))
}

fn allows_change(is_published: Bool, change: fn(edit State)) -> Bool {
  var before = State {}, tx = saved_state.fake_tx("", Moment.epoch())
  before.runs.insert("oak", complete_run(is_published))
  var after = copy before
  change(edit after)
  saved_state.run_rules(before, after, edit tx)
  tx.broken_rule is none
}

test "a run's settings can't change" {
  expect not is_allowed(false, run => { run.settings.look_ahead = 2 })
}

test "progress that loses or repeats a record isn't saved" {
  expect not is_allowed(false, run => { run.progress.placed.second.record_count = 2 })
  expect not is_allowed(false, run => { run.progress.tally.unpaired_counts.first = 1 })
}

test "only a complete run is published, and then it's final" {
  expect is_allowed(false, run => { run.is_published = true })
  expect not is_allowed(false, run => {
    run.progress.ends.second = none
    run.is_published = true
  })

  expect not is_allowed(true, run => { run.is_published = false })
}

test "a run that's apart can't be marked as published" {
  count: Size = each(1_000, 1_001)
  expect (count == 1_000) == is_allowed(false, run => {
    for side in Side.all {
      run.progress.placed.at(side).record_count += count
      run.progress.ends.at(side) = run.progress.placed.at(side)
      run.progress.tally.unpaired_counts.at(side) = count
      run.progress.strays.at(side) = count
    }

    run.is_published = true
  })
}

test "a run can only be removed until it's published" {
  is_published = each(false, true)
  expect allows_change(is_published, state => state.runs.remove("oak")) == not is_published
}
