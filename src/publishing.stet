// Publishes a complete run: packs its files if it's to be gzipped, reads them back, and gives their
// folder the run's name.
import io
import ./checking { Changed, WrongSize, check_files, check_names }
import ./checkpoints
import ./layout { Folders }
import ./packing
import ./runs { Name, Run }
import ./tallies { Tally }
import ./unbroken { Input }

// `run` is as it was last saved. It's safe to call this again after a failure or a crash.
pub fn publish(name: Name, folders: Folders, run: Run) {
  require run.progress.is_complete() and not run.progress.is_apart()

  // Whoever calls this, the tally is an unbroken upload's last, and that upload isn't apart.
  claim before move_into_place(_, _) {
    every input: Input {
      if run.is_part_of(input) { run.progress.tally.is_whole(input) and not input.is_apart() }
    }
  }

  // A gzip run only publishes what this try or an earlier one has packed.
  claim before packing.pack(from, tally) { from == folders and tally == run.progress.tally }
  claim before runs.save_packed(saved, tally) { saved == name and packing.pack returned tally }
  claim before move_into_place(from, tally) {
    match run.settings.format {
      :plain => from == folders and tally == run.progress.tally
      :gzip => from == folders.for_packed()
        and (run.packed == tally or runs.save_packed(name, tally) returned _)
    }
  }

  // The plain files are only removed once they're not needed, and before END can get its OK.
  claim before packing.remove_plain_files(_, _) { move_into_place returned _ }
  claim before runs.mark_published(marked) {
    marked == name
      and move_into_place returned _
      and checkpoints.remove_all(folders.hidden) returned _
      and (run.settings.format is :plain
        or packing.remove_plain_files(folders, run.progress.tally) returned _)
  }

  plain = run.progress.tally
  checkpoints.remove_all(folders.hidden)
  match run.settings.format {
    :plain => move_into_place(folders, plain)
    :gzip => {
      move_into_place(folders.for_packed(), pack_unless_published(name, folders, run))
      packing.remove_plain_files(folders, plain)
    }
  }

  runs.mark_published(name)
  Log.line("published run {name}")
}

// Packs the files, unless an earlier try got as far as publishing the folder. That one may have
// removed the plain files since.
fn pack_unless_published(name: Name, folders: Folders, run: Run) -> Tally {
  if run.packed is some(earlier) and io.exists(folders.published) { return earlier }
  packed = packing.pack(folders, run.progress.tally)
  runs.save_packed(name, packed)
  packed
}

// This never replaces a published folder, and only takes one for this run's if its files have the
// tally's sizes and checksums.
pub fn move_into_place(folders: Folders, tally: Tally) {
  claim before io.rename_new(from, _) { check_files(from, tally) returned _ }
  claim if succeeds {
    io.rename_new(folders.hidden, folders.published, true) returned _
      or (check_files(folders.published, tally) returned _
        and io.sync_parent(folders.published) returned _)
  }

  if io.exists(folders.hidden) {
    // Reading a run can take minutes. Don't start in vain, or miss a file that turns up meanwhile.
    check_names(folders.hidden, tally)
    check_files(folders.hidden, tally)
    check_names(folders.hidden, tally)
    io.rename_new(folders.hidden, folders.published)
  } else {
    check_files(folders.published, tally)
    io.sync_parent(folders.published)
  }
}

// Whether `publish` has already moved the run's files into place, and they're unchanged.
pub fn is_in_place(run: Run, folders: Folders) -> Bool {
  if run.progress.is_apart() { return false }  // Only someone else can have moved its folder.
  match run.settings.format {
    :plain => run.progress.is_complete() and was_moved(folders, run.progress.tally)
    :gzip => run.packed is some(packed) and was_moved(folders.for_packed(), packed)
  }
}

fn was_moved(folders: Folders, tally: Tally) -> Bool {
  if io.exists(folders.hidden) { return false }
  check_files(folders.published, tally) catch WrongSize(_) | Changed(_) { return false }
  true
}
