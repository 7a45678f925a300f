import ./prefixes { Prefix }

fn at(offset: Size) -> Place { Place { position: Position { offset } } }

fn up_to(offset: Size, is_last: Bool = false) -> Delivery {
  Delivery { batch: Frozen.of(Batch(at(offset).position)), is_last }
}

fn State.start_worker(edit self, first_end: Place? = none, seen: Position = Position {}) -> Worker {
  worker = @assign_worker() else panic("no upload needs a worker")
  first = ResumePoint { start: at(10), end: first_end, seen }
  @open(worker, Both { first, second: ResumePoint { start: at(20) } })
  worker
}

test "an upload gets one worker, which says where each file starts" {
  var state = State {}
  (first, second) = (state.join("oak", :first), state.join("oak", :second))
  expect state.start_of(first) is none

  _ = state.start_worker()
  expect state.assign_worker() is none
  expect state.start_of(first) == at(10) and state.start_of(second) == at(20)
}

test "a sender waits until the worker takes its last batch, and the other sender doesn't" {
  var state = State {}
  (first, second) = (state.join("oak", :first), state.join("oak", :second))
  worker = state.start_worker()
  expect state.deliver(first, up_to(30))
  expect not state.deliver(first, up_to(40))
  expect state.deliver(second, up_to(50))

  expect state.take_delivery(worker, :first)?.end() == at(30)
  expect state.deliver(first, up_to(40))
}

test "a newer sender takes over after the last batch that was delivered" {
  var state = State {}
  older = state.join("oak", :first)
  worker = state.start_worker()
  expect state.deliver(older, up_to(30))

  newer = state.join("oak", :first)
  expect state.deliver(older, up_to(40)) fails :replaced
  expect state.is_closed(older) fails :replaced
  state.leave(older)
  expect state.start_of(newer) == at(30) and state.has_senders(worker)
  state.leave(newer)
  expect not state.has_senders(worker)
}

test "a closed upload's sender and worker can't touch the next one" {
  var state = State {}
  older = state.join("oak", :first)
  worker = state.start_worker()
  expect not state.is_closed(older)
  state.close(worker)
  expect state.is_closed(older)
  expect state.deliver(older, up_to(30)) fails :closed

  newer = state.join("oak", :first)
  _ = state.start_worker()
  state.close(worker)
  expect state.deliver(older, up_to(30)) fails :closed
  expect state.start_of(newer) == at(10)
}

test "a file has only one end, which reaches the worker once" {
  var state = State {}
  sender = state.join("oak", :first)
  worker = state.start_worker(first_end: at(30))
  expect state.deliver(sender, up_to(31)) fails :mismatch
  expect state.deliver(sender, up_to(29, is_last: true)) fails :mismatch

  expect state.deliver(sender, up_to(30, is_last: true))
  expect state.take_delivery(worker, :first)?.is_last == true
  expect state.deliver(sender, up_to(30, is_last: true))
  expect not state.has_delivery(worker, :first)
}

test "a gzipped file's end has to have the same bytes, and not just the same text" {
  var state = State {}
  sender = state.join("oak", :first)
  ends = [7, 8].map(size => Place.at_end(at(30).position, Prefix { size }))
  _ = state.start_worker(first_end: ends[0])
  plain = up_to(30, is_last: true)
  expect state.deliver(sender, plain) fails :mismatch
  expect state.deliver(sender, Delivery { ..plain, checkpoint: ends[1].checkpoint }) fails :mismatch
  expect state.deliver(sender, Delivery { ..plain, checkpoint: ends[0].checkpoint })
}

test "a file has to have the records that were seen, and may differ after them" {
  (names, is_last, is_taken) = each(
    ("a", false, true),
    ("a b", true, true),
    ("a b x", false, true),
    ("a", true, false),
    ("a x", false, false),
    ("x b c", false, false),
    ("as-long-as-two", false, false),
  )
  var state = State {}
  sender = state.join("oak", :first)
  _ = state.start_worker(seen: batch_of("a b").end)
  delivery = Delivery { batch: Frozen.of(batch_of(names)), is_last }
  expect (state.deliver(sender, delivery) catch :mismatch { false }) == is_taken
}

fn batch_of(names: Str) -> Batch {
  var parser = fastq.Parser(:first, Position {})
  parser.feed(names.words().map(name => "@{name}\nA\n+\nI\n").join(""))
}

test "a run over the limit is refused, but a run that has begun can get its second sender" {
  var state = State {}
  for i in 0..max_uploads { _ = state.join("run-{i}", :first) }
  expect state.join("oak", :first) fails :busy
  expect state.join("run-0", :second) succeeds
}

test "an upload that's being dropped admits nobody, and stays until its worker closes it" {
  var state = State {}
  sender = state.join("oak", :first)
  worker = state.start_worker()
  dropper = state.request_drop("oak") else panic("nobody else is dropping it")
  expect state.join("oak", :second) fails :busy
  expect state.request_drop("oak") is none

  state.leave(sender)
  expect not state.close_if_deserted(worker)
  expect not state.is_settled(dropper)
  state.mark_dropped(worker)
  state.close(worker)

  newer = state.join("oak", :first)
  expect state.is_settled(dropper) and state.has_dropped(dropper)
  expect state.has_room(newer)
  state.dismiss(dropper)
  state.leave(newer)
  expect state.guests.is_empty()
}
