import sim
import ./fastq { Parser }
import ./uploads { Uploads }

with Uploads = uploads.new()

fn new_job() -> Job {
  _ = uploads.change(state => state.join("oak", :first))
  worker = uploads.change(state => state.assign_worker()) else panic("the upload needs a worker")
  Job(worker, Run(runs.Settings { shard_count: 1, look_ahead: 1 }), Folders("out", "oak"))
}

test "a job stops at a batch that repeats the last one, or that comes after a lost one" {
  var parser = Parser(:first, Position {})
  deliveries = ["a", "b", "c"].map(name => {
    Delivery { batch: Frozen.of(parser.feed("@{name}\nA\n+\nI\n")), is_last: false }
  })

  next = each(0..3)
  if next != 1 { sim.allow_panics(1) }
  is_taken = tasks.isolated(() => {
    var job = new_job()
    job.receive(:first, deliveries[0])
    job.receive(:first, deliveries[next])
    true
  }) catch _ {
    false
  }

  expect is_taken == (next == 1)
}
