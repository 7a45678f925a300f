// paired-reads --listen HOST:PORT [--data DIR] [--save-every BYTES]
//
// Receives pairs of sequence files, and publishes shards in which every read has its partner.
import cli
import io
import net
import tasks
import server/listener
import server/saved_state
import ./dropping
import ./jobs
import ./packing
import ./publishing
import ./runs { database }
import ./talk
import ./uploads { Uploads }
import ./worker
import ./shards

// The claims on `work`, `drop` and `receive_file` cover the whole server, since nothing goes around
// them.
claim never uses runs.save_progress except [worker.work]
claim never uses runs.save_progress except [jobs.Job.save]  // That syncs the files first.
claim never uses shards.append except [worker.work]
claim never uses shards.Output.prepare_files except [worker.work]
claim never uses publishing.publish except [worker.work, dropping.drop]
claim never uses packing.pack except [publishing.publish]
claim never uses runs.save_packed except [publishing.publish]
claim never uses publishing.move_into_place except [publishing.publish]
claim never uses packing.remove_plain_files except [publishing.publish]
claim never uses runs.mark_published except [publishing.publish]
claim never uses uploads.State.take_delivery except [jobs.take_delivery]
claim never uses uploads.State.deliver except [talk.offer]
claim never uses talk.offer except [talk.receive_file]

// Likewise for the claims on dropping a run.
claim never uses uploads.State.request_drop except [talk.drop]
claim never uses io.remove_tree except [dropping.remove, packing.pack]
claim never uses runs.forget except [dropping.remove]
claim never uses uploads.State.mark_dropped except [dropping.remove]
claim never uses dropping.remove except [dropping.drop]
claim never uses dropping.drop except [worker.work_or_drop]

data Options is cli.Cli {
  listen: net.Address,  // where clients connect
  data: cli.File?,  // the folder for shards and saved progress (data by default)
  save_every: jobs.SaveInterval = 32 << 20,  // how many bytes a run places between saves
}

fn serve(address: net.Address, config: worker.Config) {
  has_listened = listener.serve(
    address.host,
    address.port,
    talk.options,
    port => Console.line("listening on {address.line_with_port(port)}"),
    connection => talk.handle_connection(edit connection),
    talk.send_goodbye,
    background: () => worker.run_workers(config),
  )
  if not has_listened { tasks.quit(1) }
}

// The exit code is 2 for a bad option, 3 if the data is in use, 4 if it's damaged, and 1 for any
// other failure.
fn main() {
  options = cli.read<Options>("paired-reads")
  folder: Path = options.data?.path() else "data"
  io.make_folders(folder)
  config = worker.Config { shards_folder: "{folder}/shards", save_every: options.save_every }
  with saved_state.Store = database.open_in("{folder}/store", saved_state.Options {}) {
    with Uploads = uploads.new() { database.upkeep().run(() => serve(options.listen, config)) }
  }
}
