// Drops a run that isn't published. Only the run's worker does this, so nothing else has its files.
import cores
import io
import server/saved_state
import ./layout { Folders }
import ./publishing
import ./runs
import ./uploads { Worker }

pub fn drop(worker: Worker, folders: Folders) {
  // **No other run is removed,** and nor is a published one.
  claim before remove(removed, at) {
    removed == worker
      and at == folders
      and last runs.find(worker.run) returned some(run)
      and not run.is_published
  }

  // Nothing is published but the run as it was saved.
  claim before publishing.publish(name, at, given) {
    name == worker.run
      and at == folders
      and last runs.begin_attempt(name) returned some(run)
      and given == run
  }

  run = runs.find(worker.run) else return
  if run.is_published { return }

  // The run's folder may have appeared just before an interruption, and be in use by now.
  if publishing.is_in_place(run, folders) {
    finish_publishing(worker, folders)
  } else {
    remove(worker, folders)
  }
}

fn finish_publishing(worker: Worker, folders: Folders) {
  run = runs.begin_attempt(worker.run) else return
  uploads.change(state => state.mark_complete(worker))
  publishing.publish(worker.run, folders, run)
}

// The files go first. After a failure, the run is then still there to be dropped again, and a new
// run never finds an old one's files.
fn remove(worker: Worker, folders: Folders) {
  claim never uses files except [io.remove_tree, saved_state.Store]
  claim before io.remove_tree(path, _) { path == folders.hidden }

  // **A DROP's OK lasts.** The folder's removal is synced, and then the run's.
  claim before runs.forget(name) {
    name == worker.run and io.remove_tree(folders.hidden, true) returned _
  }

  claim before uploads.State.mark_dropped(_, marked) {
    marked == worker and runs.forget(worker.run) returned true
  }

  // Removing one huge file can take seconds.
  cores.without_blocking(() => io.remove_tree(folders.hidden))
  if not runs.forget(worker.run) { return }
  uploads.change(state => state.mark_dropped(worker))
  Log.line("dropped run {worker.run}")
}
