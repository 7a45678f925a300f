// Publishes a run's folder, by giving it the run's name.
import io
import ./checking { Changed, WrongSize, check_files, check_names }
import ./layout { Folders }
import ./tallies { Tally }

// It's safe to call this again after a failure or a crash. It never replaces a published folder,
// and only takes one for this run's if its files have the tally's sizes and checksums.
pub fn move_into_place(folders: Folders, tally: Tally) {
  claim before io.rename_new(from, _) { check_files(from, tally) returned _ }
  claim if succeeds {
    io.rename_new(folders.hidden, folders.published, true) returned _
      or (check_files(folders.published, tally) returned _
        and io.sync_parent(folders.published) returned _)
  }

  if io.exists(folders.hidden) {
    // Reading a run can take minutes. Don't start in vain, or miss a file that turns up meanwhile.
    check_names(folders.hidden, tally)
    check_files(folders.hidden, tally)
    check_names(folders.hidden, tally)
    io.rename_new(folders.hidden, folders.published)
  } else {
    check_files(folders.published, tally)
    io.sync_parent(folders.published)
  }
}

// Whether `move_into_place` has already moved these files into place, and they're unchanged.
pub fn was_moved(folders: Folders, tally: Tally) -> Bool {
  if io.exists(folders.hidden) { return false }
  check_files(folders.published, tally) catch WrongSize(_) | Changed(_) { return false }
  true
}
