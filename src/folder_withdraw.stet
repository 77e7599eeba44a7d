// Takes back what a failing run has saved.
part of job_folder

pub type Withdrawal =
  | removed
  | rest_removed  // Some of the files had left the folder already.
  | displaced     // The folder was moved or replaced, or its files were, so nothing was removed.
  | stuck(Text)   // It stays whole, for this reason.

// Undoes a `save`, if the folder holds nothing but what that put there.
pub fn withdraw(saved: Saved) -> Withdrawal {
  remove_own_files(saved) catch e {
    match e {
      Withdrawal(outcome) => outcome
      error.Error(failure) => :stuck("{failure}")
      io.Error(failure) => :stuck(failure.unquoted())
      system.FsError(failure) => :stuck("{failure}")
    }
  }
}

fn remove_own_files(saved: Saved) -> Withdrawal {
  (opened, found) = open_own(saved)
  swap_for_empty(saved) catch failure {
    if failure is Withdrawal(_) or has_files(opened) {
      _ = open_own(saved)  // The swap may have failed because the folder is another's by now.
      fail failure
    }
  }

  // A folder that's moved away just before the swap doesn't make that fail.
  if has_files(opened) { return :displaced }

  // The files have gone, even if this fails.
  if not saved.was_there {
    _ = io.remove_folder_if_empty(saved.folder) catch _ { false }
  }

  if found == saved.stamps { :removed } else { :rest_removed }
}

// Fails unless the folder has some of the saved files, and no others.
fn open_own(saved: Saved) -> (io.Folder, Stamps) {
  own = saved.stamps
  if own.is_empty() {
    fail Withdrawal.stuck("its files can't be told from another run's")
  }

  opened = io.Folder.open_to_read(saved.folder) catch e {
    if e.reason is :missing | :not_folder { fail Withdrawal.displaced }
    fail e
  }

  found = stamps_in(opened.handle)
  if not found.is_empty() and own.has_all(found) { return (opened, found) }
  if found.has_all(own) {
    fail Withdrawal.stuck("it also holds files that this run didn't save")
  }

  fail Withdrawal.displaced
}

fn has_files(folder: io.Folder) -> Bool {
  not (folder.list_names() catch io.Error { reason: :missing, .. } { [] }).is_empty()
}

// The files all go at once. The library won't swap a folder that's shared with another group. That
// then stays whole, since a kill while removing its files would leave half a job.
fn swap_for_empty(saved: Saved) {
  options = system.TreeOptions { ..tree_options(), replace_target: true }
  file_trees.save_tree_with(saved.folder, options, (edit tree) => {
    tree.add_folder("")
    if saved.was_there { copy_access(saved.folder, open_replacement(saved.folder)) }

    // From here on, no other run can save there, and the library notices a folder that's replaced.
    _ = open_own(saved)
  })
}
