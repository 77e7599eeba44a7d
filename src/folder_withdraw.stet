// Takes back what a failing run has saved.
part of job_folder

pub type Withdrawal =
  | removed
  | rest_removed    // Some of the files had left the folder already.
  | left(Obstacle)  // Nothing was removed.

pub type Obstacle =
  | displaced    // The folder was moved or replaced, or its files were.
  | stuck(Text)  // It stays whole, for this reason.

// Undoes a `save`, if the folder holds nothing but what that put there.
pub fn withdraw(saved: Saved) -> Withdrawal {
  own = saved.stamps else return :left(:stuck("its files can't be told from another run's"))
  remove_own_files(saved, own) catch e {
    reason = match e {
      error.Error(failure) => "{failure}"
      io.Error(failure) => failure.unquoted()
      system.FsError(failure) => "{failure}"
    }

    :left(:stuck(reason))
  }
}

// Fails only if the disk does, or refuses.
fn remove_own_files(saved: Saved, own: Stamps) -> Withdrawal {
  // This stays open, to show whether the files have gone, wherever their folder is by then.
  opened = open_if_there(saved.folder) else return :left(:displaced)
  found = stamps_in(opened.handle)
  if obstacle_in(found, own) is some(obstacle) { return :left(obstacle) }

  late_obstacle = swap_for_empty(saved, own) catch failure {
    // The swap may have failed because the folder is another's by now.
    if has_files(opened) {
      return :left(obstacle_at(saved.folder, own) else fail failure)
    }

    none
  }

  if late_obstacle is some(obstacle) { return :left(obstacle) }

  // A folder that's moved away just before the swap doesn't make that fail.
  if has_files(opened) { return :left(:displaced) }

  // The files have gone, even if this fails.
  if not saved.was_there {
    _ = io.remove_folder_if_empty(saved.folder) catch _ { false }
  }

  if found == own { :removed } else { :rest_removed }
}

// A folder may be emptied only if it has some of the run's own files, and no others.
fn obstacle_in(found: Stamps?, own: Stamps) -> Obstacle? {
  files = found else return :displaced
  if own.has_all(files) { return none }
  if files.has_all(own) {
    return :stuck("it also holds files that this run didn't save")
  }

  :displaced
}

fn obstacle_at(folder: Path, own: Stamps) -> Obstacle? {
  opened = open_if_there(folder) else return :displaced
  obstacle_in(stamps_in(opened.handle), own)
}

fn open_if_there(folder: Path) -> io.Folder? {
  some(io.Folder.open_to_read(folder)) catch io.Error { reason: :missing | :not_folder, .. } {
    none
  }
}

fn has_files(folder: io.Folder) -> Bool {
  not (folder.list_names() catch io.Error { reason: :missing, .. } { [] }).is_empty()
}

// Failing is the only way to stop a swap that the library has begun.
data CalledOff { obstacle: Obstacle }

// The files all go at once, unless a last look finds an obstacle, which is returned. The library
// won't swap a folder that's shared with another group. That then stays whole, since a kill while
// removing its files would leave half a job.
fn swap_for_empty(saved: Saved, own: Stamps) -> Obstacle? {
  options = system.TreeOptions { ..tree_options(), replace_target: true }
  file_trees.save_tree_with(saved.folder, options, (edit tree) => {
    tree.add_folder("")
    if saved.was_there { copy_access(saved.folder, open_replacement(saved.folder)) }

    // From here on, no other run can save there, and the library notices a folder that's replaced.
    if obstacle_at(saved.folder, own) is some(obstacle) { fail CalledOff { obstacle } }
  }) catch CalledOff(stop) {
    return stop.obstacle
  }

  none
}
