// Puts a job in a new or empty folder.
part of job_folder

data CannotReplace {}

CannotReplace is Shown {
  fn text(self) -> Text {
    "the job can't appear there all at once and keep the folder's group and permissions, "
      + "so name a new folder inside it"
  }
}

// What a save has put in a folder.
pub type Saved {
  pub readonly folder: Path,
  pub readonly is_finished: Bool,  // false if the disk failed once the folder had appeared
  was_there: Bool,
  stamps: Stamps?,  // none if they couldn't be taken
}

// How far a save has come, which decides what its failure means.
type Stage =
  | waiting  // The library hasn't yet made the private folder.
  | filling
  | filled(stamps: Stamps?)  // All that's left is to put that folder in place.

// The folder appears whole or not at all. It mustn't hold anything yet, since the press may be
// working from an earlier job there.
pub fn save(folder: Path, job: Job) -> Saved {
  claim if succeeds { result.folder == folder }

  was_there = is_empty_folder(folder)
  var stage = Stage.waiting, is_finished = true
  {
    if was_there { replace_empty(folder, job, edit stage) } else { create(folder, job, edit stage) }
  } catch error.Error(failure) {
    // If the job may have appeared all the same, the caller has to be able to withdraw it.
    if stage is not :filled(_) or failure.had_no_effect() or not may_have_files(folder) {
      fail failure
    }

    is_finished = false
  }

  :filled(stamps) = stage else panic("the files were added")
  Saved { folder, is_finished, was_there, stamps }
}

fn may_have_files(folder: Path) -> Bool {
  names = io.list_names(folder) catch e { return e.reason != :missing }
  not names.is_empty()
}

// The stamps are taken while the files are still private, so they can't be anyone else's.
fn create(folder: Path, job: Job, edit stage: Stage) {
  file_trees.save_tree_with(folder, tree_options(), (edit tree) => {
    stage = :filling

    // This can't be found if the folder's name is very long, which is no reason to refuse it.
    replacement = some(open_replacement(folder)) catch _ { none }
    add_files(edit tree, job)
    stage = :filled(if replacement is some(opened) { stamps_in(opened) } else { none })
  })
}

fn replace_empty(folder: Path, job: Job, edit stage: Stage) {
  options = system.TreeOptions { ..tree_options(), allow_empty_target: true }
  file_trees.save_tree_with(folder, options, (edit tree) => {
    stage = :filling
    replacement = open_replacement(folder)
    copy_access(folder, replacement)  // This comes first, since the files inherit from it.
    add_files(edit tree, job)
    confirm_access(folder, replacement)
    stage = :filled(stamps_in(replacement))
  }) catch e {
    failure = match e {
      error.Error(failure) => failure
      io.Error(failure) => failure.error()
      system.FsError(failure) => failure.error()
    }

    // A folder is busy at first if another `write` has it, and at the end if it's a mount point.
    is_obstacle = match system.fs_error_of(failure) {
      some(:busy) => stage is not :waiting
      some(:full | :other | :too_large | :too_many) => false
      else => true
    }

    if is_obstacle and is_empty_folder(folder) { fail CannotReplace {} }
    fail failure
  }
}

fn add_files(edit tree: file_trees.TreeWriter, job: Job) {
  for name, bytes in job.print_files { tree.add_file(name, fill: add => add(bytes)) }
  tree.add_file(job.kind.list_name, fill: add => add(job.roll_list))
}

// What can't be listed doesn't count, and so is never replaced.
fn is_empty_folder(folder: Path) -> Bool {
  io.list_names(folder).is_empty() catch _ { false }
}

fn tree_options() -> system.TreeOptions {
  system.TreeOptions { max_total_bytes: Size.largest(), max_entries: Size.largest(), mode: 0o666 }
}
