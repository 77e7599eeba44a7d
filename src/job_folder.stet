// Keeps a job in a folder of its own.
import error
import file_trees
import io
import system
import ./folder_access { confirm_access, copy_access, open_replacement, private_prefix }
import ./folder_stamps { Stamps, stamps_in }
import ./job { Job, print_file_suffix }
import ./roll_list { Kind }

data CannotReplace {}

CannotReplace is Shown {
  fn text(self) -> Text {
    "the job can't appear there all at once and keep the folder's group and permissions, "
      + "so name a new folder inside it"
  }
}

// What a save has put in a folder.
pub type Saved {
  pub readonly folder: Path,
  pub readonly is_finished: Bool,  // false if the disk failed once the folder had appeared
  was_there: Bool,
  stamps: Stamps,  // empty if they couldn't be taken
}

// The folder appears whole or not at all. It mustn't hold anything yet, since the press may be
// working from an earlier job there.
pub fn save(folder: Path, job: Job) -> Saved {
  claim if succeeds { result.folder == folder }

  was_there = is_empty_folder(folder)
  var stamps: Stamps? = none, is_finished = true
  {
    if was_there {
      replace_empty(folder, job, edit stamps)
    } else {
      create(folder, job, edit stamps)
    }
  } catch error.Error(failure) {
    if stamps is none or failure.had_no_effect() or not may_have_files(folder) { fail failure }
    is_finished = false
  }

  Saved { folder, is_finished, was_there, stamps: stamps else panic("the files were added") }
}

fn may_have_files(folder: Path) -> Bool {
  names = io.list_names(folder) catch e { return e.reason != :missing }
  not names.is_empty()
}

// The stamps are taken while the files are still private, so they can't be anyone else's.
fn create(folder: Path, job: Job, edit stamps: Stamps?) {
  file_trees.save_tree_with(folder, tree_options(), (edit tree) => {
    // This can't be found if the folder's name is very long, which is no reason to refuse it.
    replacement = some(open_replacement(folder)) catch _ { none }
    add_files(edit tree, job)
    stamps = if replacement is some(opened) { stamps_in(opened) } else { Stamps() }
  })
}

fn replace_empty(folder: Path, job: Job, edit stamps: Stamps?) {
  options = system.TreeOptions { ..tree_options(), allow_empty_target: true }
  var has_begun = false
  file_trees.save_tree_with(folder, options, (edit tree) => {
    has_begun = true
    replacement = open_replacement(folder)
    copy_access(folder, replacement)  // This comes first, since the files inherit from it.
    add_files(edit tree, job)
    confirm_access(folder, replacement)
    stamps = stamps_in(replacement)
  }) catch e {
    failure = match e {
      error.Error(failure) => failure
      io.Error(failure) => failure.error()
      system.FsError(failure) => failure.error()
    }

    // A folder is busy at first if another `write` has it, and at the end if it's a mount point.
    is_obstacle = match system.fs_error_of(failure) {
      some(:busy) => has_begun
      some(:full | :other | :too_large | :too_many) => false
      else => true
    }

    if is_obstacle and is_empty_folder(folder) { fail CannotReplace {} }
    fail failure
  }
}

pub type Withdrawal =
  | removed
  | rest_removed  // Some of the files had left the folder already.
  | displaced     // The folder was moved or replaced, or its files were, so nothing was removed.
  | stuck(Text)   // It stays whole, for this reason.

// Undoes a `save`, if the folder holds nothing but what that put there.
pub fn withdraw(saved: Saved) -> Withdrawal {
  remove_own_files(saved) catch e {
    match e {
      Withdrawal(outcome) => outcome
      error.Error(failure) => :stuck("{failure}")
      io.Error(failure) => :stuck(failure.unquoted())
      system.FsError(failure) => :stuck("{failure}")
    }
  }
}

fn remove_own_files(saved: Saved) -> Withdrawal {
  (opened, found) = open_own(saved)
  swap_for_empty(saved) catch failure {
    if failure is Withdrawal(_) or has_files(opened) {
      _ = open_own(saved)  // The swap may have failed because the folder is another's by now.
      fail failure
    }
  }

  // A folder that's moved away just before the swap doesn't make that fail.
  if has_files(opened) { return :displaced }

  // The files have gone, even if this fails.
  if not saved.was_there {
    _ = io.remove_folder_if_empty(saved.folder) catch _ { false }
  }

  if found == saved.stamps { :removed } else { :rest_removed }
}

// Fails unless the folder has some of the saved files, and no others.
fn open_own(saved: Saved) -> (io.Folder, Stamps) {
  own = saved.stamps
  if own.is_empty() {
    fail Withdrawal.stuck("its files can't be told from another run's")
  }

  opened = io.Folder.open_to_read(saved.folder) catch e {
    if e.reason is :missing | :not_folder { fail Withdrawal.displaced }
    fail e
  }

  found = stamps_in(opened.handle)
  if not found.is_empty() and own.has_all(found) { return (opened, found) }
  if found.has_all(own) {
    fail Withdrawal.stuck("it also holds files that this run didn't save")
  }

  fail Withdrawal.displaced
}

fn has_files(folder: io.Folder) -> Bool {
  not (folder.list_names() catch io.Error { reason: :missing, .. } { [] }).is_empty()
}

// The files all go at once. The library won't swap a folder that's shared with another group. That
// then stays whole, since a kill while removing its files would leave half a job.
fn swap_for_empty(saved: Saved) {
  options = system.TreeOptions { ..tree_options(), replace_target: true }
  file_trees.save_tree_with(saved.folder, options, (edit tree) => {
    tree.add_folder("")
    if saved.was_there { copy_access(saved.folder, open_replacement(saved.folder)) }

    // From here on, no other run can save there, and the library notices a folder that's replaced.
    _ = open_own(saved)
  })
}

fn tree_options() -> system.TreeOptions {
  system.TreeOptions { max_total_bytes: Size.largest(), max_entries: Size.largest(), mode: 0o666 }
}

fn add_files(edit tree: file_trees.TreeWriter, job: Job) {
  for name, bytes in job.print_files { tree.add_file(name, fill: add => add(bytes)) }
  tree.add_file(job.kind.list_name, fill: add => add(job.roll_list))
}

// What can't be listed doesn't count, and so is never replaced.
fn is_empty_folder(folder: Path) -> Bool {
  io.list_names(folder).is_empty() catch _ { false }
}

// Whether saving to `folder` would change the job in `original`. A folder inside a job does no
// harm, unless it's named like a print file. And a save clears away what a killed one left beside
// it.
pub fn would_disturb(folder: Path, original: Path) -> Bool {
  name = folder.name()?.text() else return false
  (is_print_file(name) and io.is_within(folder, path_in(original, name)))
    or io.real_path(original).split('/').has(private_prefix + name)
}

// Reads every print file that's there, so that a stray one is checked too.
pub fn load(folder: Path, kind: Kind) -> Job {
  claim if succeeds { result.kind == kind }
  claim if succeeds {
    any io.list_names(path) returned names {
      path == folder and every name: Text {
        result.print_files.has(name) == (names.has(name) and is_print_file(name))
      }
    }
  }

  // Each print file, and the roll list, is what was read under its own name in this folder.
  claim if succeeds {
    (every name, bytes in result.print_files { was_read(folder, name, bytes) })
      and any io.read_text(path, _) returned text {
        path == path_in(folder, kind.list_name) and text == result.roll_list
      }
  }

  var print_files = Map<Text, List<u8>>()
  listing = io.list_names(folder)
  for done, name in listing {
    invariant every other: Text {
      print_files.has(other) == (listing[..done].has(other) and is_print_file(other))
    }

    if is_print_file(name) { print_files[name] = io.read(path_in(folder, name)) }
  }

  Job { print_files, roll_list: io.read_text(path_in(folder, kind.list_name)), kind }
}

spec fn was_read(folder: Path, name: Text, bytes: [u8]) -> Bool {
  any io.read(path, _) returned contents { path == path_in(folder, name) and contents == bytes }
}

fn path_in(folder: Path, name: Str) -> Path { "{folder}/{name}" }

// A press may not mind the case of a name.
fn is_print_file(name: Str) -> Bool { name.lower_ascii().ends_with(print_file_suffix) }
