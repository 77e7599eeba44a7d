// Keeps a job in a folder of its own. This file reads one, and its parts save and withdraw one.
part folder_save, folder_withdraw

import error
import file_trees
import io
import system
import ./folder_access { confirm_access, copy_access, open_replacement, private_prefix }
import ./folder_stamps { Stamps, stamps_in }
import ./job { Job, print_file_suffix }
import ./roll_list { Kind }

// Whether saving to `folder` would change the job in `original`. A folder inside a job does no
// harm, unless it's named like a print file. And a save clears away what a killed one left beside
// it.
pub fn would_disturb(folder: Path, original: Path) -> Bool {
  name = folder.name()?.text() else return false
  (is_print_file(name) and io.is_within(folder, path_in(original, name)))
    or io.real_path(original).split('/').has(private_prefix + name)
}

// Reads every print file that's there, so that a stray one is checked too.
pub fn load(folder: Path, kind: Kind) -> Job {
  claim if succeeds { result.kind == kind }
  claim if succeeds {
    any io.list_names(path) returned names {
      path == folder and every name: Text {
        result.print_files.has(name) == (names.has(name) and is_print_file(name))
      }
    }
  }

  // Each print file, and the roll list, is what was read under its own name in this folder.
  claim if succeeds {
    (every name, bytes in result.print_files { was_read(folder, name, bytes) })
      and any io.read_text(path, _) returned text {
        path == path_in(folder, kind.list_name) and text == result.roll_list
      }
  }

  var print_files = Map<Text, List<u8>>()
  listing = io.list_names(folder)
  for done, name in listing {
    invariant every other: Text {
      print_files.has(other) == (listing[..done].has(other) and is_print_file(other))
    }

    if is_print_file(name) { print_files[name] = io.read(path_in(folder, name)) }
  }

  Job { print_files, roll_list: io.read_text(path_in(folder, kind.list_name)), kind }
}

spec fn was_read(folder: Path, name: Text, bytes: [u8]) -> Bool {
  any io.read(path, _) returned contents { path == path_in(folder, name) and contents == bytes }
}

fn path_in(folder: Path, name: Str) -> Path { "{folder}/{name}" }

// A press may not mind the case of a name.
fn is_print_file(name: Str) -> Bool { name.lower_ascii().ends_with(print_file_suffix) }
