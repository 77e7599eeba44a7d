// Keeps a job in a folder of its own.
import file_trees
import io
import system
import ./job { Job, print_file_suffix }
import ./roll_list

// The folder appears whole or not at all. It mustn't hold anything yet, since the press may be
// working from an earlier job there.
pub fn save(folder: Path, job: Job) {
  options = system.TreeOptions {
    max_total_bytes: Size.largest(),
    max_entries: Size.largest(),
    mode: 0o666,
    allow_empty_target: true,
  }

  file_trees.save_tree_with(folder, options, (edit tree) => {
    for name, bytes in job.print_files { tree.add_file(name, fill: add => add(bytes)) }
    tree.add_file(roll_list.file_name, fill: add => add(job.roll_list))
  })
}

// Reads every print file that's there, so that a stray one is checked too.
pub fn load(folder: Path) -> Job {
  claim if succeeds {
    any io.list_names(path) returned names {
      path == folder and every name: Text {
        result.print_files.has(name) == (names.has(name) and is_print_file(name))
      }
    }
  }

  // Each print file, and the roll list, is what was read under its own name in this folder.
  claim if succeeds {
    (every name, bytes in result.print_files { was_read(folder, name, bytes) })
      and any io.read_text(path, _) returned text {
        path == path_in(folder, roll_list.file_name) and text == result.roll_list
      }
  }

  var print_files = Map<Text, List<u8>>()
  listing = io.list_names(folder)
  for done, name in listing {
    invariant every other: Text {
      print_files.has(other) == (listing[..done].has(other) and is_print_file(other))
    }

    if is_print_file(name) { print_files[name] = io.read(path_in(folder, name)) }
  }

  Job { print_files, roll_list: io.read_text(path_in(folder, roll_list.file_name)) }
}

spec fn was_read(folder: Path, name: Text, bytes: [u8]) -> Bool {
  any io.read(path, _) returned contents { path == path_in(folder, name) and contents == bytes }
}

fn path_in(folder: Path, name: Str) -> Path { "{folder}/{name}" }

// A press may not mind the case of a name.
fn is_print_file(name: Str) -> Bool { name.lower_ascii().ends_with(print_file_suffix) }
