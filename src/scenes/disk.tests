// Sets up and looks at the simulated disk, for the tests in this folder.
import file_details
import server/scenarios { main_host, read_file_bytes }

pub const press_group = 50

// Does something on the machine that the test needs to succeed.
pub fn on_machine<T, E>(f: fn() -> T fails E) -> T {
  main_host().run_function(() => f() catch _ { panic("the test couldn't use its disk") })
}

pub fn make_empty_folder(mode: Int, user: Int = 0, group: Int = press_group, path: Path = "job") {
  on_machine(() => {
    file_details.make_folder(path, 0o700)
    file_details.chown(path, user, group)
    file_details.chmod(path, mode)
  })
}

pub fn access_to(path: Path) -> (Int, Int, Int) {
  metadata = on_machine(() => file_details.metadata(path, false)) else panic("it's there")
  (metadata.user, metadata.group, metadata.mode)
}

// Every file and folder on the machine.
pub fn everything() -> List<Text> {
  main_host().edit_disk(disk => disk.files.keys() + disk.folders.keys()).sorted()
}

pub fn is_private(path: Str) -> Bool { path.contains(".partial-tree-") }

// Every file on the machine, apart from a save's private ones and those with no name left.
pub fn all_files() -> Map<Text, List<u8>> {
  var files = main_host().edit_disk(disk => disk.files)
  files.retain((path, _) => not is_private(path) and not path.starts_with("\0"))
  files
}

// The contents of a job's print files and roll list.
pub fn job_files(folder: Str = "job") -> List<List<u8>?> {
  ["run-001.lrn", "run-002.lrn", "rolls.csv"].map(name => read_file_bytes("{folder}/{name}"))
}
