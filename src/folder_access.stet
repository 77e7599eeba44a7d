// A job appears all at once by taking the place of its empty folder. So that the same people may
// use it afterward, the new folder is first given the old one's group and permissions.
import file_details
import io
import system { Disk, FsError, OpenFile }
import unix { FileControl, FileInfo }

// Access lists are among the extended attributes.
data Access { user: Int, group: Int, mode: Int, attributes: Map<Text, List<u8>> }

pub const private_prefix = ".partial-tree-of-"

// Opens the new, empty folder that `file_trees.save_tree_with` has just made to replace `folder`.
// The library builds it in a private folder beside that one, or one further in for each private
// folder that a crash left and that it can't safely remove.
pub fn open_replacement(folder: Path) -> OpenFile {
  name = folder.name() else fail FsError.invalid
  private_name = concat([private_prefix, name.bytes])
  parent = match FileInfo.open_parent(folder, :manage) {
    :ok(opened) => opened
    :failed(reason) => fail reason
  }

  var private = open_in(parent, private_name)
  while contents_of(private).any(entry => entry.name == private_name) {
    private = open_in(private, private_name)
  }

  [only] = contents_of(private).filter(entry => entry.kind is :folder) else fail FsError.exists
  replacement = open_in(private, only.name)
  if not contents_of(replacement).is_empty() { fail FsError.exists }
  replacement
}

// The system may drop part of this without failing, so call `confirm_access` afterward.
pub fn copy_access(folder: Path, to: OpenFile) {
  from = io.Folder.open_to_read(folder)
  if not file_details.copy_permissions(from, to) { fail FsError.denied }

  // That leaves out the access list for new files, and mode bits such as set-group-ID.
  wanted = access_to(from.handle)
  copied = access_to(to)
  for name in wanted.attributes.keys() + copied.attributes.keys() {
    if wanted.attributes.get(name) == copied.attributes.get(name) { continue }

    // Emptying an access list removes it.
    value = wanted.attributes.get(name) else []
    if FileControl.set_attribute(to, name, value) is :failed(reason) { fail reason }
  }

  if copied.mode != wanted.mode { file_details.set_metadata(to, mode: wanted.mode) }
}

// Call this once the files have been added, since getting them shows that it's the right folder.
pub fn confirm_access(folder: Path, replacement: OpenFile) {
  if contents_of(replacement).is_empty() { fail FsError.missing }
  if access_to(replacement) != access_to(io.Folder.open_to_read(folder).handle) {
    fail FsError.denied
  }
}

fn access_to(folder: OpenFile) -> Access {
  names = file_details.attributes(folder) catch io.Error { reason: :unsupported, .. } { [] }
  var attributes = Map<Text, List<u8>>()
  for bytes in names {
    name = bytes.utf8() else fail FsError.unsupported
    attributes[name] = match FileInfo.get_attribute(folder, name) {
      :ok(value) => value
      :failed(reason) => fail reason
    }
  }

  metadata = file_details.metadata_of(folder)
  Access { user: metadata.user, group: metadata.group, mode: metadata.mode, attributes }
}

fn open_in(folder: OpenFile, name: [u8]) -> OpenFile {
  match Disk.open(folder.entry(name), :manage, :private) {
    :ok(opened) => opened
    :failed(reason) => fail reason
  }
}

pub fn contents_of(folder: OpenFile) -> List<unix.Entry> {
  match FileInfo.read_folder(folder) {
    :ok(entries) => entries
    :failed(reason) => fail reason
  }
}
