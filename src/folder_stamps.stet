// Tells the files that a run saved from any others, even those with the same names and bytes.
import system { FileTime, OpenFile }
import unix { FileInfo }
import ./folder_access { contents_of }

// A disk may give a removed file's inode to a new one. But the time of a file's last change can't
// be set or copied, and moves on whenever someone renames, links or writes to it.
pub data Stamp { name: List<u8>, device: Int, inode: Int, changed: FileTime }
pub type Stamps = Set<Stamp>

// Returns none if the folder has no files.
pub fn stamps_in(folder: OpenFile) -> Stamps? {
  var stamps = Stamps()
  for entry in contents_of(folder) {
    file = match FileInfo.stat(folder.entry(entry.name), false) {
      :ok(metadata) => metadata
      :failed(:missing) => continue
      :failed(reason) => fail reason
    }

    stamps.add(Stamp {
      name: entry.name,
      device: file.device,
      inode: file.inode,
      changed: file.changed,
    })
  }

  if stamps.is_empty() { none } else { stamps }
}
