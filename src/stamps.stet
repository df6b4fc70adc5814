// Tells one state of a file from another, without reading it.
import file_details
import io
import system { FileTime }
import unix

// A file's device and inode, which are the same under all of its names.
pub type FileId = (Int, Int)

// A save may keep the size and put `modified` back, as `cp -p` does, but it can't put `changed`
// back.
pub type Stamp { pub readonly id: FileId, size: Int, modified: FileTime, changed: FileTime }

// Follows links, and returns none if there's no such file.
pub fn of_path(path: Path) -> Stamp? { of_metadata(try file_details.metadata(path, follow: true)) }

pub fn of_file(file: io.File) -> Stamp { of_metadata(file_details.metadata_of(file)) }

fn of_metadata(file: unix.Metadata) -> Stamp {
  Stamp {
    id: (file.device, file.inode),
    size: file.size,
    modified: file.modified,
    changed: file.changed,
  }
}
