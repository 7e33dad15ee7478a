// Values that the tests of several modules use.
import codec
import sha256
import system { FileTime }
import unix { Metadata }
import ./listing { Content, Entry }

pub fn content_of(text: Str) -> Content {
  Content { sha256: codec.hex(sha256.sha256(text)), size: text.size }
}

pub fn file_entry(path: Str, text: Str, mode: listing.Mode = 0o644) -> Entry {
  Entry { path, node: :file(mode, content_of(text)) }
}

pub fn folder_entry(path: Str) -> Entry { Entry { path, node: :folder(0o755) } }

pub fn link_entry(path: Str, target: Str) -> Entry { Entry { path, node: :link(target) } }

pub fn file_details_of(inode: Int, mode: Int = 0o644) -> Metadata {
  time = FileTime.from_seconds(1000)
  Metadata {
    kind: :file,
    size: 3,
    mode,
    user: 0,
    group: 0,
    links: 1,
    device: 1,
    inode,
    blocks: 8,
    modified: time,
    changed: time,
    accessed: time,
  }
}
