// Remembers what each file held when it was read, so that a run needn't read it twice. A reading
// is only trusted within one run.
import system { FileTime }
import unix { Metadata }
import ./listing { Content }

// Identifies one version of a file, whatever its name. Anyone can put `modified` back after an
// edit, but only the system sets `changed`.
data Stamp { device: Int, inode: Int, size: Int, modified: FileTime, changed: FileTime }

fn Stamp.of(details: Metadata) -> Stamp {
  Stamp {
    device: details.device,
    inode: details.inode,
    size: details.size,
    modified: details.modified,
    changed: details.changed,
  }
}

// One tick of the coarsest clock that Linux stamps files with. It could miss a quicker edit anyway.
const max_link_time = 10ms

pub type Readings { contents: Map<Stamp, Content> }

pub fn Readings.new() -> Readings { Readings { contents: Map() } }

// `details` are from before the file was read, so an edit during the reading makes them stale.
pub fn Readings.add(edit self, details: Metadata, content: Content) {
  @contents[Stamp.of(details)] = content
}

// Returns none unless the file was read, and hasn't changed since.
pub fn Readings.content_of(self, details: Metadata) -> Content? { @contents.get(Stamp.of(details)) }

// Making a hard link moves a file's `changed`, as an edit does. Given the file's details from just
// before and just after that, this carries its reading over. If they were taken too far apart, the
// link could be hiding an edit, so the file will be read again.
pub fn Readings.follow_link(edit self, before: Metadata, after: Metadata, apart: Duration) {
  content = @contents.swap_remove(Stamp.of(before)) else return
  if apart <= max_link_time {
    @contents[Stamp { ..Stamp.of(before), changed: after.changed }] = content
  }
}
