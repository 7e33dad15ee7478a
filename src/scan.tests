import system { FakeDisk, FileTime }
import tasks
import unix { FileControl, FileInfo }
import ./samples { content_of }

with Fs, Disk, FileInfo, FileControl = FakeDisk.new()

fn tree_of(files: [(Str, Str)]) -> io.Folder {
  top = io.Folder.open_or_create("tree")
  for (path, text) in files { top.save(path, text) }
  top
}

fn readings_of(found: Scan) -> Readings {
  var known = Readings.new()
  found.record_in(edit known)
  known
}

test "a file that hasn't changed isn't read again" {
  top = tree_of([("a", "one")])
  earlier = read_tree(top)
  reads = Disk.read_at_yielding.calls.size
  expect reads > 0
  expect read_tree_after(top, readings_of(earlier)).listing() == earlier.listing()
  expect Disk.read_at_yielding.calls.size == reads
}

test "an edit of the same size is seen, even a nanosecond later or with its time put back" {
  top = tree_of([("a", "one")])
  file_details.set_metadata(top, "a", modified: FileTime.from_seconds(1000, 5))
  earlier = read_tree(top)
  _ = tasks.sleep(20ms)  // The disk's clock ticks.
  top.open_to_write("a").write_at(0, "bad")
  (seconds, nanos) = each((1000, 5), (1000, 6), (1001, 5))
  file_details.set_metadata(top, "a", modified: FileTime.from_seconds(seconds, nanos))
  expect read_tree_after(top, readings_of(earlier)).listing().contents() == [content_of("bad")]
}
