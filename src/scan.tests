import system { FakeDisk, FileTime }
import tasks
import unix { FileControl, FileInfo }
import ./samples { content_of }

with Fs, Disk, FileInfo, FileControl = FakeDisk.new()

fn tree_of(files: [(Str, Str)]) -> io.Folder {
  top = io.Folder.open_or_create("tree")
  for (path, text) in files { top.save(path, text) }
  top
}

test "a file that hasn't changed isn't read again" {
  top = tree_of([("a", "one")])
  earlier = read_tree(top)
  reads = Disk.read_at_yielding.calls.size
  expect reads > 0
  expect read_tree_after(top, earlier.readings()).listing() == earlier.listing()
  expect Disk.read_at_yielding.calls.size == reads
}

test "an edit of the same size is seen, even a nanosecond later or with its time put back" {
  top = tree_of([("a", "one")])
  file_details.set_metadata(top, "a", modified: FileTime.from_seconds(1000, 5))
  earlier = read_tree(top)
  _ = tasks.sleep(20ms)  // The disk's clock ticks.
  top.open_to_write("a").write_at(0, "bad")
  (seconds, nanos) = each((1000, 5), (1000, 6), (1001, 5))
  file_details.set_metadata(top, "a", modified: FileTime.from_seconds(seconds, nanos))
  expect read_tree_after(top, earlier.readings()).listing().contents() == [content_of("bad")]
}

test "a file that can't be read is unusable, and the scan goes on" {
  top = tree_of([("a", "one"), ("b", "two")])
  reason: system.FsError = each(:other, :denied, :busy, :changed, :missing)
  Disk.read_at_yielding.answer_next(:failed(reason))
  found = if each(true, false) { read_tree(top) } else { search(top, Set.of([content_of("two")])) }
  expect found.items.map(item => item.node is :unusable) == [true, false]
  expect found.items[0].problem?.reason == reason
  expect found.listing().contents() == [content_of("two")]
}

test "a failure that says nothing about the file stops the scan" {
  top = tree_of([("a", "one")])
  reason: system.FsError = each(:too_many, :full, :canceled)
  Disk.read_at_yielding.answer_next(if reason is :canceled { :canceled } else { :failed(reason) })
  expect read_tree(top) fails io.Error { reason: reason, .. }
}

test "a search only passes over a folder that's at fault" {
  top = tree_of([("a", "one")])
  top.make_folders("deck")
  reason: system.FsError = each(:other, :too_many)
  _ = top.list()
  listed = Fs.list_with_stat.calls.last()?.result else panic("the top was just listed")
  Fs.list_with_stat.answer_next(listed)
  Fs.list_with_stat.answer_next(:failed(reason))
  wanted = Set.of([content_of("one")])
  if reason is :other {
    expect search(top, wanted).listing().contents() == [content_of("one")]
  } else {
    expect search(top, wanted) fails io.Error { reason: :too_many, .. }
  }
}
