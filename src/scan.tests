import system { FakeDisk, FileTime }
import tasks
import unix { FileControl, FileInfo }
import ./samples { content_of }

with Fs, Disk, FileInfo, FileControl = FakeDisk.new()

fn tree_of(files: [(Str, Str)]) -> io.Folder {
  top = io.Folder.open_or_create("tree")
  for (path, text) in files { top.save(path, text) }
  top
}

test "a file that hasn't changed isn't read again" {
  top = tree_of([("a", "one")])
  earlier = read_tree(top)
  reads = Disk.read_at_yielding.calls.size
  expect reads > 0
  expect read_tree_after(top, earlier.readings()).listing() == earlier.listing()
  expect Disk.read_at_yielding.calls.size == reads
}

test "an edit of the same size is seen, even a nanosecond later or with its time put back" {
  top = tree_of([("a", "one")])
  file_details.set_metadata(top, "a", modified: FileTime.from_seconds(1000, 5))
  earlier = read_tree(top)
  _ = tasks.sleep(20ms)  // The disk's clock ticks.
  top.open_to_write("a").write_at(0, "bad")
  (seconds, nanos) = each((1000, 5), (1000, 6), (1001, 5))
  file_details.set_metadata(top, "a", modified: FileTime.from_seconds(seconds, nanos))
  expect read_tree_after(top, earlier.readings()).listing().contents() == [content_of("bad")]
}

test "a file that can't be read is unusable, and the scan goes on" {
  top = tree_of([("a", "one"), ("b", "two")])
  reason: system.FsError = each(:other, :denied, :busy, :changed, :missing)
  Disk.read_at_yielding.answer_next(:failed(reason))
  found = if each(true, false) { read_tree(top) } else { search(top, Set.of([content_of("two")])) }
  expect found.items.map(item => item.node is :unusable) == [true, false]
  expect found.items[0].problem?.reason == reason
  expect found.listing().contents() == [content_of("two")]
}

test "however a file is out of reach, it's the only one that's lost" {
  paths = ["a", "deck/b", "deck/c", "z"]
  io.make_folders("tree/deck")
  top = tree_of(paths.map(path => (path, path)))
  victim = each(paths)
  if each(true, false) {
    Fs.denied = ["tree/{victim}"]
  } else {
    file_details.set_metadata(top, victim, mode: 0)
  }

  wanted = Set.of(paths.map(path => content_of(path)))
  found = if each(true, false) { read_tree(top) } else { search(top, wanted) }
  expect found.listing().entries.filter(entry => entry.path != "deck") == paths.map(path => {
    if path == victim { Entry { path, node: :unusable } } else { samples.file_entry(path, path) }
  })

  expect found.items.all(item => (item.problem is not none) == (item.path == victim))
}

test "a link that can't be read is unusable too" {
  top = tree_of([("a", "one")])
  file_details.make_symlink_below(top, "b", "a")
  FileInfo.read_link_in.answer_next(:failed(:other))
  expect read_tree(top).items.map(item => item.node is :unusable) == [false, true]
}

test "a failure that says nothing about the file stops the scan" {
  top = tree_of([("a", "one")])
  reason: system.FsError = each(:too_many, :full, :canceled)
  Disk.read_at_yielding.answer_next(if reason is :canceled { :canceled } else { :failed(reason) })
  expect read_tree(top) fails io.Error { reason: reason, .. }
}

test "a search only passes over a folder that's at fault" {
  top = tree_of([("a", "one")])
  top.make_folders("deck")
  reason: system.FsError = each(:other, :too_many)

  // The top is listed, and then the folder isn't. If descriptors run out, the walk has three tries.
  FileInfo.read_folder.answer_next(FileInfo.read_folder(top.handle))
  for _ in 0..(if reason is :too_many { 3 } else { 1 }) {
    FileInfo.read_names.answer_next(:failed(reason))
    FileInfo.read_folder.answer_next(:failed(reason))
  }

  wanted = Set.of([content_of("one")])
  if reason is :other {
    expect search(top, wanted).listing().contents() == [content_of("one")]
  } else {
    expect search(top, wanted) fails io.Error { reason: :too_many, .. }
  }
}

test "a folder that's out of reach stops the scan of a whole tree" {
  top = tree_of([("a", "one")])
  top.make_folders("deck")
  if each(true, false) {
    Fs.denied = ["tree/deck"]
  } else {
    file_details.set_metadata(top, "deck", mode: 0)
  }

  expect read_tree(top) fails io.Error { path: "tree/deck", reason: :denied, .. }
}
