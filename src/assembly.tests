import system { FakeDisk }
import tasks
import unix { FileInfo }
import ./samples { file_entry }

with Fs, Disk, FileInfo, FileControl = FakeDisk.new()

fn scan_and_assemble(staged: io.Folder, target: Listing, live: io.Folder) -> (Scan, Readings) {
  top = io.Folder.open_to_read("live")
  found = scan.read_tree(top)
  var sources = Sources.new()
  sources.add(top, found)
  _ = tasks.sleep(1s)
  known = assemble(staged, target, sources, live, found)
  (found, known)
}

test "the last scan reads no file again, though linking has moved its time of change" {
  live = io.Folder.open_or_create("live")
  for (path, text) in [("a", "one"), ("b", "two")] { live.save(path, text) }
  expect FileControl.link_in(live.handle, "a", live.handle, "twin") is :done
  target = Listing {
    entries: [
      file_entry("a", "one"),
      file_entry("copy", "one"),
      file_entry("moved", "two"),
      file_entry("twin", "one"),
    ],
  }

  staged = io.Folder.open_or_create("staged")
  (found, known) = scan_and_assemble(staged, target, live)
  expect found.items[1].details is some(scanned)
    and details_of(staged, "moved").changed > scanned.changed

  reads = Disk.read_at_yielding.calls.size
  expect scan.read_tree_after(staged, known).listing() == target
  expect Disk.read_at_yielding.calls.size == reads
}

test "a program that's writing to a live file can't reach the new tree" {
  live = io.Folder.open_or_create("live")
  for (path, text) in [("a", "one"), ("log", "")] { live.save(path, text) }
  expect FileControl.link_in(live.handle, "a", live.handle, "twin") is :done
  target = Listing { entries: [file_entry("a", "one"), file_entry("blank", "")] }
  writer = live.open_to_write(each("a", "twin", "log"))

  staged = io.Folder.open_or_create("staged")
  _ = scan_and_assemble(staged, target, live)
  writer.write_at(0, "bad")
  expect scan.read_tree(staged).listing() == target
}
