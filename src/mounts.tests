import system { FakeDisk }
import unix { FileControl, FileIdentity }

with Fs, Disk, FileInfo, FileControl = FakeDisk.new()

test "a bind mount from the same disk is another mount" {
  (live, work) = (io.Folder.open_or_create("live"), io.Folder.open_or_create("work"))
  for mount in [1, 1, 1, 2] {
    FileInfo.id_of.answer_next(:ok(FileIdentity { mount, created: none }))
  }

  expect check_same_mount(live, work) succeeds
  expect check_same_mount(live, work) fails _
}

test "a file or a folder is a mount point just if its mount has another id" {
  live = io.Folder.open_or_create("live")
  if each(true, false) { live.save("a", "one") } else { live.make_folders("a") }
  found = scan.read_tree(live)
  inner = each(1, 2)
  for mount in [1, inner] {
    FileInfo.id_of.answer_next(:ok(FileIdentity { mount, created: none }))
  }

  if inner == 1 {
    expect check_none_inside(live, found) succeeds
  } else {
    expect check_none_inside(live, found) fails _
  }
}

test "a file that only has another device, as on an overlay, isn't a mount point" {
  live = io.Folder.open_or_create("live")
  live.save("a", "one")
  Fs.mount("live/a")
  found = scan.read_tree(live)
  for _ in 0..2 {
    FileInfo.id_of.answer_next(:ok(FileIdentity { mount: 1, created: none }))
  }

  expect check_none_inside(live, found) succeeds
}
