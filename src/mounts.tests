import system { FakeDisk }
import unix { FileControl, FileIdentity }

with Fs, Disk, FileInfo, FileControl = FakeDisk.new()

test "a bind mount from the same disk is another mount" {
  (live, work) = (io.Folder.open_or_create("live"), io.Folder.open_or_create("work"))
  for mount in [1, 1, 1, 2] {
    FileInfo.id_of.answer_next(:ok(FileIdentity { mount, created: none }))
  }

  expect check_same_mount(live, work) succeeds
  expect check_same_mount(live, work) fails _
}
