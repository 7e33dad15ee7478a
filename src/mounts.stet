// A tree is swapped with a folder in the work folder, so the two have to be on one mount. A disk
// that's mounted inside the tree would leave with the old tree.
import error
import file_details
import io
import unix { FileInfo }
import ./scan { Scan }

// The device alone wouldn't show a bind mount from the same disk. Old kernels report no id.
data Mount { device: Int, id: Int? }

fn mount_of(folder: io.Folder) -> Mount {
  id: Int? = match FileInfo.id_of(folder.handle) {
    :ok(identity) => identity.mount
    :unsupported => none
    :failed(reason) => fail folder.error("", reason)
  }

  Mount { device: file_details.metadata_of(folder).device, id }
}

pub fn check_same_mount(live: io.Folder, work: io.Folder) {
  if mount_of(live) != mount_of(work) {
    fail error.other("{live.name} and {work.name} have to be on the same mount")
  }
}

// `found` is the scan of `live`.
pub fn check_none_inside(live: io.Folder, found: Scan) {
  top = mount_of(live)
  for item in found.items {
    if item.node is :folder(_) and mount_of(live.subfolder(item.path)) != top {
      fail error.other("{live.name_of(item.path)} is a mount point, so the tree can't be replaced")
    }
  }
}
