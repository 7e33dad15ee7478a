// A tree is swapped with a folder in the work folder, so the two have to be on one mount. A disk
// or a file that's mounted inside the tree would leave with the old tree.
import cores
import error
import file_details
import io
import system { OpenFile }
import unix { FileInfo }
import ./scan { Item, Scan }

// The device alone wouldn't show a bind mount from the same disk. Old kernels report no id.
data Mount { device: Int, id: Int? }

fn mount_of(handle: OpenFile) -> Mount {
  id: Int? = match FileInfo.id_of(handle) {
    :ok(identity) => identity.mount
    :unsupported => none
    :failed(reason) => fail error.other("can't tell which mount a file is on: {reason}")
  }

  Mount { device: file_details.metadata_of(handle).device, id }
}

pub fn check_same_mount(live: io.Folder, work: io.Folder) {
  if mount_of(live.handle) != mount_of(work.handle) {
    fail error.other("{live.name} and {work.name} have to be on the same mount")
  }
}

// `found` is the scan of `live`.
pub fn check_none_inside(live: io.Folder, found: Scan) {
  top = mount_of(live.handle)
  if cores.map(found.items, item => is_mount_point(live, top, item)).find(true) is some(at) {
    name = live.name_of(found.items[at].path)
    fail error.other("{name} is a mount point, so the tree can't be replaced")
  }
}

fn is_mount_point(live: io.Folder, top: Mount, item: Item) -> Bool {
  match item.node {
    :folder(_) => mount_of(live.subfolder(item.path).handle) != top
    :file(_, _) => {
      file = live.open(item.path) catch io.Error { reason: :missing, .. } { return false }
      mount = mount_of(file.handle)

      // On an overlay, a file can have another device than its folder has.
      if top.id is none { mount != top } else { mount.id != top.id }
    }
    :link(_) | :unusable => false
  }
}
