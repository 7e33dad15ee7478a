// Decides who owns what's new in a tree. Users and groups differ between machines, so they don't
// travel, and yet a ship's player has to be able to read the new tree as it could the old one.
import file_details { Opened }
import io
import unix { Metadata }
import ./listing
import ./scan { Scan }

const set_group_id = 0o2000

type Id = Int where 0 <= it < 0xffff_ffff

fn id_of(number: Int) -> Id {
  Id.of(number) else panic("the system reports only valid ids")
}

pub type Owner { user: Id, group: Id, hands_down_group: Bool }

fn Owner.of(details: Metadata) -> Owner {
  hands_down_group = details.kind is :folder and details.mode & set_group_id != 0
  Owner { user: id_of(details.user), group: id_of(details.group), hands_down_group }
}

// Returns the mode of a folder that this owner gets.
pub fn Owner.folder_mode(self, mode: listing.Mode) -> Int {
  if @hands_down_group { mode | set_group_id } else { mode }
}

// Sets as much as this user may. Only root can give a file away, and others can choose among their
// own groups.
pub fn Owner.give(self, opened: any Opened, path: Str) {
  file_details.set_metadata(opened, path, user: @user, group: @group) catch problem {
    if problem.reason is not :denied { fail problem }
    file_details.set_metadata(opened, path, group: @group) catch io.Error { reason: :denied, .. } {}
  }
}

pub type Owners { top: Owner, by_path: Map<Text, Owner> }

pub fn Owners.of(top: Metadata, live: Scan) -> Owners {
  by_path = Map.of_pairs(live.items.filter_map(item => (item.path, Owner.of(try item.details))))
  Owners { top: Owner.of(top), by_path }
}

// Returns the owner of this path in the live tree, or else of the nearest path above it.
pub fn Owners.at(self, path: Str) -> Owner {
  var nearest = path
  while not nearest.is_empty() {
    if @by_path.get(nearest) is some(owner) { return owner }
    nearest = listing.parent_of(nearest)
  }

  @top
}
