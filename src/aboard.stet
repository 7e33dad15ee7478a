// The commands that run on a ship.
import error
import io
import ./documents { Inventory, ShipName }
import ./listing
import ./scan

pub fn take_inventory(tree: Path, ship: ShipName, out: Path) {
  if io.is_within(out, tree) {
    fail error.other("{out} is inside the tree that it would describe")
  }

  found = scan.read_tree(io.Folder.open_to_read(tree))
  found.warn_of_problems()
  inventory = Inventory.of(ship, found.listing())
  io.save(out, inventory.encode())
  Console.print("The tree holds {listing.describe(inventory.contents)}.")
}
