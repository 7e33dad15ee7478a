// The commands that run on a ship.
import error
import io
import printf
import ./documents { Inventory, Manifest, Request, ShipName }
import ./listing { Content, Listing }
import ./scan
import ./sources { Sources }
import ./work { Work }

pub type Outcome = current | ready | requested

pub fn take_inventory(tree: Path, ship: ShipName, out: Path) {
  if io.is_within(out, tree) {
    fail error.other("{out} is inside the tree that it would describe")
  }

  found = scan.read_tree(io.Folder.open_to_read(tree))
  found.warn_of_problems()
  inventory = Inventory.of(ship, found.listing())
  io.save(out, inventory.encode())
  Console.print("The tree holds {listing.describe(inventory.contents)}.")
}

// Identifies the tree, and looks for a source for each of the target's files.
pub fn check_update(update_path: Path, tree: Path, work_path: Path) -> Outcome {
  check_places(update_path, tree, work_path)
  update = io.Folder.open_to_read(update_path)
  manifest = documents.read_manifest(update)
  work = Work.open(work_path)

  live = io.Folder.open_to_read(tree)
  found = scan.read_tree(live)
  found.warn_of_problems()
  edition = found.listing().fingerprint()
  if edition == manifest.edition {
    work.withdraw_request()
    Console.print("The tree is already up to date.")
    return :current
  }

  Console.print(describe_start(manifest, edition))
  var sources = Sources.new()
  sources.add(live, found)
  sources.search(update, manifest.target)
  missing = sources.missing(manifest.target)
  if not missing.is_empty() {
    request_pieces(work, manifest.target, missing)
    return :requested
  }

  work.withdraw_request()
  Console.print("Every file has a verified source.")
  :ready
}

// The tree is replaced as a whole, so nothing else may be in it.
fn check_places(update: Path, tree: Path, work: Path) {
  details = io.stat_no_follow(tree) else fail io.error(tree, :missing)
  if details.kind is :link { fail error.other("{tree} is a link: name the folder itself") }
  if details.kind is not :folder { fail io.error(tree, :not_folder) }
  if io.is_within(work, tree) or io.is_within(tree, work) {
    fail error.other("the tree and the work folder can't be inside each other")
  }

  if io.is_within(update, tree) { fail error.other("{update} is inside the tree") }
}

fn describe_start(manifest: Manifest, edition: listing.Digest) -> Text {
  ships = manifest.starts.filter(start => start.edition == edition).map(start => start.ship)
  if ships.is_empty() {
    return "The tree has been altered, or isn't one that this update knows."
  }

  "The tree is the edition reported by {printf.replace_control_chars(ships.join(", "))}."
}

fn request_pieces(work: Work, target: Listing, missing: Set<Content>) {
  work.save_request(Request { missing: missing.keys() })
  for entry in target.entries {
    if entry.node is :file(_, content) and missing.has(content) {
      Console.print("No source for {printf.replace_control_chars(entry.path)}")
    }
  }

  request = work.request_path().display()
  Console.print(
    "Nothing was changed. Send {request} ashore for {listing.describe(missing.keys())}."
  )
}
