// The commands that run on a ship.
import error
import io
import printf
import ./assembly
import ./documents { Inventory, Manifest, Request, ShipName }
import ./listing { Content, Listing }
import ./mounts
import ./scan { Scan }
import ./sources { Sources }
import ./work_folder { Work }

// `extras` are more folders to look for contents in.
pub data Places { update: Path, extras: List<Path>, tree: Path, work: Path }

pub type Outcome = current | ready | updated | requested

pub fn take_inventory(tree: Path, ship: ShipName, out: Path) {
  claim before io.save(path, bytes, _) {
    path == out and any scan.read_tree returned found {
      found.is_at(tree) and bytes == Inventory.of(ship, found.listing()).encode()
    }
  }

  claim if succeeds { io.save returned _ }

  if io.is_within(out, tree) {
    fail error.other("{out} is inside the tree that it would describe")
  }

  // `is_within` doesn't follow a link that leads to nothing, but a save would.
  if io.stat_no_follow(out)?.kind == :link {
    fail error.other("{out} is a link: name the file itself")
  }

  found = scan.read_tree(io.Folder.open_to_read(tree))
  found.warn_of_problems()
  inventory = Inventory.of(ship, found.listing())
  io.save(out, inventory.encode())
  edition = inventory.edition.first_bytes(12)
  Console.print("The tree is edition {edition}, and holds {listing.describe(inventory.contents)}.")
}

// Identifies the tree, and looks for a source for each of the target's files. If they all have one,
// and this isn't a dry run, it replaces the tree.
pub fn update_tree(places: Places, is_dry_run: Bool) -> Outcome {
  claim before replace_tree(_, _, target, sources, _) { not is_dry_run and sources.covers(target) }
  claim before replace_tree(_, _, target, _, _) {
    any documents.read_manifest(_) returned manifest { target == manifest.target }
  }

  claim before replace_tree(_, tree, _, _, found) { tree == places.tree and found.is_at(tree) }
  claim if succeeds and result is :updated { replace_tree returned _ }
  claim if succeeds and result is :ready { is_dry_run }

  // A ship is only told that it's ready if each of the target's files has a source.
  claim if succeeds and result is :ready {
    any documents.read_manifest(_) returned manifest {
      any Sources.missing(_, target) returned missing {
        target == manifest.target and missing.is_empty()
      }
    }
  }

  // A tree that's said to be up to date has the target's fingerprint, and has had its name synced.
  claim if succeeds and result is :current {
    any documents.read_manifest(_) returned manifest {
      any scan.read_tree returned found {
        found.is_at(places.tree) and found.listing().fingerprint() == manifest.target.fingerprint()
      }
    }
  }

  claim if succeeds and result is :current { io.sync_parent(places.tree) returned _ }

  // Nothing else here changes a file, apart from the work folder's own.
  claim never uses files except [
    files.read,
    replace_tree,
    io.sync_parent,
    Work.open,
    Work.save_request,
    Work.withdraw_request,
  ]
  claim before Work.save_request(_, request) {
    last Sources.missing(_, target) returned missing
      and request.missing == missing.keys()
      and any documents.read_manifest(_) returned manifest { target == manifest.target }
  }

  claim if succeeds and result is :requested { Work.save_request returned _ }

  // The live tree, the update and each other folder are looked in before anything is requested.
  claim before Work.save_request(_, _) {
    (any Sources.add(_, _, found) returned _ { found.is_at(places.tree) })
      and was_searched(places.update)
      and every extra in places.extras { was_searched(extra) }
  }

  // And nothing that was found there is requested.
  claim before Work.save_request(_, request) {
    every Sources.add(_, _, found) returned _ {
      every item in found.items {
        if item.node is :file(_, content) { not request.missing.has(content) }
      }
    }
  }

  check_places(places)
  update = io.Folder.open_to_read(places.update)
  manifest = documents.read_manifest(update)
  work = Work.open(places.work)

  live = io.Folder.open_to_read(places.tree)
  mounts.check_same_mount(live, io.Folder.open_to_read(places.work))
  found = scan.read_tree(live)
  found.warn_of_problems()
  edition = found.listing().fingerprint()
  if edition == manifest.edition {
    io.sync_parent(places.tree)  // An earlier run may have been killed just after its swap.
    work.withdraw_request()
    Console.print("The tree is already up to date.")
    return :current
  }

  Console.print(describe_start(manifest, edition))
  mounts.check_none_inside(live, found)
  var sources = Sources.new()
  sources.add(live, found)
  sources.search(update, manifest.target)
  for at, extra in places.extras {
    invariant every done in places.extras[..at] { was_searched(done) }
    invariant every Sources.add(_, _, added) returned _ { sources.has_all(added) }

    sources.search(io.Folder.open_to_read(extra), manifest.target)
  }

  if io.exists(work.previous_path()) {
    sources.search(io.Folder.open_to_read(work.previous_path()), manifest.target)
  }

  missing = sources.missing(manifest.target)
  if not missing.is_empty() {
    request_pieces(work, manifest.target, missing)
    return :requested
  }

  work.withdraw_request()
  Console.print("Every file has a verified source.")
  if is_dry_run { return :ready }

  replace_tree(work, places.tree, manifest.target, sources, found)
  Console.print("The tree is updated. The old one is in {work.previous_path().display()}.")
  :updated
}

spec fn was_searched(path: Path) -> Bool {
  any Sources.search(_, folder, _) returned _ {
    any io.Folder.open_to_read(opened) returned top { opened == path and identical(top, folder) }
  }
}

fn replace_tree(work: Work, tree: Path, target: Listing, sources: Sources, found: Scan) {
  proved require target.is_safe_to_build() and sources.covers(target)
  claim before Work.go_live(_, live_path) { live_path == tree }

  // The staged folder is synced once it's complete.
  claim before Work.go_live(_, _) {
    assembly.assemble returned _
      and after assembly.assemble returned _ { io.Folder.sync_tree(_, "new") returned _ }
  }

  // After that, a scan matches the target. The scan and the assembly are both of the staged folder.
  claim before Work.go_live(_, _) {
    after io.Folder.sync_tree returned _ {
      any scan.read_tree_after returned staged_scan { staged_scan.listing() == target }
    }
  }

  claim before scan.read_tree_after(top, _) { is_staging(top) }
  claim before assembly.assemble(top, _, _, _, _) { is_staging(top) }
  claim if succeeds { Work.go_live returned _ }

  // There's no other way to go live.
  claim never uses files except [
    files.read,
    io.Folder.open_to_edit,
    assembly.assemble,
    Work.start_staging,
    Work.sync_staging,
    Work.go_live,
    Work.tidy,
  ]

  {
    staged = work.start_staging()
    live = io.Folder.open_to_edit(tree)  // A hard link can't be made from a read-only handle.
    known = assembly.assemble(staged, target, sources, live, found)

    work.sync_staging()

    // This is the last word on the new tree, whatever has happened to its sources meanwhile. The
    // slow steps come before it, since a linked file can be edited during them.
    if scan.read_tree_after(staged, known).listing() != target {
      fail error.other("a file changed during the update, so the tree was left as it was")
    }

    work.go_live(tree)
  } catch problem {
    work.tidy()
    fail problem
  }

  work.tidy()
}

spec fn is_staging(folder: io.Folder) -> Bool {
  any Work.start_staging returned staged { identical(folder, staged) }
}

// The tree is replaced as a whole, so nothing else may be in it.
fn check_places(places: Places) {
  tree = places.tree
  details = io.stat_no_follow(tree) else fail io.error(tree, :missing)
  if details.kind is :link { fail error.other("{tree} is a link: name the folder itself") }
  if details.kind is not :folder { fail io.error(tree, :not_folder) }
  if is_started_inside(places) {
    fail error.other("run this from outside the tree and its copies")
  }

  if tree.display().split('/').filter(name => not name.is_empty()).last() is some("." | "..") {
    fail error.other("{tree} can't be swapped: name the folder itself")
  }

  if io.is_within(places.work, tree) or io.is_within(tree, places.work) {
    fail error.other("the tree and the work folder can't be inside each other")
  }

  check_source(places.update, places)
  for extra in places.extras { check_source(extra, places) }
}

// The runtime won't move a folder that holds the current one, and would only say so at the end.
fn is_started_inside(places: Places) -> Bool {
  (io.is_within(".", places.tree) or work_folder.would_remove(places.work, ".")) catch problem {
    // Absolute paths work from a folder that's gone, or that this user can't look into.
    if problem.reason is not (:missing | :denied) { fail problem }
    false
  }
}

fn check_source(source: Path, places: Places) {
  if io.is_within(source, places.tree) { fail error.other("{source} is inside the tree") }
  if work_folder.would_remove(places.work, source) {
    fail error.other("{source} is in a part of the work folder that gets removed")
  }
}

fn describe_start(manifest: Manifest, edition: listing.Digest) -> Text {
  ships = manifest.starts.filter(start => start.edition == edition).map(start => start.ship)
  if ships.is_empty() {
    return "The tree has been altered, or isn't one that this update knows."
  }

  "The tree is the edition reported by {printf.replace_control_chars(ships.join(", "))}."
}

fn request_pieces(work: Work, target: Listing, missing: Set<Content>) {
  work.save_request(Request { missing: missing.keys() })
  for entry in target.entries {
    if entry.node is :file(_, content) and missing.has(content) {
      Console.print("No source for {printf.replace_control_chars(entry.path)}")
    }
  }

  request = work.request_path().display()
  Console.print(
    "Nothing was changed. Send {request} ashore for {listing.describe(missing.keys())}."
  )
}
