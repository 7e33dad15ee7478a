// The commands that run ashore, where the target is.
import error
import file_trees
import io
import system
import ./documents { Inventory, Manifest, Request }
import ./listing { Content, Listing }
import ./needs
import ./scan { Scan }

pub fn build_update(target: Path, fleet: [Inventory], out: Path) {
  // The pieces are chosen for the manifest that's written, and that lists the scan they come from.
  claim before add_pieces(_, _, found, pieces) {
    any add_manifest(_, manifest) returned _ {
      manifest.target == found.listing() and is_exact(pieces, manifest.target, fleet)
    }
  }

  claim before add_pieces(_, _, found, _) { found.is_at(target) }
  claim before add_manifest(_, _) { add_manifest never called }
  claim before add_pieces(_, _, _, _) { add_pieces never called }
  claim if succeeds { add_pieces returned _ }
  claim never uses file_trees.TreeWriter.add_file except [add_manifest, add_pieces]

  check_output(out, target)
  top = io.Folder.open_to_read(target)
  found = scan.read_tree(top)
  check_target(top, found)

  manifest = Manifest.of(found.listing(), fleet)
  pieces = choose_pieces(manifest.target, fleet)
  file_trees.save_tree_with(out, folder_options(), (edit writer) => {
    add_manifest(edit writer, manifest)
    add_pieces(edit writer, top, found, pieces)
  })

  all = Set.of(manifest.target.contents()).keys()
  Console.print("The target holds {listing.describe(all)}.")
  Console.print("The update carries {listing.describe(pieces.keys())}.")
}

// Fails unless `found`, the scan of `top`, is a whole edition.
fn check_target(top: io.Folder, found: Scan) {
  for item in found.items {
    if item.problem is some(problem) { fail problem }
    if item.node is :unusable {
      fail error.other("{top.name_of(item.path)} isn't a file, a folder or a link")
    }
  }

  // A scan takes a while, and misses what's moved meanwhile. Every ship would then drop that.
  if scan.read_tree_after(top, found.readings()).listing() != found.listing() {
    fail error.other("{top.name} changed while it was being read")
  }
}

// Whether `pieces` are just the target's contents that are absent from some inventory.
spec fn is_exact(pieces: Set<Content>, target: Listing, fleet: [Inventory]) -> Bool {
  every content: Content {
    pieces.has(content)
      == (target.has_file(content) and any ship in fleet { not ship.contents.has(content) })
  }
}

fn choose_pieces(target: Listing, fleet: [Inventory]) -> Set<Content> {
  claim is_exact(result, target, fleet)

  needs.lacking(target, fleet.map(inventory => Set.of(inventory.contents)))
}

// Builds one parcel that answers all the requests.
pub fn supply_pieces(target: Path, requests: [Request], out: Path) {
  // A parcel holds just what the requests name.
  claim before add_pieces(_, _, _, pieces) {
    every content: Content {
      pieces.has(content) == any request in requests { request.missing.has(content) }
    }
  }

  claim add_pieces.calls.size <= 1
  claim if succeeds { add_pieces returned _ }
  claim never uses file_trees.TreeWriter.add_file except [add_pieces]

  check_output(out, target)
  var pieces = Set<Content>()
  for request in requests { pieces.extend(request.missing) }

  top = io.Folder.open_to_read(target)
  found = scan.search(top, pieces)
  found.warn_of_problems()
  absent = pieces.difference(Set.of(found.listing().contents())).keys()
  if not absent.is_empty() {
    lack = system.unquoted_line(listing.describe(absent))
    fail error.other("{target} lacks {lack} of the request: is it the update's target?")
  }

  file_trees.save_tree_with(out, folder_options(), (edit writer) => {
    add_pieces(edit writer, top, found, pieces)
  })

  Console.print("The parcel carries {listing.describe(pieces.keys())}.")
}

// Saving would refuse a taken name too, but only after the whole target had been read.
fn check_output(out: Path, target: Path) {
  if io.is_within(out, target) { fail error.other("{out} is inside the target") }
  if io.exists(out) { fail io.error(out, :exists) }
}

fn folder_options() -> system.TreeOptions {
  system.TreeOptions { max_total_bytes: Size.largest(), max_entries: Size.largest(), mode: 0o666 }
}

fn add_manifest(edit writer: file_trees.TreeWriter, manifest: Manifest) {
  claim before add_bytes(_, name, bytes) {
    name == documents.manifest_name and bytes == manifest.encode()
  }

  claim if succeeds { add_bytes returned _ }

  add_bytes(edit writer, documents.manifest_name, manifest.encode())
}

// A claim can't name a call of `add`, so this gives it one to name.
fn add_bytes(edit writer: file_trees.TreeWriter, name: Str, bytes: [u8]) {
  writer.add_file(name, add => add(bytes))
}

// Copies each piece from the first item that has it. `found` is the scan of `top`.
fn add_pieces(
  edit writer: file_trees.TreeWriter,
  top: io.Folder,
  found: Scan,
  pieces: Set<Content>,
) {
  proved require every content in pieces { found.listing().has_file(content) }

  // Each piece is written once, and nothing else is.
  claim before add_piece(_, _, _, _, content) {
    pieces.has(content) and add_piece(content: content) never called
  }

  claim if succeeds {
    every content in pieces { add_piece(content: content) returned _ }
  }

  claim never uses files except [add_piece, file_trees.TreeWriter.add_folder]

  writer.add_folder("contents")
  var added = Set<Content>()
  for at, item in found.items {
    invariant every content: Content { added.has(content) == (add_piece(content: content) called) }
    invariant every content in added { add_piece(content: content) returned _ }
    invariant every done in found.items[..at] {
      if done.node is :file(_, content) and pieces.has(content) { added.has(content) }
    }

    :file(mode, content) = item.node else continue
    if not pieces.has(content) or added.has(content) { continue }
    add_piece(edit writer, top, item.path, mode, content)
    added.add(content)
  }
}

// Copies the file at `path` to one that's named after its digest. Fails unless it has that content.
fn add_piece(
  edit writer: file_trees.TreeWriter,
  top: io.Folder,
  path: Str,
  mode: listing.Mode,
  content: Content,
) {
  claim file_trees.TreeWriter.add_file.calls.size <= 1
  claim if succeeds { scan.copy_checked(expected: content) returned _ }

  writer.add_file(
    "contents/{content.sha256}",
    mode,
    add => scan.copy_checked(top, path, content, add),
  )
}
