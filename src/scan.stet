// Reads trees from the disk. Nothing here changes a file or follows a link.
import cores
import file_details
import io
import sha256
import system
import unix { Metadata }
import ./listing { Content, Entry, Listing, Node }

// An entry as it was found. `problem` says why a file couldn't be read.
pub data Item { path: Text, node: Node, details: Metadata, problem: io.Error? = none }

// The items are sorted by path.
pub data Scan { items: List<Item> }

// Identifies one version of a file, whatever its name. It leaves out the time of the last change to
// the inode, since making a hard link moves that.
data Stamp { device: Int, inode: Int, size: Int, modified: system.FileTime }

fn Stamp.of(details: Metadata) -> Stamp {
  Stamp {
    device: details.device,
    inode: details.inode,
    size: details.size,
    modified: details.modified,
  }
}

pub fn Scan.listing(self) -> Listing {
  Listing { entries: @items.map(item => Entry { path: item.path, node: item.node }) }
}

pub fn Scan.warn_of_problems(self) {
  for item in @items {
    if item.problem is some(problem) { warn_of(problem) }
  }
}

fn warn_of(problem: io.Error) { Log.line("warning: can't use {problem}") }

// Lists everything below `top`, and reads each file. One that can't be read is listed as unusable,
// since a bad sector mustn't stop the update that would replace it.
pub fn read_tree(top: io.Folder) -> Scan { read_tree_after(top, Scan { items: [] }) }

// Like `read_tree`, but a file that `earlier` read, and that hasn't been written to since, isn't
// read again. A scan is only trusted within one run.
pub fn read_tree_after(top: io.Folder, earlier: Scan) -> Scan {
  var known = Map<Stamp, Content>()
  for item in earlier.items {
    if item.node is :file(_, content) { known[Stamp.of(item.details)] = content }
  }

  read_items(top, top.walk("", _ => true).map(entry => entry.name), known)
}

// Reads the files below `top` whose sizes are those of wanted contents, whatever their names.
pub fn search(top: io.Folder, wanted: Set<Content>) -> Scan {
  sizes = Set.of(wanted.map(content => Int(content.size)))
  entries = top.walk("", _ => true, on_failure: (_, problem) => {
    if not is_fault_of_file(problem) { fail problem }
    warn_of(problem)
  })

  candidates = entries.filter(entry => entry.stat.kind is :file and sizes.has(entry.stat.size))
  read_items(top, candidates.map(entry => entry.name), Map())
}

fn read_items(top: io.Folder, take paths: List<Text>, known: Map<Stamp, Content>) -> Scan {
  paths.sort()
  Scan { items: cores.map(paths, path => read_item(top, path, known)).filter_map(item => item) }
}

// Returns none if the entry has been removed since its folder was listed.
fn read_item(top: io.Folder, path: Str, known: Map<Stamp, Content>) -> Item? {
  details = try file_details.metadata_in(top, path)
  node: Node = match details.kind {
    :folder => :folder(mode_of(details))
    :link => :link(system.decode_file_name(file_details.link_target_in(top, path)))
    :pipe | :socket | :char_device | :block_device | :unknown => :unusable
    :file => return read_file_item(top, path, known) catch problem {
      if not is_fault_of_file(problem) { fail problem }
      Item { path, node: :unusable, details, problem }
    }
  }

  Item { path, node, details }
}

// The details come from the open file, so they're those of the file that was read.
fn read_file_item(top: io.Folder, path: Str, known: Map<Stamp, Content>) -> Item {
  file = top.open(path)
  details = file_details.metadata_of(file)
  content =
    known.get(Stamp.of(details)) else file.fail_if_changed(() => read_content(file, _ => {}))
  Item { path, node: :file(mode_of(details), content), details }
}

// Passes a file's bytes to `add`, and then fails unless they were the expected ones.
pub fn copy_checked<E>(top: io.Folder, path: Str, expected: Content, add: fn([u8]) fails E) {
  if read_content(top.open(path), add) != expected { fail top.error(path, :changed) }
}

// Passes the file's bytes to `add`, and returns the content that they made up.
fn read_content<E>(file: io.File, add: fn([u8]) fails E) -> Content {
  var hash = sha256.Sha256.new()
  file.read_with(chunk => {
    hash.add(chunk)
    add(chunk)
  })

  Content { sha256: listing.finish_digest(hash), size: hash.size() }
}

fn mode_of(details: Metadata) -> listing.Mode { details.mode & 0o1777 }

// A failure such as running out of descriptors says nothing about the file, and mustn't make a ship
// ask for it again.
fn is_fault_of_file(problem: io.Error) -> Bool {
  problem.reason is :denied | :other | :changed | :busy | :missing
}
