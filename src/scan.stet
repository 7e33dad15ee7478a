// Reads trees from the disk. Nothing here changes a file or follows a link.
import cores
import file_details
import file_trees { WalkEntry }
import io
import sha256
import system
import unix { Metadata }
import ./listing { Content, Entry, Listing, Node }
import ./readings { Readings }

// An entry as it was found.
pub data Item {
  path: Text,
  node: Node,
  details: Metadata?,         // none if it couldn't be looked up
  problem: io.Error? = none,  // why it couldn't be read
  has_writer: Bool = false,   // whether it's known to have been open for writing as it was read
}

// What was found below the folder `top`, sorted by path. Only this module can make one.
pub type Scan { pub readonly top: ProofOnly<io.Folder>, pub readonly items: List<Item> }

pub spec fn Scan.is_of(self, folder: io.Folder) -> Bool { identical(@top, folder) }

// Whether this is a scan of a folder that was opened at `path`.
pub spec fn Scan.is_at(self, path: Path) -> Bool {
  any io.Folder.open_to_read(opened) returned folder { opened == path and @is_of(folder) }
}

pub spec fn Scan.has_file(self, path: Str, content: Content) -> Bool {
  any item in @items {
    item.path == path and item.node is :file(_, held) and held == content
  }
}

pub fn Scan.listing(self) -> Listing {
  Listing { entries: @items.map(item => Entry { path: item.path, node: item.node }) }
}

pub fn Scan.readings(self) -> Readings {
  var known = Readings.new()
  @record_in(edit known)
  known
}

pub fn Scan.record_in(self, edit known: Readings) {
  for item in @items {
    if item.node is :file(_, content) and item.details is some(details) {
      known.add(details, content)
    }
  }
}

pub fn Scan.warn_of_problems(self) {
  for item in @items {
    if item.problem is some(problem) { warn_of(problem) }
  }
}

fn warn_of(problem: io.Error) { Log.line("warning: can't use {problem}") }

// Lists everything below `top`, and reads each file. One that can't be read is listed as unusable,
// since a bad sector mustn't stop the update that would replace it.
pub fn read_tree(top: io.Folder) -> Scan {
  claim if succeeds { result.is_of(top) }

  read_tree_after(top, Readings.new())
}

// Like `read_tree`, but a file that was read earlier, and hasn't changed since, isn't read again.
pub fn read_tree_after(top: io.Folder, earlier: Readings) -> Scan {
  claim if succeeds { result.is_of(top) }

  read_items(top, list_paths(top, _ => true, problem => { fail problem }), earlier)
}

// Reads the files below `top` whose sizes are those of wanted contents, whatever their names.
pub fn search(top: io.Folder, wanted: Set<Content>) -> Scan {
  claim if succeeds { result.is_of(top) }

  sizes = Set.of(wanted.map(content => Int(content.size)))
  candidates = list_paths(
    top,
    entry => may_have_size(entry, sizes),
    problem => {
      if not is_fault_of_file(problem) { fail problem }
      warn_of(problem)
    },
  )

  read_paths(top, candidates)
}

// A file that can't be looked up is kept, so that the attempt to read it says what's wrong.
fn may_have_size(entry: WalkEntry, sizes: Set<Int>) -> Bool {
  if entry.event is not :found(:file) { return false }
  details = file_trees.metadata_of(entry) catch _ { return true }
  details is some(file) and sizes.has(file.size)
}

// `on_failure` is for a folder that can't be listed. `io.Folder.walk` won't do here, since it fails
// a whole folder if one of its files can't be looked up.
fn list_paths(
  top: io.Folder,
  is_wanted: fn(WalkEntry) -> Bool,
  on_failure: fn(io.Error) fails io.Error,
) -> List<Text> {
  var paths = List<Text>()
  file_trees.walk_in(top, entry => {
    path = system.decode_file_name(entry.relative_path)
    match entry.event {
      :found(_) => if is_wanted(entry) { paths.push(path) }
      :failed(reason) => on_failure(top.error(path, reason))
      :leaving(_) => {}
    }

    :enter
  })

  paths
}

// Reads just these paths below `top`.
pub fn read_paths(top: io.Folder, take paths: List<Text>) -> Scan {
  read_items(top, paths, Readings.new())
}

fn read_items(top: io.Folder, take paths: List<Text>, earlier: Readings) -> Scan {
  paths.sort()
  Scan {
    top: proof_only(top),
    items: cores.map(paths, path => read_item(top, path, earlier)).filter_map(item => item),
  }
}

// Returns none if the entry has been removed since its folder was listed.
fn read_item(top: io.Folder, path: Str, earlier: Readings) -> Item? {
  // A file's content comes from reading that path, or from a reading of the same version.
  claim if succeeds and result is some(item) and item.node is :file(_, content) {
    item.path == path
      and item.details is some(version)
      and (earlier.content_of(version) == content or was_read(top, path, content))
  }

  details = try (file_details.metadata_in(top, path) catch problem {
    return unreadable(path, none, problem)
  })

  node: Node = match details.kind {
    :folder => :folder(mode_of(details))
    :link => :link(system.decode_file_name(file_details.link_target_in(top, path)))
    :pipe | :socket | :char_device | :block_device | :unknown => :unusable
    :file if earlier.content_of(details) is some(content) => :file(mode_of(details), content)
    :file => return read_file_item(top, path)
  } catch problem {
    return unreadable(path, details, problem)
  }

  Item { path, node, details }
}

fn unreadable(path: Str, details: Metadata?, problem: io.Error) -> Item {
  if not is_fault_of_file(problem) { fail problem }
  Item { path, node: :unusable, details, problem }
}

// The details come from the open file, so they're those of the file that was read.
fn read_file_item(top: io.Folder, path: Str) -> Item {
  file = top.open(path)
  details = file_details.metadata_of(file)
  has_writer = top.is_open_for_writing(path) == true
  content = file.fail_if_changed(() => read_content(file, _ => {}))
  Item { path, node: :file(mode_of(details), content), details, has_writer }
}

// Passes a file's bytes to `add`, and then fails unless they were the expected ones.
pub fn copy_checked<E>(top: io.Folder, path: Str, expected: Content, add: fn([u8]) fails E) {
  claim if succeeds { was_read(top, path, expected) }

  if read_content(top.open(path), add) != expected { fail top.error(path, :changed) }
}

// Whether this path was opened, and reading that file gave this content.
spec fn was_read(top: io.Folder, path: Str, content: Content) -> Bool {
  any io.Folder.open(folder, name) returned opened {
    identical(folder, top)
      and name == path
      and any read_content(file, _) returned found { identical(file, opened) and found == content }
  }
}

// Passes the file's bytes to `add`, and returns the content that they made up.
fn read_content<E>(file: io.File, add: fn([u8]) fails E) -> Content {
  var hash = sha256.Sha256.new()
  file.read_with(chunk => {
    hash.add(chunk)
    add(chunk)
  })

  Content { sha256: listing.finish_digest(hash), size: hash.size() }
}

fn mode_of(details: Metadata) -> listing.Mode { details.mode & 0o1777 }

// A failure such as running out of descriptors says nothing about the file, and mustn't make a ship
// ask for it again.
fn is_fault_of_file(problem: io.Error) -> Bool {
  problem.reason is :denied | :other | :changed | :busy | :missing
}
