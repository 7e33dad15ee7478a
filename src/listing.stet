// What a tree holds, as plain values: every path, and what is there.
import codec
import printf
import sha256

// A SHA-256 digest in lowercase hex, so it's also safe as a file's name.
pub type Digest = Text where it.size == 64 and it.bytes.all(c => c is '0'..='9' | 'a'..='f')

// The bytes of a file, whatever its name and wherever it is.
pub data Content { sha256: Digest, size: Size }

// The permission bits and the sticky bit. The set-ID bits depend on owners, which don't travel.
pub type Mode = Int where 0 <= it <= 0o1777

pub type Node =
  | folder(mode: Mode)
  | file(mode: Mode, content: Content)
  | link(target: Text)
  | unusable  // a pipe, a socket, a device, or a file that can't be read

// The path is relative to the top of the tree, and is spelled as `system.decode_file_name` does.
pub data Entry { path: Text, node: Node }

// The entries are sorted by path, so a folder comes before what's in it. The top isn't listed.
pub data Listing { entries: List<Entry> }

pub fn finish_digest(hash: sha256.Sha256) -> Digest { codec.hex(hash.digest()) }

// Counts and measures contents for a message, as in "2 contents (1.5 kB)".
pub fn describe(contents: [Content]) -> Text {
  var total: Int? = 0  // The sizes may come from a forged document.
  for content in contents { total = total?.checked_add(content.size) }
  size = match total {
    some(bytes) => printf.format_size(bytes, :decimal)
    none => "over {printf.format_size(Int.max_value(), :decimal)}"
  }

  "{contents.size.with_noun("content", "contents")} ({size})"
}

pub spec fn Listing.has_file(self, content: Content) -> Bool {
  any entry in @entries { entry.node is :file(_, held) and held == content }
}

// Returns the content of each file, in order and with repeats.
pub fn Listing.contents(self) -> List<Content> {
  claim every content: Content { result.has(content) == @has_file(content) }

  var contents = List<Content>()
  for entry in @entries {
    if entry.node is :file(_, content) { contents.push(content) }
  }

  contents
}

// Names an edition of the tree. Ship and shore compare these, so the recipe must never change.
pub fn Listing.fingerprint(self) -> Digest {
  var hash = sha256.Sha256.new()
  for entry in @entries {
    description = match entry.node {
      :folder(mode) => "folder {mode}"
      :file(mode, content) => "file {mode} {content.size} {content.sha256}"
      :link(target) => "link {target}"
      :unusable => "unusable"
    }

    // Neither a path nor a link's target can have a zero byte in it.
    hash.add("{entry.path}\0{description}\0")
  }

  finish_digest(hash)
}

// Returns the folder that holds `path`, which is "" for the top.
pub fn parent_of(path: Str) -> Str {
  (parent, name) = path.cut_last('/')
  if name is none { "" } else { parent }
}

// Whether making each entry in turn, in an empty folder, stays inside that folder: each path is
// relative and has only real names, none is made twice, and each is in a folder made before it.
pub spec fn Listing.is_safe_to_build(self) -> Bool {
  every at in 0..@entries.size { can_follow(@entries[..at], @entries[at]) }
}

spec fn can_follow(earlier: [Entry], entry: Entry) -> Bool {
  has_real_names(entry.path)
    and (every other in earlier { other.path < entry.path })
    and (entry.path.cut_last('/').1 is none or has_folder(earlier, entry.path.cut_last('/').0))
    and entry.node is not :unusable
    and if entry.node is :link(target) { target.size > 0 and not target.has(0) }
}

spec fn has_real_names(path: [u8]) -> Bool {
  not path.has(0) and every name in path.parts('/') { name != "" and name != "." and name != ".." }
}

spec fn has_folder(entries: [Entry], path: [u8]) -> Bool {
  any entry in entries { entry.path == path and entry.node is :folder(_) }
}

// Returns the path of the first entry that can't be made in a new tree, or none if they all can.
pub fn Listing.first_unbuildable(self) -> Text? {
  claim (result is none) == @is_safe_to_build()

  var folders = Set<Text>()
  folders.add("")
  for at, entry in @entries {
    invariant every done in 0..at { can_follow(@entries[..done], @entries[done]) }
    invariant every path: Text {
      folders.has(path) == (path == "" or has_folder(@entries[..at], path))
    }

    is_in_order = at == 0 or @entries[at - 1].path < entry.path
    is_placed = stays_inside(entry.path) and folders.has(parent_of(entry.path))
    prove (is_in_order and is_placed and is_buildable(entry.node))
      == can_follow(@entries[..at], entry)
    if not (is_in_order and is_placed and is_buildable(entry.node)) { return entry.path }
    if entry.node is :folder(_) { folders.add(entry.path) }
  }

  none
}

fn stays_inside(path: Str) -> Bool {
  claim result == has_real_names(path)

  not path.has(0) and path.split('/').all(name => name is not ("" | "." | ".."))
}

fn is_buildable(node: Node) -> Bool {
  match node {
    :folder(_) | :file(_, _) => true
    :link(target) => not target.is_empty() and not target.has(0)
    :unusable => false
  }
}

// No entry is made through a symbolic link, which could lead anywhere, or below a file.
pub proof fn only_folders_hold_entries(tree: Listing, upper: Size, lower: Size) {
  require tree.is_safe_to_build(), upper < tree.entries.size, lower < tree.entries.size
  require tree.entries[lower].path.bytes.starts_with(tree.entries[upper].path.bytes + ['/'])
  claim tree.entries[upper].node is :folder(_)
  decreases lower

  // The lower entry's folder is listed before it, and is the upper entry or is below that too.
  parent = tree.entries[lower].path.bytes.cut_last('/').0
  found =
    tree.entries[..lower].find_where(entry => entry.path == parent and entry.node is :folder(_))
  if found is some(at) and parent.size != tree.entries[upper].path.size {
    only_folders_hold_entries(tree, upper, at)
  }
}
