import unix
import ./samples { content_of, file_details_of, file_entry }

// Generated trees draw on few files, so that names, contents and inodes overlap in every way.
table Kind | text: Str | mode: Int {
  one      | "one"     | 0o644
  two      | "two"     | 0o644
  program  | "one"     | 0o755
  set_id   | "one"     | 0o4755
}

type Inode = Int where 0 <= it < 3

fn details_of(item: Item) -> unix.Metadata { item.details else panic("every file here was read") }

test "all that fits is linked, and separate files never become one" (
  kinds: [Kind; 3],
  inodes: [Inode?; 4],
  wanted: [Kind?; 5],
) {
  var live = List<Item>(), target = Listing { entries: [] }
  for at, slot in inodes {
    inode = slot else continue
    kind = kinds[inode]
    node: listing.Node = :file(kind.mode & 0o1777, content_of(kind.text))
    live.push(Item { path: "{at}", node, details: file_details_of(inode, kind.mode) })
  }

  for at, slot in wanted {
    if slot is some(kind) {
      target.entries.push(file_entry("{at}", kind.text, kind.mode & 0o1777))
    }
  }

  links = choose_links(target, live)
  inode_at = Map.of(live, item => (item.path, details_of(item).inode))
  for entry in target.entries {
    fitting = live.filter(item => item.node == entry.node and details_of(item).mode <= 0o1777)
    if fitting.any(item => item.path == entry.path) {
      expect links.get(entry.path) == entry.path
    } else if links.get(entry.path) is some(from) {
      expect fitting.any(item => item.path == from)
      expect links.count((_, other) => inode_at.get(other) == inode_at.get(from)) == 1
    } else {
      expect fitting.all(
        item => links.any((_, from) => inode_at.get(from) == details_of(item).inode)
      )
    }
  }
}
