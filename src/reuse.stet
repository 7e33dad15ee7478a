// Chooses which live files go into the new tree by a hard link, which takes no time and no space.
import ./listing { Content, Listing }
import ./scan { Item }

// A link shares its mode with the live file, so that has to be right already.
data Look { content: Content, mode: Int }

// Whether the live file at `from` has just the content and the mode that the target wants at `to`.
pub spec fn fits(live: [Item], from: Str, target: Listing, to: Str) -> Bool {
  any look: Look { is_held(live, from, look) and is_wanted(target, to, look) }
}

spec fn is_held(live: [Item], path: Str, look: Look) -> Bool {
  any item in live {
    item.path == path
      and item.node is :file(_, content)
      and content == look.content
      and item.details?.mode == look.mode
  }
}

spec fn is_wanted(target: Listing, path: Str, look: Look) -> Bool {
  any entry in target.entries {
    entry.path == path
      and entry.node is :file(mode, content)
      and content == look.content
      and mode == look.mode
  }
}

// Maps each target path that can be linked to its live path.
//
// A file that stays where it is keeps its inode. Any other inode is given to one path at most, or
// editing a file later would change another that only happened to be equal.
pub fn choose_links(target: Listing, live: [Item]) -> Map<Text, Text> {
  claim every to, from in result { fits(live, from, target, to) }

  var wanted = Map<Text, Look>()
  for entry in target.entries {
    invariant every path, look in wanted { is_wanted(target, path, look) }

    if entry.node is :file(mode, content) { wanted[entry.path] = Look { content, mode } }
  }

  var links = Map<Text, Text>(), used_inodes = Set<Int?>()
  for item in live {
    invariant every to, from in links { fits(live, from, target, to) }

    if look_of(item) is some(look) and wanted.get(item.path) == look {
      links[item.path] = item.path
      used_inodes.add(item.details?.inode)
    }
  }

  var spares = Map<Look, List<Text>>()
  for item in live {
    invariant every kind, paths in spares {
      every from in paths { is_held(live, from, kind) }
    }

    if look_of(item) is some(look) and not used_inodes.has(item.details?.inode) {
      spares.get_or_insert(look, []).push(item.path)
      used_inodes.add(item.details?.inode)
    }
  }

  for path, look in wanted {
    invariant every to, from in links { fits(live, from, target, to) }
    invariant every kind, paths in spares {
      every from in paths { is_held(live, from, kind) }
    }

    if links.has(path) { continue }
    edit candidates = spares.get(look) else continue
    if candidates.pop() is some(spare) { links[path] = spare }
  }

  links
}

// Returns none if the item mustn't be linked. A writer would go on to change the new tree's file,
// and if it wrote through a memory map, the last scan wouldn't see that.
fn look_of(item: Item) -> Look? {
  if item.has_writer { return none }
  :file(_, content) = item.node else return none
  Look { content, mode: try item.details?.mode }
}
