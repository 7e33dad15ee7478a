// Remembers where each content was found. Only a scan can add to it.
import io
import ./listing { Content, Listing }
import ./needs
import ./scan { Scan }

data Place { folder_index: Size, path: Text }

pub type Sources {
  folders: List<io.Folder>,
  scans: ProofOnly<List<Scan>>,
  places: Map<Content, Place>,
}
  claim @scans.size == @folders.size and every at, found in @scans { found.is_of(@folders[at]) }

  // Each place is a file that the scan of its folder found to have that content.
  claim every content, place in @places {
    place.folder_index < @scans.size and @scans[place.folder_index].has_file(place.path, content)
  }

pub fn Sources.new() -> Sources {
  claim every content: Content { not result.has(content) }

  Sources { folders: [], scans: proof_only([]), places: Map() }
}

// Adds what a scan found in `folder`. Earlier sources come first.
pub fn Sources.add(edit self, take folder: io.Folder, found: Scan) {
  proved require found.is_of(folder)

  // Nothing that was found is overlooked or forgotten, or the ship would ask for what it has.
  claim every content: Content {
    @has(content)
      == ((old self).has(content)
        or any item in found.items { item.node is :file(_, held) and held == content })
  }

  @folders.push(folder)
  @scans = proof_only(@scans + [found])
  for item in found.items {
    if item.node is :file(_, content) and not @places.has(content) {
      @places[content] = Place { folder_index: @folders.size - 1, path: item.path }
    }
  }
}

// Looks in `folder` for what the target still lacks.
pub fn Sources.search(edit self, take folder: io.Folder, target: Listing) {
  claim every content: Content {
    if (old self).has(content) { @has(content) }
  }

  claim if succeeds and not (old self).covers(target) { Sources.add returned _ }
  claim every Sources.add(_, _, added) returned _ { @has_all(added) }
  claim before scan.search(_, wanted) {
    every content: Content {
      wanted.has(content) == (target.has_file(content) and not (old self).has(content))
    }
  }

  missing = @missing(target)
  if missing.is_empty() { return }
  found = scan.search(folder, missing)
  found.warn_of_problems()
  @add(folder, found)
}

pub spec fn Sources.has(self, content: Content) -> Bool { @places.has(content) }

pub spec fn Sources.has_all(self, found: Scan) -> Bool {
  every item in found.items {
    if item.node is :file(_, content) { @has(content) }
  }
}

// Whether each of the target's files has a source.
pub spec fn Sources.covers(self, target: Listing) -> Bool {
  every entry in target.entries {
    if entry.node is :file(_, content) { @has(content) }
  }
}

// Returns the target's contents that have no source.
pub fn Sources.missing(self, target: Listing) -> Set<Content> {
  claim result.is_empty() == @covers(target)
  claim every content: Content {
    result.has(content) == (target.has_file(content) and not @has(content))
  }

  needs.lacking(target, [Set.of(@places.keys())])
}

// Passes a content's bytes to `add`. Fails if its source has changed since it was read.
pub fn Sources.copy_to<E>(self, content: Content, add: fn([u8]) fails E) {
  claim if succeeds { scan.copy_checked(expected: content) returned _ }
  claim before scan.copy_checked(top, path, _, _) {
    any found in @scans { found.is_of(top) and found.has_file(path, content) }
  }

  place = @places.get(content) else panic("the content has no source")
  scan.copy_checked(@folders[place.folder_index], place.path, content, add)
}
