// Remembers where each content was found. Only a scan can add to it, so every source has been read.
import io
import ./listing { Content, Listing }
import ./needs
import ./scan { Scan }

data Place { folder_index: Size, path: Text }

pub type Sources { folders: List<io.Folder>, places: Map<Content, Place> }

pub fn Sources.new() -> Sources { Sources { folders: [], places: Map() } }

// Adds what a scan found in `folder`. Earlier sources come first.
pub fn Sources.add(edit self, take folder: io.Folder, found: Scan) {
  for item in found.items {
    if item.node is :file(_, content) and not @places.has(content) {
      @places[content] = Place { folder_index: @folders.size, path: item.path }
    }
  }

  @folders.push(folder)
}

// Looks in `folder` for what the target still lacks.
pub fn Sources.search(edit self, take folder: io.Folder, target: Listing) {
  missing = @missing(target)
  if missing.is_empty() { return }
  found = scan.search(folder, missing)
  found.warn_of_problems()
  @add(folder, found)
}

// Returns the target's contents that have no source.
pub fn Sources.missing(self, target: Listing) -> Set<Content> {
  needs.lacking(target, [Set.of(@places.keys())])
}
