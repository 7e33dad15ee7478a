// Builds the target in an empty folder, away from the live tree.
import file_details
import io
import system
import unix { FileControl }
import ./listing { Content, Listing }
import ./sources { Sources }

// Everything is private until it's complete, and nothing is synced.
pub fn assemble(staged: io.Folder, target: Listing, sources: Sources, live: io.Folder) {
  for entry in target.entries {
    match entry.node {
      :folder(_) => staged.make_folders(entry.path, mode: 0o700, durable: false)
      :file(mode, content) => copy_file(staged, entry.path, mode, content, sources)
      :link(destination) => make_symlink(staged, entry.path, destination)
      :unusable => panic("a manifest with an unusable entry is refused")
    }
  }

  // A folder may be read-only, so it gets its mode after all that's in it.
  for entry in reverse target.entries {
    if entry.node is :folder(mode) { file_details.set_metadata(staged, entry.path, mode: mode) }
  }

  // The top isn't part of an edition, so it stays as the ship had it.
  file_details.set_metadata(staged, mode: file_details.metadata_of(live).mode)
}

fn copy_file(staged: io.Folder, path: Str, mode: listing.Mode, content: Content, sources: Sources) {
  file = staged.create_new(path, none, mode: 0o600)
  sources.copy_to(content, chunk => file.add(chunk))
  file_details.set_metadata(file, mode: mode)
  file.close()
}

// The link is made exactly as the target has it, wherever it leads. This program never follows one.
fn make_symlink(staged: io.Folder, path: Str, destination: Str) {
  staged.with_parent(path, (parent, name) => {
    bytes = system.raw_name_bytes(destination)
    made = FileControl.any_link_in(bytes, parent.handle, system.raw_name_bytes(name))
    if made is :failed(reason) { fail reason }
  })
}
