// Builds the target in an empty folder, away from the live tree.
import file_details
import io
import system
import unix { FileControl }
import ./listing { Content, Listing }
import ./owners { Owner, Owners }
import ./readings { Readings }
import ./reuse
import ./scan { Scan }
import ./sources { Sources }

// Everything is private until it's complete, and nothing is synced. `found` is the scan of `live`.
// Returns the readings of the new tree's files: that scan's for a link, and a fresh one for a copy.
pub fn assemble(
  staged: io.Folder,
  target: Listing,
  sources: Sources,
  live: io.Folder,
  found: Scan,
) -> Readings {
  proved require target.is_safe_to_build() and sources.covers(target)

  claim before try_link(from_top, from, to_top, to, _) {
    identical(from_top, live)
      and identical(to_top, staged)
      and reuse.fits(found.items, from, target, to)
  }

  claim before copy_file(top, path, mode, content, _, _) {
    identical(top, staged)
      and target.entries.has(listing.Entry { path, node: :file(mode, content) })
  }

  claim never uses FileControl.link_in except [try_link]

  var known = found.readings(), copied = List<Text>()
  links = reuse.choose_links(target, found.items)
  top = file_details.metadata_of(live)
  owners = Owners.of(top, found)
  for entry in target.entries {
    match entry.node {
      :folder(_) => staged.make_folders(entry.path, mode: 0o700, durable: false)
      :file(mode, content) => {
        if links.get(entry.path) is some(from)
            and try_link(live, from, staged, entry.path, edit known) {
          continue
        }

        copy_file(staged, entry.path, mode, content, sources, owners.at(entry.path))
        copied.push(entry.path)
      }
      :link(destination) => {
        make_symlink(staged, entry.path, destination)
        owners.at(entry.path).give(staged, entry.path)
      }
      :unusable => panic("a manifest with an unusable entry is refused")
    }
  }

  // A folder may be read-only, or someone else's, so it's finished after all that's in it.
  for entry in reverse target.entries {
    :folder(mode) = entry.node else continue
    owner = owners.at(entry.path)
    owner.give(staged, entry.path)
    file_details.set_metadata(staged, entry.path, mode: owner.folder_mode(mode))
  }

  // The top isn't part of an edition, so it stays as the ship had it, as far as this user may.
  _ = file_details.copy_permissions(live, staged)
  owners.at("").give(staged, "")
  file_details.set_metadata(staged, mode: top.mode)

  scan.read_paths(staged, copied).record_in(edit known)
  known
}

// Returns false if this disk, or this user, can't link the file. A linked file is the live one, so
// its mode must never be set.
fn try_link(live: io.Folder, from: Str, staged: io.Folder, to: Str, edit known: Readings) -> Bool {
  live.with_parent(from, (from_folder, from_name) => {
    staged.with_parent(to, (to_folder, to_name) => {
      started = Clock.monotonic()
      before = details_of(from_folder, from_name)
      linked = FileControl.link_in(
        from_folder.handle,
        system.raw_name_bytes(from_name),
        to_folder.handle,
        system.raw_name_bytes(to_name),
      )

      match linked {
        :done => {
          after = details_of(to_folder, to_name)
          known.follow_link(before, after, Clock.monotonic() - started)
          true
        }
        :failed(:unsupported | :denied | :cross_device | :invalid) => false
        :failed(reason) => fail live.error(from, reason)
      }
    })
  })
}

fn details_of(folder: io.Folder, name: Str) -> unix.Metadata {
  file_details.metadata_in(folder, name) else fail folder.error(name, :missing)
}

fn copy_file(
  staged: io.Folder,
  path: Str,
  mode: listing.Mode,
  content: Content,
  sources: Sources,
  owner: Owner,
) {
  claim if succeeds { scan.copy_checked(expected: content) returned _ }

  file = staged.create_new(path, none, mode: 0o600)
  sources.copy_to(content, chunk => file.add(chunk))
  owner.give(file, "")
  file_details.set_metadata(file, mode: mode)
  file.close()
}

// The link is made exactly as the target has it, wherever it leads. This program never follows one.
fn make_symlink(staged: io.Folder, path: Str, destination: Str) {
  staged.with_parent(path, (parent, name) => {
    bytes = system.raw_name_bytes(destination)
    made = FileControl.any_link_in(bytes, parent.handle, system.raw_name_bytes(name))
    if made is :failed(reason) { fail reason }
  })
}
