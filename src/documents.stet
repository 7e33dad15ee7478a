// The files that travel between ship and shore. They're JSON, and the long ones are compressed with
// gzip, whose checksum also shows damage.
import error
import gzip
import io
import json { Json }
import ./listing { Content, Digest, Listing }

pub type ShipName = Text where not it.is_blank(), "can't be blank"

// What a ship holds. It leaves out the paths, since a content is reused wherever it is.
pub data Inventory { ship: ShipName, edition: Digest, contents: List<Content> }
pub Inventory is Json { is_saved = true }

pub fn Inventory.of(ship: ShipName, tree: Listing) -> Inventory {
  claim every content: Content { result.contents.has(content) == tree.has_file(content) }

  Inventory { ship, edition: tree.fingerprint(), contents: Set.of(tree.contents()).keys() }
}

pub fn Inventory.encode(self) -> List<u8> { gzip.compress(json.encode(self)) }

pub fn read_inventory(path: Path) -> Inventory {
  packed = io.read(path)
  json.decode_saved<Inventory>(gzip.decompress(packed)) catch e {
    fail error.other("{path} is damaged, or isn't an inventory: {e}")
  }
}

// The starting state that a ship reported.
pub data Start { ship: ShipName, edition: Digest }

// Describes an update. It lists the whole target, and not the changes from each start, so that it
// also serves a tree that has been altered. `edition` is the target's fingerprint.
pub data Manifest { edition: Digest, starts: List<Start>, target: Listing }
pub Manifest is Json { is_saved = true }

pub const manifest_name = "manifest.json.gz"

pub fn Manifest.of(take target: Listing, fleet: [Inventory]) -> Manifest {
  starts = fleet.map(inventory => Start { ship: inventory.ship, edition: inventory.edition })
  Manifest { edition: target.fingerprint(), starts, target }
}

pub fn Manifest.encode(self) -> List<u8> { gzip.compress(json.encode(self)) }

// Returns the manifest of an update folder. Its target is safe to build.
pub fn read_manifest(update: io.Folder) -> Manifest {
  claim if succeeds { result.target.is_safe_to_build() }

  name = update.name_of(manifest_name)
  packed = update.read(manifest_name)
  manifest = json.decode_saved<Manifest>(gzip.decompress(packed)) catch e {
    fail error.other("{name} is damaged, or isn't a manifest: {e}")
  }

  if manifest.target.fingerprint() != manifest.edition {
    fail error.other("{name} is damaged: its listing doesn't match its fingerprint")
  }

  if manifest.target.first_unbuildable() is some(path) {
    fail error.other("{name} has an entry that can't be made: {path}")
  }

  manifest
}

// The contents that a ship couldn't find. It isn't compressed, so it can be pasted into a message.
pub data Request { missing: List<Content> }
pub Request is Json { is_saved = true }

pub fn Request.encode(self) -> Text { "{json.encode(self)}\n" }

pub fn read_request(path: Path) -> Request {
  text = io.read(path)
  json.decode_saved<Request>(text) catch e {
    fail error.other("{path} is damaged, or isn't a request: {e}")
  }
}
