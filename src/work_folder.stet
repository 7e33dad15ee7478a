// The work folder, which is this program's own place aboard. It holds:
// - request.json, while pieces are missing
// - new/, the tree that's being assembled. It's never worth keeping.
// - previous/, the tree that the last update replaced
import error
import file_changes
import file_details
import io
import ./documents { Request }

// Holding one keeps other runs out of the folder.
pub type Work { path: Path, _lock: io.Lock }

// Creates the folder if it's missing. One with other people's files in it is refused, since what's
// in a work folder gets removed.
pub fn Work.open(path: Path) -> Work {
  file_changes.claim_folder(
    path,
    ".shipshape",
    "shipshape's work folder",
  ) catch io.Error { reason: :not_empty, .. } {
    fail error.other("{path} isn't empty, and isn't a work folder")
  }

  lock = io.lock("{path}/", wait: 0s) catch io.Error { reason: :busy, .. } {
    fail error.other("another run is using {path}")
  }

  discard_staging(path)
  Work { path, _lock: lock }
}

pub fn would_remove(work: Path, other: Path) -> Bool {
  io.is_within(other, "{work}/new") or io.is_within(other, "{work}/previous")
}

pub fn Work.request_path(self) -> Path { "{@path}/request.json" }

pub fn Work.save_request(self, request: Request) { io.save(@request_path(), request.encode()) }

pub fn Work.withdraw_request(self) { io.remove(@request_path()) }

pub fn Work.previous_path(self) -> Path { "{@path}/previous" }

// Returns an empty, private folder to assemble the new tree in.
pub fn Work.start_staging(self) -> io.Folder {
  file_details.make_folder("{@path}/new", 0o700)
  io.Folder.open_to_edit("{@path}/new")
}

// Makes the assembled tree the live one, in one step. It moves to previous/ first, so that the same
// step puts the old tree there, and a crash can't leave that in new/ to be discarded.
pub fn Work.go_live(self, tree: Path) {
  staged: Path = "{@path}/new"
  previous = @previous_path()
  io.sync_tree(staged)
  assembled = file_details.metadata_of(io.Folder.open_to_read(staged))
  had_previous = io.exists(previous)
  if had_previous { exchange(staged, previous) } else { io.rename_new(staged, previous) }

  exchange(previous, tree) catch problem {
    // The swap may have been made though its sync failed, so look before undoing the first move.
    if file_details.metadata_of(io.Folder.open_to_read(previous)).is_same_file(assembled) {
      if had_previous { exchange(staged, previous) } else { io.rename_new(previous, staged) }
    }

    fail problem
  }
}

fn exchange(first: Path, second: Path) {
  if not io.swap(first, second) {
    fail error.other("the disk of {second} can't swap two folders in one step")
  }
}

// Frees the space that new/ takes. The next run tries again, so a failure is only a warning.
pub fn Work.tidy(self) {
  discard_staging(@path) catch problem { Log.line("warning: can't remove {problem}") }
}

fn discard_staging(work: Path) {
  folder = io.Folder.open_to_edit(work)
  folder.remove_tree("new") catch io.Error { reason: :denied, .. } {
    // Only root can empty a read-only folder.
    file_details.set_metadata(folder, "new", mode: 0o700)
    _ = folder.walk("new", below => {
      file_details.set_metadata(folder, "new/{below}", mode: 0o700)
      true
    })

    folder.remove_tree("new")
  }
}
