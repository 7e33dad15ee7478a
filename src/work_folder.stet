// The work folder, which is this program's own place aboard. It holds:
// - request.json, while pieces are missing
// - new/, the tree that's being assembled
// - previous/, the tree that the last update replaced
// - incoming, which has the assembled tree's inode while that's on its way to being live
import error
import file_changes
import file_details
import io
import ./documents { Request }

const incoming = "incoming"

// Holding one keeps other runs out of the folder.
pub type Work { path: Path, folder: io.Folder, _lock: io.Lock }

// Creates the folder if it's missing. One with other people's files in it is refused, since what's
// in a work folder gets removed.
pub fn Work.open(path: Path) -> Work {
  file_changes.claim_folder(
    path,
    ".shipshape",
    "shipshape's work folder",
  ) catch io.Error { reason: :not_empty, .. } {
    fail error.other("{path} isn't empty, and isn't a work folder")
  }

  lock = io.lock("{path}/", wait: 0s) catch io.Error { reason: :busy, .. } {
    fail error.other("another run is using {path}")
  }

  work = Work { path, folder: io.Folder.open_to_edit(path), _lock: lock }
  work.settle()
  work
}

pub fn would_remove(work: Path, other: Path) -> Bool {
  io.is_within(other, "{work}/new") or io.is_within(other, "{work}/previous")
}

pub fn Work.request_path(self) -> Path { "{@path}/request.json" }

pub fn Work.save_request(self, request: Request) {
  claim before io.save(path, bytes, _) { path == @request_path() and bytes == request.encode() }
  claim if succeeds { io.save returned _ }

  io.save(@request_path(), request.encode())
}

pub fn Work.withdraw_request(self) { io.remove(@request_path()) }

pub fn Work.previous_path(self) -> Path { "{@path}/previous" }

// Returns an empty, private folder to assemble the new tree in.
pub fn Work.start_staging(self) -> io.Folder {
  claim if succeeds {
    any io.Folder.subfolder(parent, name) returned opened {
      identical(parent, @folder) and name == "new" and identical(opened, result)
    }
  }

  @folder.make_folders("new", mode: 0o700)
  @folder.subfolder("new")
}

pub fn Work.sync_staging(self) { @folder.sync_tree("new") }

// Makes the assembled tree the live one, in one step. It moves to previous/ first, so that the same
// step puts the old tree there, and a crash can't leave that in new/ to be discarded.
pub fn Work.go_live(self, tree: Path) {
  claim before io.swap(from, to, durable) { from == @previous_path() and to == tree and durable }
  claim before io.swap(_, _, _) { last Work.trade_places(_, "new", "previous") returned _ }
  claim io.swap.calls.size <= 1
  claim if succeeds { io.swap returned true }

  assembled = @folder.stat("new") else fail @folder.error("new", :missing)
  @folder.save(incoming, "{assembled.inode}")
  @trade_places("new", "previous")
  if not io.swap(@previous_path(), tree) { fail cannot_swap(@folder) }
}

// Moves `from` to `to`, and anything that's there to `from`.
fn Work.trade_places(self, from: Str, to: Str) {
  // If a power cut undid this move but kept the next, the wrong tree would go live.
  claim before io.Folder.rename_new(_, _, _, durable, _) { durable }
  claim before io.Folder.swap(_, _, _, durable) { durable }

  if not @folder.exists(to) { return @folder.rename_new(from, to) }
  if not @folder.swap(from, to) { fail cannot_swap(@folder) }
}

fn cannot_swap(folder: io.Folder) -> error.Error {
  error.other("the disk of {folder.name} can't swap two folders in one step")
}

// Cleans up after this run. The next one tries again, so a failure is only a warning.
pub fn Work.tidy(self) {
  @settle() catch problem { Log.line("warning: can't clean up {problem}") }
}

// Cleans up after a run, however it ended. If it stopped between the two moves of `go_live`, the
// previous tree is in new/, and is put back before that's discarded.
fn Work.settle(self) {
  if @folder.exists(incoming) {
    if @folder.stat("previous") is some(now) and "{now.inode}" == @folder.read_text(incoming) {
      @trade_places("previous", "new")
    }

    @folder.remove(incoming)
  }

  discard_staging(@folder)
}

fn discard_staging(folder: io.Folder) {
  folder.remove_tree("new") catch io.Error { reason: :denied, .. } {
    // Only root can empty a read-only folder.
    file_details.set_metadata(folder, "new", mode: 0o700)
    _ = folder.walk("new", below => {
      file_details.set_metadata(folder, "new/{below}", mode: 0o700)
      true
    })

    folder.remove_tree("new")
  }
}
