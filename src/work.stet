// The work folder, which is this program's own place aboard.
import error
import file_changes
import io
import ./documents { Request }

// Holding one keeps other runs out of the folder.
pub type Work { path: Path, _lock: io.Lock }

// Creates the folder if it's missing. One with other people's files in it is refused, since what's
// in a work folder gets removed.
pub fn Work.open(path: Path) -> Work {
  file_changes.claim_folder(
    path,
    ".shipshape",
    "shipshape's work folder",
  ) catch io.Error { reason: :not_empty, .. } {
    fail error.other("{path} isn't empty, and isn't a work folder")
  }

  lock = io.lock("{path}/", wait: 0s) catch io.Error { reason: :busy, .. } {
    fail error.other("another run is using {path}")
  }

  Work { path, _lock: lock }
}

pub fn Work.request_path(self) -> Path { "{@path}/request.json" }

pub fn Work.save_request(self, request: Request) { io.save(@request_path(), request.encode()) }

pub fn Work.withdraw_request(self) { io.remove(@request_path()) }
