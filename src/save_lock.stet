// The lock that keeps a second game away from the save.
part of save

// A lock, and which file it's on.
type HeldLock { _lock: io.Lock, device: Int, inode: Int }

// Each save puts a new file in the old one's place, so the lock is on another. Links are followed,
// so that a save has one lock by any name.
fn lock_name(path: Path) -> Path { "{file_details.resolve_link(path)}.lock" }

// The save's folder has to be there. It fails with Failure.in_use if another game has the lock.
fn take_lock(path: Path) -> HeldLock {
  lock = io.lock(lock_name(path), 0s) catch e {
    fail match failure_for(e.reason) {
      _ if e.reason is :busy => Failure.in_use
      // A disk that has no locks may answer with any error.
      :other => Failure.no_lock
      known => known
    }
  }

  file = file_details.metadata_of(lock.file)
  HeldLock { _lock: lock, device: file.device, inode: file.inode }
}

// A lock whose file has been removed or moved keeps nobody out, so it doesn't count.
fn has_lock(path: Path) -> Bool {
  io.stat(lock_name(path)) is some(file) and Tenant.has_lock_on(file)
}
