// Keeps other copies from publishing in the same folder. The system releases a lock however this
// process ends.
import error
import file_details
import io

pub type OutboxLock { out: Path, held: Held? = none }

// A cleanup may remove the file, and on a network disk only the file keeps out other machines.
type Held { folder: io.Lock, file: io.Lock }

pub fn OutboxLock.new(out: Path) -> OutboxLock { OutboxLock { out } }

// Takes the lock, unless it's held already. It's taken afresh if its file or the whole folder has
// been removed or replaced, and so this can fail though it has worked before.
pub fn OutboxLock.hold(edit self) {
  path: Path = "{@out}/.lock"
  if @held is some(held) and is_at(held.file, path) { return }

  @held = none
  io.make_folders(@out)
  @held = Held { folder: @lock_or_give_up("{@out}/"), file: @lock_or_give_up(path) }
}

fn OutboxLock.lock_or_give_up(self, path: Path) -> io.Lock {
  io.lock(path, 0s) catch io.Error { reason: :busy, .. } {
    fail error.other("another copy is publishing in {@out.display()}")
  }
}

fn is_at(lock: io.Lock, path: Path) -> Bool {
  there = file_details.metadata(path, true) else return false
  locked = file_details.metadata_of(lock.file)
  there.device == locked.device and there.inode == locked.inode
}
