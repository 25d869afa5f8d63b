// The event loop. A change in the inbox only says that it's time for a pass, so an event that's
// lost or out of order can delay an issue but never make it wrong.
import clock
import file_watch { TreeWatch }
import system
import tasks
import ./issuer { Issuer }
import ./locks { OutboxLock }

// Linux reports nothing of what other machines write to a network disk, so there's a pass at least
// this often. It also retries whatever failed, and since it divides an hour, it meets each cycle.
const rescan_interval = 30s

// Files come in bursts, and one pass deals with all that come in this time.
const gathering_time = 250ms

// Makes passes until the task is canceled.
pub fn watch(edit products: Issuer, edit lock: OutboxLock, inbox: Path) {
  claim before Issuer.pass(_) { last OutboxLock.hold returned _ }

  var changes = Changes { inbox }, has_lock = true
  while not tasks.is_canceled() {
    // The watch begins before the pass, so that no file can arrive unseen between the two.
    changes.start()
    began = Clock.now()
    has_lock = keep_lock(edit lock, has_lock)
    if has_lock { _ = products.pass() }  // It logs its own failures.

    rescan = began.round_down(rescan_interval) + rescan_interval
    wake_at = min(rescan, products.next_deadline(began) else rescan)

    // The limit ends the wait even if the clock is set back.
    tasks.limit_waits(rescan_interval, () => {
      tasks.cancel_when(() => changes.wait(), () => { _ = clock.sleep_until(wake_at, 1s) })
    })
  }
}

// If the outbox was replaced, another copy may have got there first. That one may soon exit, so the
// watcher stands by.
fn keep_lock(edit lock: OutboxLock, had_lock: Bool) -> Bool {
  lock.hold() catch e {
    if had_lock and not tasks.is_canceled() {
      Log.line(system.unquoted_line("warning: standing by, for want of the lock: {e}"))
    }

    return false
  }

  true
}

type Changes { inbox: Path, tree: TreeWatch? = none, has_warned: Bool = false }

fn Changes.start(edit self) {
  if @tree is not none { return }
  @tree = file_watch.watch_tree(@inbox, []) catch e {
    if not replace(edit @has_warned, true) {
      Log.line("warning: can't watch the inbox, so looking every {rescan_interval}: {e}")
    }

    return
  }

  @has_warned = false
}

// Returns after a burst of changes. Without a watch, it waits until it's canceled.
fn Changes.wait(edit self) {
  var tree = @tree.take() else {
    _ = tasks.sleep(forever)
    return
  }

  // If the inbox was removed or the watch broke, the next round starts another.
  wait_for_burst(edit tree) catch _ {
    _ = tasks.sleep(gathering_time)
    return
  }

  @tree = tree
}

fn wait_for_burst(edit tree: TreeWatch) {
  // A file that has only been written to is still open, so it can't count yet.
  while tree.next() is some(changes) and changes.all(change => change.kind is :written) {}
  tasks.limit_waits(gathering_time, () => {
    while tree.next() is not none {}
  })
}
