// Another program, such as a file server, can hold a lease on a file. Trying to open the file asks
// it to let go, and then waits for as long as 45 s. This module keeps those waits short.
import tasks
import unix { Process }

// A holder has a second to let go, and a little more in case the machine is busy.
const grace = 1200ms

// A deadline can come just after one pass has begun, and then waits for the next too. So the
// allowances add up to less than half of the 10 s that it may be delayed.
pub const inbox_allowance = 3s
pub const outbox_allowance = grace

// How much longer this pass may wait for held files.
pub data Patience { left: Duration }

pub fn Patience.is_spent(self) -> Bool { @left <= 0s }

// Calls `is_let_go` until it's true, or a holder's time is up. A holder may soon take a new lease,
// so it's called often. A waiting open won't do, since its tries get as much as 100 ms apart.
pub fn Patience.wait<E>(edit self, is_let_go: fn() -> Bool fails E) fails E {
  (began, had) = (Clock.monotonic(), @left)
  loop {
    is_done = is_let_go()
    waited = Clock.monotonic() - began
    @left = had - waited
    if is_done or waited >= min(grace, had) or tasks.sleep(1ms) is not :woke { return }
  }
}

// Runs `open`, which fails with :busy if the file is held. Its holder is still asked to let go.
pub fn without_waiting<R, E>(open: fn() -> R fails E) -> R fails E { tasks.limit_waits(0s, open) }

// How many files this process may have open at once.
pub fn max_open_files() -> Int {
  :ok(limit, _) = Process.resource_limit(:files) else return 0
  limit
}
