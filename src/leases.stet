// Another program, such as a file server, can hold a lease on a file. Trying to open the file asks
// it to let go, and then waits for as long as 45 s. This module keeps those waits short.
import tasks

// A holder has a second to let go, and a little more in case the machine is busy.
const grace = 1200ms

// A deadline can come just after one pass has begun, and then waits for the next too. So the
// allowances add up to less than half of the 10 s that it may be delayed.
pub const inbox_allowance = 3s
pub const outbox_allowance = grace

// How much longer this pass may wait for held files.
pub data Patience { left: Duration }

pub fn Patience.is_spent(self) -> Bool { @left <= 0s }

// Runs `f`, whose waits end when a holder's time is up. Never read inside it, since a slow read
// would be given up too.
pub fn Patience.wait<R, E>(edit self, f: fn() -> R fails E) -> R fails E {
  began = Clock.monotonic()
  value = tasks.limit_waits(min(grace, @left), f) catch e {
    @left -= Clock.monotonic() - began
    fail e
  }

  @left -= Clock.monotonic() - began
  value
}

// Runs `open`, which fails with :busy if the file is held. Its holder is still asked to let go.
pub fn without_waiting<R, E>(open: fn() -> R fails E) -> R fails E { tasks.limit_waits(0s, open) }
