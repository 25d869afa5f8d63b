// What a pass does about forecast files that another program holds a write lease on.
//
// 1. Opening one fails at once, and asks its holder to let go. That happens when it's inspected, or
//    else when its values are needed, which leads to `open_all_inspected`.
// 2. Before a survey answers, it calls `wait` for all the held files together.
// 3. A file that's let go is kept open, since nobody can then take a new lease on it. It's
//    inspected afresh.
// 4. A file that's still held is left out of the rest of the pass.
import io
import ./gaps { Gap, Problem }
import ./inspections { Inspections }
import ./leases { Patience }
import ./readers
import ./runs { FileId }

// Each pass has a new one, and dropping it closes the files.
pub type HeldFiles {
  patience: Patience = Patience { left: leases.inbox_allowance },
  found_in_use: Set<FileId> = Set(),  // found held when values were needed, since the last wait
  waits: Map<FileId, Int> = Map(),    // how often each file has been waited for
  kept_open: Map<FileId, io.File> = Map(),
}

pub fn HeldFiles.new() -> HeldFiles { HeldFiles {} }

pub fn is_held(problem: Problem) -> Bool { problem is :unreadable(:busy) }

// A file that's kept open can only be held again if it's replaced. The limit makes sure that a pass
// ends.
const max_waits = 2

// How many files may be kept open. The other half of the limit is for reading and publishing.
fn room_for_all() -> Int { leases.max_open_files() / 2 }

// Files that were never seen held get only half of that, so there's room for those that were.
fn room_for_unheld() -> Int { room_for_all() / 2 }

// Notes a file that was found whole, but was held when its values were needed. Others may be held
// too, and they should all share one wait. The rest may be between two leases, so they're kept
// open.
pub fn HeldFiles.open_all_inspected(
  edit self,
  inbox: Path,
  held: FileId,
  edit inspected: Inspections,
) {
  @found_in_use.add(held)
  room = room_for_unheld()
  for file in inspected.latest.keys() {
    if keep_open(inbox, file, edit @kept_open, room) is :held {
      inspected.forget(file)
      @found_in_use.add(file)
    }
  }
}

pub fn HeldFiles.should_wait(self, inspected: Inspections) -> Bool {
  not @patience.is_spent() and not @to_wait_for(inspected).is_empty()
}

// The files that were found held, and haven't been given up on.
fn HeldFiles.to_wait_for(self, inspected: Inspections) -> List<FileId> {
  var held = copy @found_in_use
  for file, inspection in inspected.latest {
    if inspection.verdict is :refused(problem) and is_held(problem) { held.add(file) }
  }

  held.keys().filter(file => (@waits.get(file) else 0) < max_waits)
}

// Gives the holders time to let go, and leaves out the files of those that don't.
pub fn HeldFiles.wait(edit self, inbox: Path, edit inspected: Inspections) {
  var held = @to_wait_for(inspected)
  @found_in_use = Set()
  for file in held {
    inspected.start_afresh(file)
    @waits.increment(file)
  }

  room = room_for_all()
  @patience.wait(() => {
    held.retain(file => keep_open(inbox, file, edit @kept_open, room) is :held)
    held.is_empty()
  })

  for file in held {
    inspected.leave_out(Gap { file, problem: :unreadable(:busy) })
    @waits[file] = max_waits
  }
}

type Hold = held | free

// Opens the file unless it's held, and keeps it open if fewer than `room` are.
fn keep_open(inbox: Path, file: FileId, edit kept: Map<FileId, io.File>, room: Int) -> Hold {
  opened = readers.open(io.Folder.open_to_read(inbox), file) catch e {
    return if e.reason is :busy { :held } else { :free }
  }

  if kept.size < room { kept[file] = opened }
  :free
}
