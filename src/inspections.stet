// Remembers each file's verdict, so that a file is only judged again when it may have changed.
import cores
import io
import system { FileTime }
import ./forecasts { Flaw }
import ./gaps { Gap, Problem }
import ./lineups { Source }
import ./products { Config }
import ./runs { FileId }
import ./verdicts { Verdict, judge }

// This differs once a file has been written or replaced. A sender can set the time that a file was
// modified, but not the time that it changed.
pub data Stamp { inode: Int, size: Int, changed: FileTime }

// A disk's clock may be this coarse, so a stamp can miss a change that follows another this soon.
const disk_tick = 2s

// How long a verdict holds, if its file's stamp stays the same.
pub type Lifetime =
  | lasting     // The stamp was too old to miss a correction.
  | while_used  // It could miss one, but the digest is checked whenever the file's values are read.
  | expired     // The file is judged again when it's next needed.

pub data Inspection { stamp: Stamp, verdict: Verdict, lifetime: Lifetime }

// The values of a file that keeps its member out aren't read, whether it's damaged, has only marks
// or is one end of a fall. So no digest would show a correction that its stamp missed.
fn Inspection.note_unused(edit self) {
  if @lifetime is :while_used { @lifetime = :expired }
}

pub type Inspections { pub readonly latest: Map<FileId, Inspection> = Map(), pass: Pass = Pass {} }

// What's only remembered until the pass ends.
data Pass {
  needed: Set<FileId> = Set(),             // Their verdicts are kept for the next pass.
  retried: Set<FileId> = Set(),            // They couldn't be used once, and got another try.
  left_out: Map<FileId, Problem> = Map(),  // They get no more tries, whatever their verdicts.
}

pub fn Inspections.new() -> Inspections { Inspections {} }

// The file as it was when it was last inspected, if it was whole and had a value in the field.
pub spec fn Inspections.arrived(self, file: FileId, field: Str) -> Source? {
  if @pass.left_out.has(file) { return none }
  inspection = @latest.get(file) else return none
  :whole(source, fields) = inspection.verdict else return none
  if fields.get(field) is :some_values { source } else { none }
}

// Brings the verdicts on these files up to date.
pub fn Inspections.refresh(edit self, folder: io.Folder, files: [(FileId, Stamp)], config: Config) {
  // No verdict is stale. Each was just reached, or else is for the same stamp and hasn't expired.
  claim if succeeds {
    every found in files {
      @latest.get(found.0) is some(latest)
        and ((latest.lifetime is not :expired
            and latest.stamp == found.1
            and (old self).latest.get(found.0) == latest)
          or was_inspected(found.0, latest))
    }
  }

  for (file, _) in files { @pass.needed.add(file) }
  changed = files.filter(((file, stamp)) => {
    not (@latest.get(file) is some(last) and last.lifetime is not :expired and last.stamp == stamp)
  })

  now = Clock.now()
  inspected =
    cores.map(changed, ((file, stamp)) => (file, inspect(folder, file, stamp, config, now)))
  spec fresh = inspected
  prove every at in 0..changed.size { fresh[at].0 == changed[at].0 }
  prove every pair in fresh { was_inspected(pair.0, pair.1) }
  for at, (file, inspection) in take inspected {
    invariant every pair in fresh[..at] {
      @latest.get(pair.0) is some(latest) and was_inspected(pair.0, latest)
    }

    invariant every other: FileId {
      @latest.get(other) == (old self).latest.get(other)
        or (@latest.get(other) is some(latest) and was_inspected(other, latest))
    }

    @latest[file] = inspection
  }
}

spec fn was_inspected(file: FileId, inspection: Inspection) -> Bool {
  any inspect(_, inspected, _, _, _) returned made { inspected == file and made == inspection }
}

fn inspect(
  folder: io.Folder,
  file: FileId,
  stamp: Stamp,
  config: Config,
  now: Moment,
) -> Inspection {
  claim if succeeds { result.stamp == stamp }
  claim if succeeds and result.verdict is :whole(_, _) {
    last judge(_, file, config) returned verdict and verdict == result.verdict
  }

  verdict = judge(folder, file, config) catch failure {
    match failure {
      Flaw(flaw) => :refused(:flawed(flaw))
      io.Error(e) => if e.reason is :canceled { fail e } else { :refused(:unreadable(e.reason)) }
    }
  }

  lifetime: Lifetime = match verdict {
    :refused(:being_written | :unreadable(_)) => :expired  // These can end with no change of stamp.
    else => if stamp.changed.moment() + disk_tick < now { :lasting } else { :while_used }
  }

  var inspection = Inspection { stamp, verdict, lifetime }
  if not inspection.verdict.is_fully_usable() { inspection.note_unused() }
  inspection
}

// Notes that a file keeps its member out, though its verdict doesn't show that.
pub fn Inspections.note_unused(edit self, file: FileId) { @latest[file].note_unused() }

// Has a file that couldn't be used inspected again, since a whole one may have replaced it. The
// second time, it's left out of the rest of the pass, so that the pass ends.
pub fn Inspections.retry_once(edit self, gap: Gap) {
  @forget(gap.file)
  if not @pass.retried.add(gap.file) { @leave_out(gap) }
}

pub fn Inspections.forget(edit self, file: FileId) { @latest.swap_remove(file) }

// Forgets the file's earlier tries in this pass too.
pub fn Inspections.start_afresh(edit self, file: FileId) {
  @forget(file)
  @pass.retried.swap_remove(file)
  @pass.left_out.swap_remove(file)
}

pub fn Inspections.leave_out(edit self, gap: Gap) { @pass.left_out[gap.file] = gap.problem }

pub fn Inspections.why_left_out(self, file: FileId) -> Problem? { @pass.left_out.get(file) }

// Forgets the files that no product needed, and those that were left out.
pub fn Inspections.end_pass(edit self) {
  ended = replace(edit @pass, Pass {})
  @latest.retain((file, _) => ended.needed.has(file) and not ended.left_out.has(file))
}
