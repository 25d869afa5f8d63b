// Finds the members whose running total falls over a period, and so can't count toward its sum.
import cores
import ./forecasts { Amount }
import ./gaps { Gap }
import ./inspections { Inspections }
import ./lineups { Lineup, Member }
import ./products { Config }
import ./readers { Reader }
import ./totals { Tolerance }

// A member's running total over a period. A Member has its files' digests, so one with a corrected
// file is another key.
pub data Total { member: Member, field: Text }

// The lowest change in each total that has been compared, at any point that has no mark.
pub type Comparisons { pub readonly lowest_changes: Map<Total, Amount?> = Map() }

pub fn Comparisons.new() -> Comparisons { Comparisons {} }

pub spec fn Comparisons.lacks_just_falls(
  self,
  kept: Lineup,
  arrived: Lineup,
  field: Str,
  tolerance: Tolerance,
) -> Bool {
  (every member in kept.members { arrived.members.has(member) })
    and every member in arrived.members {
      @lowest_changes.get(Total { member, field }) is some(lowest)
        and kept.members.has(member) == not totals.falls(lowest, tolerance)
    }
}

type Comparison = lowest(Amount?) | failed(Gap)

// Finds the lowest change in each member's total, unless it's known for the very same files. Fails
// if one of them can't be read as it was, and keeps what it found for the others.
pub fn Comparisons.compare(edit self, files: Reader, members: [Member], field: Str) {
  claim before lowest_change(_, member, _) {
    not (old self).lowest_changes.has(Total { member, field })
  }

  claim if succeeds {
    every member in members { @lowest_changes.has(Total { member, field }) }
  }

  claim every total: Total {
    if @lowest_changes.get(total) is some(lowest) {
      (old self).lowest_changes.get(total) == some(lowest) or was_compared(total, lowest)
    }
  }

  unknown = members.filter(member => not @lowest_changes.has(Total { member, field }))
  prove every member in members {
    @lowest_changes.has(Total { member, field }) or unknown.has(member)
  }

  comparisons = cores.map(unknown, member => {
    Comparison.lowest(lowest_change(files, member, field)) catch gap { Comparison.failed(gap) }
  })

  prove every at in 0..unknown.size {
    if comparisons[at] is :lowest(change) {
      was_compared(Total { member: unknown[at], field }, change)
    }
  }

  var gaps = List<Gap>()
  for at, comparison in comparisons {
    invariant if gaps.is_empty() {
      every member in unknown[..at] { @lowest_changes.has(Total { member, field }) }
    }

    invariant every total: Total {
      @lowest_changes.get(total) == (old self).lowest_changes.get(total)
        or (@lowest_changes.get(total) is some(lowest) and was_compared(total, lowest))
    }

    match comparison {
      :lowest(change) => @lowest_changes[Total { member: unknown[at], field }] = change
      :failed(gap) => gaps.push(gap)
    }
  }

  if gaps.first() is some(gap) { fail gap }
}

spec fn was_compared(total: Total, lowest: Amount?) -> Bool {
  any lowest_change(_, member, field) returned found {
    member == total.member and field == total.field and found == lowest
  }
}

// This is none if every point has a mark.
fn lowest_change(files: Reader, member: Member, field: Str) -> Amount? {
  claim if succeeds {
    last Reader.read_changes(_, member, field) returned changes
      and (result is none or changes.has(result))
      and every found in changes {
        if found is some(change) { result is some(lowest) and lowest <= change }
      }
  }

  files.read_changes(member, field).filter_map(change => change).min()
}

// The lineup less the members whose total falls, each of which is added to `gaps`.
pub fn Comparisons.without_falls(
  self,
  lineup: Lineup,
  field: Str,
  tolerance: Tolerance,
  edit gaps: List<Gap>,
) -> Lineup {
  claim result.run == lineup.run and result.hours == lineup.hours
  claim @lacks_just_falls(result, lineup, field, tolerance)

  var kept = Lineup.new(lineup.run, copy lineup.hours)
  for member in lineup.members {
    if totals.falls(@lowest_changes[Total { member, field }], tolerance) {
      later = member.sources.last() else panic("a period has an end")
      gaps.push(Gap { file: later.id, problem: :total_falls(field) })
    } else if not kept.admit(member) {
      panic("it was in a lineup of the same run and hours")
    }
  }

  kept
}

// Forgets each total unless its files are still as they were. Call it after `Inspections.end_pass`.
pub fn Comparisons.end_pass(edit self, edit inspected: Inspections, config: Config) {
  @lowest_changes.retain((total, _) => total.member.sources.all(source => {
    inspected.latest.get(source.id)?.verdict is some(:whole(latest, _)) and latest == source
  }))

  for total, lowest in @lowest_changes {
    if not totals.falls(lowest, config.running_totals[total.field]) { continue }
    for source in total.member.sources { inspected.note_unused(source.id) }
  }
}
