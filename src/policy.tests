import ./lineups { Member }
import ./samples { rain, run_named, utc }

// The sample product needs 2 members of 6 by 10:00, and 3 more for a reissue.
const early = "2027-03-01T09:59"
const deadline = "2027-03-01T10:00"

fn aged(hours: u8) -> RunTime { RunTime(Int(run_named("2027030100")) - hours) }

fn lineup(age: u8, members: u8) -> Lineup {
  var made = Lineup.new(aged(age), [])
  for number in 0..members { _ = made.admit(Member { number, sources: [] }) }
  made
}

fn decided(now: Str, standing: Standing, lineups: [Lineup]) -> Decision {
  edition = Edition { product: rain(), cycle: aged(0) }
  Situation { edition, full_size: 6, standing, lineups, now: utc(now) }.decide()
}

test "the cycle's own run is issued as soon as it has enough, however full an older one is" {
  expect decided(each(early, deadline), :nothing, [lineup(12, 6), lineup(0, 2)])
    == :issue(lineup(0, 2), :enough_members)
}

test "an older run has to wait for the deadline" {
  lineups = [lineup(24, 6), lineup(0, 1), lineup(12, 2)]
  expect decided(early, :nothing, lineups) is :wait
  expect decided(deadline, :nothing, lineups) == :issue(lineup(12, 2), :older_run)
}

test "thin runs don't add up to enough" {
  lineups = [lineup(0, 1), lineup(12, 1)]
  expect decided(early, :nothing, lineups) is :wait
  expect decided(deadline, :nothing, lineups) is :mark_unavailable
  expect decided(deadline, :nothing, []) is :mark_unavailable
  expect decided(deadline, :unavailable, lineups) is :wait
}

test "a late run replaces an older one, or an issue that says unavailable" {
  expect decided(deadline, :unavailable, [lineup(0, 2)]) is :issue(_, :enough_members)
  expect decided(deadline, :issued(aged(12), 6), [lineup(0, 2), lineup(12, 6)])
    == :issue(lineup(0, 2), :newer_run)
}

test "a reissue takes enough new members, or the last one" {
  expect decided(early, :issued(aged(0), 2), [lineup(0, 4)]) is :wait
  expect decided(early, :issued(aged(0), 2), [lineup(0, 5)]) is :issue(_, :fuller_set)
  expect decided(early, :issued(aged(0), 5), [lineup(0, 6)]) is :issue(_, :fuller_set)
  expect decided(early, :issued(aged(0), 6), [lineup(0, 6)]) is :wait
}

test "an issue stands when its files are cleared away" {
  expect decided(deadline, :issued(aged(0), 2), [lineup(12, 6)]) is :wait
  expect decided(deadline, :issued(aged(0), 2), []) is :wait
}
