import system { FakeDisk }
import ./issues { Basis, Outcome }
import ./policy { Situation }
import ./samples { rain, run_named }

with Fs, Disk, FileInfo, FileControl = FakeDisk.new()

fn out() -> Outbox { Outbox { path: "out" } }

fn edition(cycle: Str = "2027030100") -> Edition {
  Edition { product: rain(), cycle: run_named(cycle) }
}

fn issue(number: Int, outcome: Outcome) -> Issue {
  now = Moment.epoch()
  situation = Situation { edition: edition(), full_size: 6, standing: :nothing, lineups: [], now }
  Issue.new(situation, number, now, outcome)
}

fn available() -> Outcome {
  :available(Basis {
    reason: :older_run,
    run: run_named("2027022812"),
    members: [0, 4],
    sources: [],
  })
}

test "the last issue is read back, and is linked as the latest" {
  expect out().last_issue(edition()) is none
  out().publish(issue(999, :unavailable), none)
  out().publish(issue(1000, available()), "1 2\n")
  expect out().last_issue(edition()) == issue(1000, available())
  expect out().last_issue(edition())?.standing() == :issued(run_named("2027022812"), 2)

  out().link_latest([edition("2027030112"), edition()])
  expect io.read_text("out/rain/latest/values.txt") == "1 2\n"
}

test "an issue is never replaced" {
  out().publish(issue(1, available()), "1 2\n")
  expect out().publish(issue(1, available()), "3 4\n") fails io.Error { reason: :exists, .. }
  expect io.read_text("out/rain/2027030100/001/values.txt") == "1 2\n"

  // Nor do the values in that draft find their way into the next issue.
  out().publish(issue(2, :unavailable), none)
  expect io.list_names("out/rain/2027030100/002") == ["issue.json"]
}

test "a damaged record isn't taken for a missing one" {
  out().publish(issue(1, :unavailable), none)
  io.save("out/rain/2027030100/001/issue.json", "")
  expect out().last_issue(edition()) fails e and "{e}".contains("is damaged")
}

test "a record from before there were periods still opens" {
  saved = """
    \{
      "cycle": "2027030100", "number": 1, "issued_at": "1970-01-01T00:00:00.000Z",
      "deadline": "2027-03-01T10:00:00.000Z",
      "first_valid_at": "2027-03-01T06:00:00.000Z", "last_valid_at": "2027-03-01T18:00:00.000Z",
      "product": \{
        "name": "rain", "field": "rain", "over_hours": "sum", "over_members": "mean",
        "cycles": [0, 12], "hours": \{"first": 6, "last": 18, "step": 6\}, "deadline": "10h",
        "min_members": 2, "reissue_gain": 3, "max_run_age_hours": 24
      \},
      "too_thin": [], "outcome": \{"status": "unavailable"\}
    \}
    """
  Fs.write_file("out/rain/2027030100/001/issue.json", saved)
  expect out().last_issue(edition()) == issue(1, :unavailable)
}
