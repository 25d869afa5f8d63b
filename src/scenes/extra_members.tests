// Members' folders that are numbered too high to count.
import io
import random
import system
import server/scenarios { main_host, run_command, wait, write_file }
import ../samples { Settings, span, today, yesterday }
import ./helpers { deliver_rain, folders, members, once, start_watcher, values, with_tool }

test "a member that's numbered too high doesn't count, and the lowest is named" with scenarios {
  with_tool(Settings { hours: span(6, 12, 6) }, () => {
    for member in 1..=4 {
      deliver_rain(member, [6, 12], if member < 3 { "1" } else { "4" })
    }

    log = once()
    expect members(1) == [1, 2] and values(1) == "2\n"
    named = "{today}/m03 is an extra member"
    expect log.count("extra member") == 1 and log.contains(named)
    expect run_command("status {folders}").stdout.contains(named)
  })
}

// The folders that the text calls extra members.
fn extras_in(text: Str) -> List<Text> {
  text.lines().filter(line => line.contains("extra member")).map(line => {
    copy line.words().first_where(word => word.contains("/m")) else panic("it names a folder")
  })
}

// The cycle's own run is too thin and the one before it has enough, so the oldest isn't considered.
test "whatever folders the runs have, each one's lowest extra member is named once while it lasts" (
  seed: u16,
) with scenarios {
  // In order. Neither a file nor a folder with another spelling is a member's.
  extras = ["m03", "m09", "m11", "m100", "m1000", "m99999999999999999999"]
  others = ["m3", "m003", "m+3", "m-03", "M03", "03", "m", "m03.part"]
  var rng = random.new(seed), expected = List<Text>()
  with_tool(Settings {}, () => {
    for member in 0..2 { deliver_rain(member, [24, 30], "1", yesterday) }
    var later = List<Text>()
    for run in [today, yesterday, "2027022800"] {
      write_file("in/{run}/m04", "")
      for name in others { write_file("in/{run}/{name}/f012.txt", "") }
      present = extras[..].filter(_ => rng.below(3) == 0)
      for name in present { write_file("in/{run}/{name}/f012.txt", "") }
      if run == "2027022800" { continue }
      if present.get(0) is some(name) { expected.push("{run}/{name}") }
      if present.get(1) is some(name) { later.push("{run}/{name}") }
    }

    process = start_watcher()
    wait(1m)
    expect members(1) == [0, 1] and extras_in(process.stderr()) == expected
    expect extras_in(run_command("status {folders}").stdout) == expected

    for folder in expected {
      main_host().run_function(() => io.remove_tree(system.any_path("in/{folder}")))
    }

    wait(1m)
    expect extras_in(process.stderr())[expected.size..].sorted() == later.sorted()
    expect extras_in(run_command("status {folders}").stdout) == later
  })
}
