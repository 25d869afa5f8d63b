// What wakes the watcher.
import json
import server/scenarios { becomes_true, main_host, move_clock, read_file, wait }
import ../main { with_config }
import ../samples { Settings, config_json, morning_settings, today, yesterday }
import ./helpers { deliver, record, start_watcher, values, with_tool }

test "the watcher notices new folders at once, and a restart repeats nothing" with scenarios {
  with_tool(morning_settings, () => {
    first = start_watcher()
    deliver(today, [3, 0], [18, 6, 12])
    expect becomes_true(1s, () => values(1) == "4.5 36\n")
    first.signal(:term)
    expect first.wait_for_exit(1s) == 143
    expect not first.stderr().contains("warning")

    second = start_watcher()
    expect second.stderr() == ""
    deliver(today, [1, 2, 4, 5])
    expect becomes_true(1s, () => values(2) == "7.5 36\n")
  })
}

test "the watcher wakes at the deadline, though nothing arrives" with scenarios {
  with_tool(Settings { ..morning_settings, deadline: "9h0m45s" }, () => {
    deliver(yesterday, [0, 1], [18, 24, 30])
    _ = start_watcher()
    wait(1m)
    expect record(1)?.contains(`"issued_at": "2027-03-01T09:00:45.`) == true
    expect values(1) == "1.5 72\n"
  })
}

test "the watcher wakes for a cycle that opens later, and for each product's deadline"
    with scenarios {
  later = Settings { name: "rain", cycles: "[0, 12]", deadline: "17s" }
  sooner = Settings { name: "frost", cycles: "[12]", deadline: "5s" }
  with_config(config_json([later, sooner]), () => {
    move_clock(2h + 59m + 20s)
    _ = start_watcher()
    wait(2m)
    expect issued_at("frost/2027030112/001").starts_with("2027-03-01T12:00:05.")
    expect issued_at("rain/2027030112/001").starts_with("2027-03-01T12:00:17.")
  })
}

fn issued_at(folder: Str) -> Text {
  json.parse(read_file("out/{folder}/issue.json") else "").at("issued_at").text()
}

test "the watcher notices when the clock jumps past a deadline" with scenarios {
  with_tool(morning_settings, () => {
    _ = start_watcher()
    expect record(1) is none
    move_clock(2h)
    expect becomes_true(2s, () => record(1) is not none)
  })
}

test "the watcher carries on when the system runs out of watches" with scenarios {
  limit = each(0, 1)
  with_tool(morning_settings, () => {
    main_host().edit_disk(disk => { disk.max_watches = limit })
    process = start_watcher()
    deliver(today, [0])
    wait(1m)
    deliver(today, [1])
    expect becomes_true(31s, () => values(1) is not none)
    expect process.stderr().count("can't watch") == 1
  })
}
