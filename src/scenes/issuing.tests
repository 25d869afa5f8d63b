// When a product is issued, and issued again.
import server/scenarios { CommandResult, becomes_true, move_clock, run_command, wait }
import ../samples { Settings, morning_settings, span, today, yesterday }
import ./helpers {
  configure, deliver, deliver_rain, files_now, folders, latest, on_a_quiet_morning, once, record,
  sources, start_watcher, values, with_tool,
}

test "a product is issued, with its sources, once it has enough members" with scenarios {
  on_a_quiet_morning(() => {
    deliver(today, [4], [0, 6, 12, 18, 24])
    deliver(today, [1, 2], [6, 18])
    expect once() == ""

    deliver(today, [1], [12])
    expect once()
      == "rain {today}: issue 1: 2 members of run {today}, since enough members have arrived\n"
    expect values(1) == "7.5 36\n"
    expect once() == ""
    expect sources(1) == files_now(today, [1, 4])
  })
}

test "a late day goes from unavailable to an older run, the new one and a fuller set"
    with scenarios {
  on_a_quiet_morning(() => {
    deliver(today, [0])
    deliver(yesterday, [1], [18, 24, 30])
    move_clock(1h)
    expect once() == "rain {today}: issue 1: UNAVAILABLE, since no run has enough members\n"
    expect values(1) is none and record(1)?.contains(`"status": "unavailable"`) == true

    deliver(yesterday, [2, 3], [18, 24, 30])
    expect once().contains("issue 2: 3 members of run {yesterday}")
    expect values(2) == "6 72\n"
    expect sources(2) == files_now(yesterday, [1, 2, 3], [18, 24, 30])

    deliver(today, [1])
    expect once().contains("issue 3: 2 members of run {today}")
    deliver(today, [2, 3])
    expect once() == ""
    deliver(today, [4])
    expect once().contains("issue 4: 5 members of run {today}")
    expect values(3) == "1.5 36\n" and values(4) == "6 36\n"
    expect sources(3) == files_now(today, [0, 1])
    expect sources(4) == files_now(today, [0, 1, 2, 3, 4])
  })
}

test "a corrected file leaves an issue as it was, and is listed by the next" with scenarios {
  with_tool(morning_settings, () => {
    deliver(today, [0, 1])
    _ = start_watcher()
    first = files_now(today, [0, 1])

    deliver_rain(1, [6], "1 16.5")
    wait(1m)
    expect record(2) is none

    deliver(today, [2, 3, 4])
    expect becomes_true(1s, () => values(2) == "6 38.1\n")
    expect sources(2) == files_now(today, [0, 1, 2, 3, 4])
    expect sources(1) == first and values(1) == "1.5 36\n"
  })
}

test "full runs from long ago and far in the future leave a product unavailable" with scenarios {
  with_tool(Settings { hours: span(6, 12, 6), max_run_age_hours: 24 }, () => {
    for run in ["2020010100", "2999010100"] {
      for member in 0..2 { deliver_rain(member, [6, 12], "1", run) }
    }

    expect run_command("once {folders}") == CommandResult {
      stderr: "rain {today}: issue 1: UNAVAILABLE, since no run has enough members\n",
    }
  })
}

test "without an inbox, the deadline is still answered" with scenarios {
  with_tool(morning_settings, () => {
    move_clock(1h)
    result = run_command("once --config products.json --inbox gone --out out")
    expect result.exit_code == 1 and result.stderr.contains("can't read the inbox")
    expect result.stderr.contains("UNAVAILABLE")
    expect record(1)?.contains(`"status": "unavailable"`) == true
  })
}

test "an issue stands when the clock is set back, or its product's settings change" with scenarios {
  on_a_quiet_morning(() => {
    deliver(yesterday, [0, 1], [18, 24, 30])
    move_clock(1h)
    expect once().contains("issue 1: 2 members of run {yesterday}")
    move_clock(-1h)
    expect once() == "" and latest() == "{today}/001"

    move_clock(1h)
    configure(Settings { ..morning_settings, min_members: 3 })
    expect once() == "" and latest() == "{today}/001"
  })
}
