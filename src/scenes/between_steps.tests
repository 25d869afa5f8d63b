// Files that a sum would leave out, since they come between the hours that it needs.
import server/scenarios { becomes_true, remove_file, run_command, wait }
import ../samples { Settings, file_path, span, today }
import ./helpers {
  configure, deliver_rain, folders, members, once, start_watcher, values, with_small_run, with_tool,
}

test "files every 3 hours don't make a total of half the rain, in steps of 6" with scenarios {
  with_tool(Settings { hours: span(6, 12, 6) }, () => {
    for member in 0..3 { deliver_rain(member, [3, 6, 9, 12], "1") }
    log = once()
    expect values(1) is none
    expect log.count("between steps") == 6 and log.contains("UNAVAILABLE")
  })
}

test "a file between steps keeps its member out of a total, and is logged once while it lasts"
    with scenarios {
  with_small_run(() => {
    deliver_rain(2, [9], "6")
    deliver_rain(0, [3, 6, 21], "1")
    process = start_watcher()
    wait(2m)
    expect members(1) == [0, 1] and values(1) == "3\n"
    named = "{today}/m02/f009.txt is between steps"
    expect process.stderr().count("warning") == 1 and process.stderr().contains(named)
    expect run_command("status {folders}").stdout.contains(named)

    remove_file(file_path(today, 2, 9))
    expect becomes_true(1s, () => values(2) == "6\n")
    expect members(2) == [0, 1, 2]
  })
}

test "a file for hour 0 is never between steps" with scenarios {
  with_tool(Settings { hours: span(3, 9, 6), max_run_age_hours: 0 }, () => {
    for member in 0..3 { deliver_rain(member, [0, 3, 9], "1") }
    deliver_rain(2, [1], "1")
    log = once()
    expect members(1) == [0, 1] and values(1) == "2\n"
    expect log.count("warning") == 1 and log.contains("m02/f001.txt is between steps")
  })
}

test "files between steps don't matter to a minimum or a maximum" with scenarios {
  with_small_run(() => {
    for member in 0..3 { deliver_rain(member, [15], "100") }
    expect once().contains("{today}: issue 1: UNAVAILABLE")

    configure(Settings { over_hours: each("min", "max") })
    expect not once().contains("warning")
    expect members(2) == [0, 1, 2] and values(2) == "3\n"
  })
}
