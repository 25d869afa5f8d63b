// Files that are over max_file_bytes.
import server/scenarios { becomes_true, read_file, run_command, wait }
import ../samples { Settings, file_path, today }
import ./helpers {
  configure, deliver_rain, expect_refusal, folders, members, once, start_watcher, values,
  with_small_run, with_tool,
}

test "a file of exactly max_file_bytes counts" with scenarios {
  with_small_run(() => {
    configure(Settings { max_file_bytes: "49" })
    expect read_file(file_path(today, 2, 18))?.size == 49
    expect not once().contains("warning")
    expect members(1) == [0, 1, 2] and values(1) == "6\n"
  })
}

test "a file over max_file_bytes keeps its member out, and is logged once while it lasts"
    with scenarios {
  with_small_run(() => {
    configure(Settings { max_file_bytes: "49" })
    deliver_rain(2, [18], "6.0")
    process = start_watcher()
    wait(1m)
    deliver_rain(2, [18], "6.00")
    wait(1m)
    expect members(1) == [0, 1] and values(1) == "3\n"
    named = "{today}/m02/f018.txt is too large"
    expect process.stderr().count("warning") == 1 and process.stderr().contains(named)
    expect run_command("status {folders}").stdout.contains(named)

    deliver_rain(2, [18], "6")
    expect becomes_true(1s, () => values(2) == "6\n")
  })
}

test "with a max_file_bytes of 1, each file is too large and the deadline is answered"
    with scenarios {
  with_small_run(() => {
    configure(Settings { max_file_bytes: "1" })
    log = once()
    expect log.count("too large") == 6 and log.contains("UNAVAILABLE")
  })
}

test "a bad max_file_bytes is refused at the start" with scenarios {
  (command, value) = (each("once", "status", "watch"), each("0", `"1GB"`))
  with_tool(Settings { max_file_bytes: value }, () => { expect_refusal(command, "max_file_bytes") })
}
