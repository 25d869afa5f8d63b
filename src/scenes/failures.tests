// Crashes, power cuts, failing disks and damage to the outbox.
import io
import server/scenarios { becomes_true, main_host, read_file, run_command, wait, write_file }
import ../samples { morning_settings, today, yesterday }
import ./helpers {
  cut_power, deliver, deliver_rain, files_now, folders, latest, on_a_quiet_morning, once, published,
  record, sources, start_watcher, values, with_tool,
}

test "whatever fails, an issue appears whole and only once" with scenarios {
  on_a_quiet_morning(() => {
    deliver(today, [0, 1])
    simulate(() => { _ = run_command("once {folders}") })
    expect (record(1) is none) == (values(1) is none)

    _ = once()
    expect values(1) == "1.5 36\n" and record(2) is none
  })
}

test "whatever fails in a reissue, the last issue is untouched and the link leads to a whole one"
    with scenarios {
  set_time_limit(120s)
  on_a_quiet_morning(() => {
    deliver(today, [0, 1])
    _ = once()
    first = record(1)
    deliver(today, [2, 3, 4, 5])
    log = simulate(() => run_command("once {folders}").stderr)
    expect record(1) == first and values(1) == "1.5 36\n"
    expect (record(2) is none) == (values(2) is none)
    expect latest() == "{today}/001" or (latest() == "{today}/002" and record(2) is not none)

    // If a failed read left a member out of the second issue, the full set is the third.
    is_thin = record(2) is not none and sources(2) != files_now(today, [0, 1, 2, 3, 4, 5])
    if is_thin { expect log.contains("can't be read") }
    last = if is_thin { 3 } else { 2 }
    _ = once()
    cut_power()
    expect published()[last - 1..] == ["{today} [0, 1, 2, 3, 4, 5] 36"]
    expect values(last) == "7.5 36\n" and latest() == "{today}/00{last}"
  })
}

test "whatever fails in the very first pass, what the next one reports is durable" with scenarios {
  set_time_limit(120s)
  with_tool(morning_settings, () => {
    simulate(() => { _ = run_command("once {folders}") })
    _ = once()
    cut_power()
    expect read_file("out/rain/{yesterday}/001/issue.json") is not none
    expect latest() == "{yesterday}/001" and once() == ""
  })
}

test "a damaged record stops only its own edition, until its folder is removed" with scenarios {
  with_tool(morning_settings, () => {
    deliver(today, [0, 1])
    _ = once()
    write_file("out/rain/{today}/001/issue.json", "")
    deliver(today, [2, 3, 4])
    deliver(yesterday, [0, 1])
    result = run_command("once {folders}")
    expect result.exit_code == 1 and result.stderr.contains(`001/issue.json" is damaged`)
    expect record(2) is none and result.stderr.contains("{yesterday}: issue 2")

    main_host().run_function(() => io.remove_tree("out/rain/{today}"))
    expect once().contains("{today}: issue 1: 5 members")
  })
}

test "a stray file with a number for a name doesn't lead the link astray" with scenarios {
  with_tool(morning_settings, () => {
    deliver(today, [0, 1])
    _ = once()
    write_file("out/rain/{today}/7", "")
    expect run_command("once {folders}").exit_code == 1
    expect latest() == "{today}/001"
  })
}

test "a full disk and a damaged file are each reported once, and the issue follows" with scenarios {
  with_tool(morning_settings, () => {
    process = start_watcher()
    deliver(today, [0, 1, 2])
    deliver_rain(2, [6], "2 nan")
    main_host().edit_disk(disk => { disk.free_bytes = 0 })
    wait(2m)
    expect record(1) is none
    expect process.stderr().count("warning") == 2 and process.stderr().contains("bad value")

    main_host().edit_disk(disk => { disk.free_bytes = 1_000_000 })
    expect becomes_true(31s, () => values(1) == "1.5 36\n")
  })
}
