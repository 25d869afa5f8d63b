// What `status` reports.
import server/scenarios { CommandResult, run_command, write_file }
import ../samples { Settings, file_path, morning_settings, today }
import ./helpers { deliver, folders, once, start_watcher, with_tool }

test "status says why members don't count, beside a running watcher" with scenarios {
  with_tool(Settings { ..morning_settings, members: 3 }, () => {
    deliver(today, [0, 1])
    deliver(today, [2], [6, 12])
    write_file(file_path(today, 1, 12), "run {today} mem")
    _ = start_watcher()
    expected = """
      rain 2027030100: needs 2 members by 2027-03-01T10:00:00Z
        not issued yet
        run 2027030100 has 1 of 3
          2027030100/m01/f012.txt has no end line
          2027030100/m02/f018.txt is missing
      rain 2027022812: needs 2 members by 2027-02-28T22:00:00Z
        issue 1: UNAVAILABLE, since no run has enough members
      """
    expect run_command("status {folders}") == CommandResult { stdout: "{expected}\n" }
  })
}

test "status goes on past a damaged record" with scenarios {
  with_tool(morning_settings, () => {
    deliver(today, [0, 1])
    _ = once()
    write_file("out/rain/{today}/001/issue.json", "")
    result = run_command("status {folders}")
    expect result.stdout.contains("run {today} has 2 of 6")
    expect result.stdout.contains("issue 1: UNAVAILABLE")
    expect result.exit_code == 1 and result.stdout.contains(`001/issue.json" is damaged`)
  })
}
