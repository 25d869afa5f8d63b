// Several copies of the program, and one outbox.
import io
import system
import tasks
import server/scenarios { becomes_true, main_host, remove_file, run_command, wait }
import ../samples { morning_settings, today }
import ./helpers {
  deliver, folders, on_a_quiet_morning, published, record, start_watcher, values, with_tool,
}

test "copies that run at the same time make one issue between them" with scenarios {
  on_a_quiet_morning(() => {
    deliver(today, [0, 1])
    simulate(only: [], () => {
      results = tasks.map_index(3, _ => run_command("once {folders}"))
      expect results.count(result => result.stderr.contains("issue 1")) == 1
      expect results.all(result => result.exit_code == 0 or result.stderr.contains("another copy"))
    })

    expect values(1) == "1.5 36\n" and record(2) is none
  })
}

// The lock's file never changes, so it's the first to go when old files are cleared away.
test "a second copy is still kept out when the lock's file has been removed" with scenarios {
  with_tool(morning_settings, () => {
    _ = start_watcher()
    remove_file("out/.lock")
    result = run_command("once {folders}")
    expect result.exit_code == 2 and result.stderr.contains("another copy")
  })
}

table Cleanup | removed: Str {
  lock_file   | "out/.lock"
  product     | "out/rain"
  outbox      | "out"
}

test "whatever is cleared away, one copy publishes, and a watcher is left to carry on"
    with scenarios {
  (cleanup, idle_time) = (each(Cleanup.all), each(0s, 1m))
  with_tool(morning_settings, () => {
    first = start_watcher()
    main_host().run_function(() => io.remove_tree(system.any_path(cleanup.removed)))
    wait(idle_time)
    second = start_watcher()
    wait(1m)

    deliver(today, [0, 1])
    wait(1m)
    expect published() == ["{today} [0, 1] 36"]
    expect not (first.stderr() + second.stderr()).contains("warning: rain")
    expect second.exit_code() == 2 or first.stderr().count("another copy") == 1

    second.signal(:kill)
    deliver(today, [2, 3, 4])
    expect becomes_true(31s, () => values(2) == "6 36\n")
    expect run_command("once {folders}").exit_code == 2
  })
}
