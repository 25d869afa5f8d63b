// These tests run the real main on a simulated machine, whose clock starts at 09:00 on 2027-03-01.
// The sample product needs 2 members of 6 by 10:00, and 3 more for a reissue.
import io
import json
import random
import sim
import system
import tasks
import server/scenarios {
  CommandResult, becomes_true, main_host, move_clock, read_file, remove_file, run_command,
  start_command, wait, write_file,
}
import ./model { model_config }
import ./samples { config_text, file_path, file_text, today, yesterday }
import ./scenes/helpers {
  cut_power, deliver, files_now, folders, latest, on_a_quiet_morning, once, published, record,
  sources, start_watcher, values,
}

pub fn with_tool(scene: fn()) {
  files: [(Str, [u8])] = [("products.json", config_text), ("in/README", "")]
  scenarios.run(main, autostart: false, files: files, scene)
}

test "a product is issued, with its sources, once it has enough members" with scenarios {
  on_a_quiet_morning(() => {
    deliver(today, [4], [0, 6, 12, 18, 24])
    deliver(today, [1, 2], [6, 18])
    expect once() == ""

    deliver(today, [1], [12])
    expect once()
      == "rain {today}: issue 1: 2 members of run {today}, since enough members have arrived\n"
    expect values(1) == "7.5 36\n"
    expect once() == ""
    expect sources(1) == files_now(today, [1, 4])
  })
}

test "a late day goes from unavailable to an older run, the new one and a fuller set"
    with scenarios {
  on_a_quiet_morning(() => {
    deliver(today, [0])
    deliver(yesterday, [1], [18, 24, 30])
    move_clock(1h)
    expect once() == "rain {today}: issue 1: UNAVAILABLE, since no run has enough members\n"
    expect values(1) is none and record(1)?.contains(`"status": "unavailable"`) == true

    deliver(yesterday, [2, 3], [18, 24, 30])
    expect once().contains("issue 2: 3 members of run {yesterday}")
    expect values(2) == "6 72\n"
    expect sources(2) == files_now(yesterday, [1, 2, 3], [18, 24, 30])

    deliver(today, [1])
    expect once().contains("issue 3: 2 members of run {today}")
    deliver(today, [2, 3])
    expect once() == ""
    deliver(today, [4])
    expect once().contains("issue 4: 5 members of run {today}")
    expect values(3) == "1.5 36\n" and values(4) == "6 36\n"
    expect sources(3) == files_now(today, [0, 1])
    expect sources(4) == files_now(today, [0, 1, 2, 3, 4])
  })
}

test "a corrected file leaves an issue as it was, and is listed by the next" with scenarios {
  with_tool(() => {
    deliver(today, [0, 1])
    _ = start_watcher()
    first = files_now(today, [0, 1])

    write_file(file_path(today, 1, 6), file_text(today, 1, 6).replace("1 6", "1 16.5"))
    wait(1m)
    expect record(2) is none

    deliver(today, [2, 3, 4])
    expect becomes_true(1s, () => values(2) == "6 38.1\n")
    expect sources(2) == files_now(today, [0, 1, 2, 3, 4])
    expect sources(1) == first and values(1) == "1.5 36\n"
  })
}

test "without an inbox, the deadline is still answered" with scenarios {
  with_tool(() => {
    move_clock(1h)
    result = run_command("once --config products.json --inbox gone --out out")
    expect result.exit_code == 1 and result.stderr.contains("can't read the inbox")
    expect result.stderr.contains("UNAVAILABLE")
    expect record(1)?.contains(`"status": "unavailable"`) == true
  })
}

test "whatever fails, an issue appears whole and only once" with scenarios {
  on_a_quiet_morning(() => {
    deliver(today, [0, 1])
    simulate(() => { _ = run_command("once {folders}") })
    expect (record(1) is none) == (values(1) is none)

    _ = once()
    expect values(1) == "1.5 36\n" and record(2) is none
  })
}

test "whatever fails in a reissue, the last issue is untouched and the link leads to a whole one"
    with scenarios {
  set_time_limit(120s)
  on_a_quiet_morning(() => {
    deliver(today, [0, 1])
    _ = once()
    first = record(1)
    deliver(today, [2, 3, 4, 5])
    log = simulate(() => run_command("once {folders}").stderr)
    expect record(1) == first and values(1) == "1.5 36\n"
    expect (record(2) is none) == (values(2) is none)
    expect latest() == "{today}/001" or (latest() == "{today}/002" and record(2) is not none)

    // If a failed read left a member out of the second issue, the full set is the third.
    is_thin = record(2) is not none and sources(2) != files_now(today, [0, 1, 2, 3, 4, 5])
    if is_thin { expect log.contains("can't be read") }
    last = if is_thin { 3 } else { 2 }
    _ = once()
    cut_power()
    expect published()[last - 1..] == ["{today} [0, 1, 2, 3, 4, 5] 36"]
    expect values(last) == "7.5 36\n" and latest() == "{today}/00{last}"
  })
}

test "whatever fails in the very first pass, what the next one reports is durable" with scenarios {
  set_time_limit(120s)
  with_tool(() => {
    simulate(() => { _ = run_command("once {folders}") })
    _ = once()
    cut_power()
    expect read_file("out/rain/{yesterday}/001/issue.json") is not none
    expect latest() == "{yesterday}/001" and once() == ""
  })
}

test "a damaged record stops only its own edition, until its folder is removed" with scenarios {
  with_tool(() => {
    deliver(today, [0, 1])
    _ = once()
    write_file("out/rain/{today}/001/issue.json", "")
    deliver(today, [2, 3, 4])
    deliver(yesterday, [0, 1])
    result = run_command("once {folders}")
    expect result.exit_code == 1 and result.stderr.contains(`001/issue.json" is damaged`)
    expect record(2) is none and result.stderr.contains("{yesterday}: issue 2")

    main_host().run_function(() => io.remove_tree("out/rain/{today}"))
    expect once().contains("{today}: issue 1: 5 members")
  })
}

test "a stray file with a number for a name doesn't lead the link astray" with scenarios {
  with_tool(() => {
    deliver(today, [0, 1])
    _ = once()
    write_file("out/rain/{today}/7", "")
    expect run_command("once {folders}").exit_code == 1
    expect latest() == "{today}/001"
  })
}

test "an issue stands when the clock is set back, or its product's settings change" with scenarios {
  on_a_quiet_morning(() => {
    deliver(yesterday, [0, 1], [18, 24, 30])
    move_clock(1h)
    expect once().contains("issue 1: 2 members of run {yesterday}")
    move_clock(-1h)
    expect once() == "" and latest() == "{today}/001"

    move_clock(1h)
    write_file("products.json", config_text.replace(`"min_members": 2`, `"min_members": 3`))
    expect once() == "" and latest() == "{today}/001"
  })
}

test "copies that run at the same time make one issue between them" with scenarios {
  on_a_quiet_morning(() => {
    deliver(today, [0, 1])
    simulate(only: [], () => {
      results = tasks.map_index(3, _ => run_command("once {folders}"))
      expect results.count(result => result.stderr.contains("issue 1")) == 1
      expect results.all(result => result.exit_code == 0 or result.stderr.contains("another copy"))
    })

    expect values(1) == "1.5 36\n" and record(2) is none
  })
}

test "the watcher notices new folders at once, and a restart repeats nothing" with scenarios {
  with_tool(() => {
    first = start_watcher()
    deliver(today, [3, 0], [18, 6, 12])
    expect becomes_true(1s, () => values(1) == "4.5 36\n")
    first.signal(:term)
    expect first.wait_for_exit(1s) == 143
    expect not first.stderr().contains("warning")

    second = start_watcher()
    expect second.stderr() == ""
    deliver(today, [1, 2, 4, 5])
    expect becomes_true(1s, () => values(2) == "7.5 36\n")
  })
}

// The lock's file never changes, so it's the first to go when old files are cleared away.
test "a second copy is still kept out when the lock's file has been removed" with scenarios {
  with_tool(() => {
    _ = start_watcher()
    remove_file("out/.lock")
    result = run_command("once {folders}")
    expect result.exit_code == 2 and result.stderr.contains("another copy")
  })
}

table Cleanup | removed: Str {
  lock_file   | "out/.lock"
  product     | "out/rain"
  outbox      | "out"
}

test "whatever is cleared away, one copy publishes, and a watcher is left to carry on"
    with scenarios {
  (cleanup, idle_time) = (each(Cleanup.all), each(0s, 1m))
  with_tool(() => {
    first = start_watcher()
    main_host().run_function(() => io.remove_tree(system.any_path(cleanup.removed)))
    wait(idle_time)
    second = start_watcher()
    wait(1m)

    deliver(today, [0, 1])
    wait(1m)
    expect published() == ["{today} [0, 1] 36"]
    expect not (first.stderr() + second.stderr()).contains("warning: rain")
    expect second.exit_code() == 2 or first.stderr().count("another copy") == 1

    second.signal(:kill)
    deliver(today, [2, 3, 4])
    expect becomes_true(31s, () => values(2) == "6 36\n")
    expect run_command("once {folders}").exit_code == 2
  })
}

test "the watcher wakes at the deadline, though nothing arrives" with scenarios {
  with_tool(() => {
    write_file("products.json", config_text.replace("10h", "9h0m45s"))
    deliver(yesterday, [0, 1], [18, 24, 30])
    _ = start_watcher()
    wait(1m)
    expect record(1)?.contains(`"issued_at": "2027-03-01T09:00:45.`) == true
    expect values(1) == "1.5 72\n"
  })
}

test "it also wakes for a cycle that opens later, and for each product's deadline" with scenarios {
  with_tool(() => {
    write_file(
      "products.json",
      model_config.replace("10h", "17s").replace("[18, 6]", "[12]").replace("14h", "5s"),
    )
    move_clock(2h + 59m + 20s)
    _ = start_watcher()
    wait(2m)
    expect issued_at("frost/2027030112/001").starts_with("2027-03-01T12:00:05.")
    expect issued_at("rain/2027030112/001").starts_with("2027-03-01T12:00:17.")
  })
}

fn issued_at(folder: Str) -> Text {
  json.parse(read_file("out/{folder}/issue.json") else "").at("issued_at").text()
}

test "the watcher notices when the clock jumps past a deadline" with scenarios {
  with_tool(() => {
    _ = start_watcher()
    expect record(1) is none
    move_clock(2h)
    expect becomes_true(2s, () => record(1) is not none)
  })
}

test "the watcher carries on when the system runs out of watches" with scenarios {
  limit = each(0, 1)
  with_tool(() => {
    main_host().edit_disk(disk => { disk.max_watches = limit })
    process = start_watcher()
    deliver(today, [0])
    wait(1m)
    deliver(today, [1])
    expect becomes_true(31s, () => values(1) is not none)
    expect process.stderr().count("can't watch") == 1
  })
}

test "a full disk and a damaged file are each reported once, and the issue follows" with scenarios {
  with_tool(() => {
    process = start_watcher()
    deliver(today, [0, 1, 2])
    write_file(file_path(today, 2, 6), file_text(today, 2, 6).replace("2 6", "2 nan"))
    main_host().edit_disk(disk => { disk.free_bytes = 0 })
    wait(2m)
    expect record(1) is none
    expect process.stderr().count("warning") == 2 and process.stderr().contains("bad value")

    main_host().edit_disk(disk => { disk.free_bytes = 1_000_000 })
    expect becomes_true(31s, () => values(1) == "1.5 36\n")
  })
}

test "status says why members don't count, beside a running watcher" with scenarios {
  with_tool(() => {
    write_file("products.json", config_text.replace(`"members": 6`, `"members": 3`))
    deliver(today, [0, 1])
    deliver(today, [2], [6, 12])
    write_file(file_path(today, 1, 12), "run {today} mem")
    _ = start_watcher()
    expected = """
      rain 2027030100: needs 2 members by 2027-03-01T10:00:00Z
        not issued yet
        run 2027030100 has 1 of 3
          2027030100/m01/f012.txt has no end line
          2027030100/m02/f018.txt is missing
      rain 2027022812: needs 2 members by 2027-02-28T22:00:00Z
        issue 1: UNAVAILABLE, since no run has enough members
      """
    expect run_command("status {folders}") == CommandResult { stdout: "{expected}\n" }
  })
}

test "status goes on past a damaged record" with scenarios {
  with_tool(() => {
    deliver(today, [0, 1])
    _ = once()
    write_file("out/rain/{today}/001/issue.json", "")
    result = run_command("status {folders}")
    expect result.stdout.contains("run {today} has 2 of 6")
    expect result.stdout.contains("issue 1: UNAVAILABLE")
    expect result.exit_code == 1 and result.stdout.contains(`001/issue.json" is damaged`)
  })
}

test "a file that's sent again at any point of a pass is used whole or not at all" with scenarios {
  set_time_limit(120s)
  operation = each(1..=600)
  on_a_quiet_morning(() => {
    deliver(today, [0, 1, 2])
    (result, resend) = sim.pause_at_file_operation(
      operation,
      1m,
      () => run_command("once {folders}"),
      _ => write_file(file_path(today, 2, 12), "run {today} member 2 hour 12\nfield rain\n9 9\n"),
    )

    if operation == 600 { expect resend is none }  // So no operation was left out.
    expect result.exit_code == 0
    expect (published(), values(1) else "") == (["{today} [0, 1] 36"], "1.5 36\n")
      or (published(), values(1) else "") == (["{today} [0, 1, 2] 36"], "3 36\n")
  })
}

// Half of the correction is written, so the file is well formed, but has values from both versions.
test "nor is one used while it's being corrected in place, whenever that begins" with scenarios {
  set_time_limit(120s)
  operation = each(1..=600)
  on_a_quiet_morning(() => {
    deliver(today, [0, 1, 2])
    (result, writer) = sim.pause_at_file_operation(
      operation,
      1m,
      () => run_command("once {folders}"),
      _ => main_host().run_function(() => {
        file = io.open_to_write("in/{today}/m02/f012.txt")
        file.write_at(0, "run {today} member 2 hour 12\nfield rain\n8")
        file
      }),
    )

    if operation == 600 { expect writer is none }  // So no operation was left out.
    expect result.exit_code == 0
    expect (published(), values(1) else "") == (["{today} [0, 1] 36"], "1.5 36\n")
      or (published(), values(1) else "") == (["{today} [0, 1, 2] 36"], "3 36\n")
  })
}

// The rename is atomic, so the run has enough members at every instant.
test "a correction that's renamed in at any point of a pass doesn't make a product unavailable"
    with scenarios {
  set_time_limit(120s)
  operation = each(1..=400)
  on_a_quiet_morning(() => {
    deliver(today, [0, 1])
    move_clock(1h)
    corrected = file_text(today, 1, 12).replace("1 12", "4 12")
    (_, correction) = sim.pause_at_file_operation(operation, 1m, once, _ => {
      main_host().run_function(() => io.save("in/{today}/m01/f012.txt", corrected))
    })

    if operation == 400 { expect correction is none }  // So no operation was left out.
    expect published() == ["{today} [0, 1] 36"]
    is_corrected = correction is not none and sources(1) == files_now(today, [0, 1])
    expect values(1) == if is_corrected { "3 36\n" } else { "1.5 36\n" }
  })
}

test "however a corrected run is renamed in, each member is used, as its sources say" (seed: u16)
    with scenarios {
  set_time_limit(120s)
  var rng = random.new(seed), files = List<(Int, Int)>()
  for member in 0..3 {
    for hour in [6, 12, 18] { files.push((member, hour)) }
  }

  rng.shuffle(edit files)
  pauses = files.map(_ => 1ms * rng.below(60))
  on_a_quiet_morning(() => {
    deliver(today, [0, 1, 2])
    originals = files_now(today, [0, 1, 2])
    move_clock(1h)
    _ = tasks.all(once, () => main_host().run_function(() => {
      for at, (member, hour) in files {
        wait(pauses[at])
        text = file_text(today, member, hour).replace("\n{member} ", "\n{member + 30} ")
        io.save("in/{today}/m0{member}/f{hour.zero_pad(3)}.txt", text)
      }
    }))

    // Each correction that's used adds 10 to the mean.
    corrections = files_now(today, [0, 1, 2])
    expect published() == ["{today} [0, 1, 2] 36"]
    expect sources(1).all(source => originals.has(source) or corrections.has(source))
    expect values(1) == "{3 + 10 * sources(1).count(source => corrections.has(source))} 36\n"
  })
}

test "files that come just before the deadline are used, at whatever point of a pass"
    with scenarios {
  set_time_limit(120s)
  operation = each(1..=200)
  on_a_quiet_morning(() => {
    deliver(today, [0])
    (_, arrival) = sim.pause_at_file_operation(operation, 1m, once, _ => {
      deliver(today, [1])
      move_clock(1h)
    })

    if operation == 200 { expect arrival is none }  // So no operation was left out.
    _ = once()
    if arrival is not none { expect published() == ["{today} [0, 1] 36"] }
  })
}

test "a file between steps is seen if it came before the needed ones, at whatever point of a pass"
    with scenarios {
  set_time_limit(120s)
  operation = each(1..=200)
  on_a_quiet_morning(() => {
    deliver(today, [0])
    (_, arrival) =
      sim.pause_at_file_operation(operation, 1m, once, _ => { deliver(today, [1], [6, 9, 12, 18]) })

    if operation == 200 { expect arrival is none }  // So no operation was left out.
    expect record(1) is none
  })
}

test "a deadline that goes by at any point of a pass is answered at once" with scenarios {
  set_time_limit(120s)
  operation = each(1..=200)
  on_a_quiet_morning(() => {
    write_file("products.json", config_text.replace("10h", "9h0m10s"))
    (_, jump) = sim.pause_at_file_operation(operation, 1m, start_watcher, _ => move_clock(10s))
    if operation == 200 { expect jump is none }  // So no operation was left out.
    if jump is not none {
      expect becomes_true(2s, () => published() == ["unavailable"])
    }
  })
}

// A signal makes file calls fail, which mustn't be taken for files that are missing.
test "a signal at any point of a pass never makes a thinner issue" with scenarios {
  set_time_limit(120s)
  operation = each(1..=600)
  on_a_quiet_morning(() => {
    deliver(today, [0, 1, 2])
    move_clock(1h)
    process = start_command("once {folders}")
    (_, signal) = sim.pause_at_file_operation(
      operation,
      1m,
      () => process.wait_for_exit(1m),
      _ => process.signal(:term),
    )

    if operation == 600 { expect signal is none }  // So no operation was left out.
    expect not process.stderr().contains("warning")
    _ = once()
    expect published() == ["{today} [0, 1, 2] 36"] and latest() == "{today}/001"
  })
}
