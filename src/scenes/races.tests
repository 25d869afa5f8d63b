// Files, deadlines and signals that come in the middle of a pass.
import io
import random
import tasks
import server/scenarios {
  becomes_true, main_host, move_clock, run_command, start_command, wait, write_file,
}
import ../samples { Settings, file_path, morning_settings, rain_file, today }
import ./helpers {
  at_any_point, configure, deliver, files_now, folders, latest, on_a_quiet_morning, once, published,
  record, sources, start_watcher, values,
}

test "a file that's sent again at any point of a pass is used whole or not at all" with scenarios {
  set_time_limit(120s)
  on_a_quiet_morning(() => {
    deliver(today, [0, 1, 2])
    (result, _) = at_any_point(
      600,
      () => run_command("once {folders}"),
      () => write_file(file_path(today, 2, 12), "run {today} member 2 hour 12\nfield rain\n9 9\n"),
    )

    expect result.exit_code == 0
    expect (published(), values(1) else "") == (["{today} [0, 1] 36"], "1.5 36\n")
      or (published(), values(1) else "") == (["{today} [0, 1, 2] 36"], "3 36\n")
  })
}

// Half of the correction is written, so the file is well formed, but has values from both versions.
test "a file isn't used while it's being corrected in place, at whatever point of a pass"
    with scenarios {
  set_time_limit(120s)
  on_a_quiet_morning(() => {
    deliver(today, [0, 1, 2])
    (result, _writer) = at_any_point(
      600,
      () => run_command("once {folders}"),
      () => main_host().run_function(() => {
        file = io.open_to_write("in/{today}/m02/f012.txt")
        file.write_at(0, "run {today} member 2 hour 12\nfield rain\n8")
        file
      }),
    )

    expect result.exit_code == 0
    expect (published(), values(1) else "") == (["{today} [0, 1] 36"], "1.5 36\n")
      or (published(), values(1) else "") == (["{today} [0, 1, 2] 36"], "3 36\n")
  })
}

// The rename is atomic, so the run has enough members at every instant.
test "a correction that's renamed in at any point of a pass doesn't make a product unavailable"
    with scenarios {
  set_time_limit(120s)
  on_a_quiet_morning(() => {
    deliver(today, [0, 1])
    move_clock(1h)
    corrected = rain_file(today, 1, 12, "4 12")
    (_, correction) = at_any_point(400, once, () => {
      main_host().run_function(() => io.save("in/{today}/m01/f012.txt", corrected))
    })

    expect published() == ["{today} [0, 1] 36"]
    is_corrected = correction is not none and sources(1) == files_now(today, [0, 1])
    expect values(1) == if is_corrected { "3 36\n" } else { "1.5 36\n" }
  })
}

test "however a corrected run is renamed in, each member is used, as its sources say" (seed: u16)
    with scenarios {
  set_time_limit(120s)
  var rng = random.new(seed), files = List<(Int, Int)>()
  for member in 0..3 {
    for hour in [6, 12, 18] { files.push((member, hour)) }
  }

  rng.shuffle(edit files)
  pauses = files.map(_ => 1ms * rng.below(60))
  on_a_quiet_morning(() => {
    deliver(today, [0, 1, 2])
    originals = files_now(today, [0, 1, 2])
    move_clock(1h)
    _ = tasks.all(once, () => main_host().run_function(() => {
      for at, (member, hour) in files {
        wait(pauses[at])
        text = rain_file(today, member, hour, "{member + 30} {hour}")
        io.save("in/{today}/m0{member}/f{hour.zero_pad(3)}.txt", text)
      }
    }))

    // Each correction that's used adds 10 to the mean.
    corrections = files_now(today, [0, 1, 2])
    expect published() == ["{today} [0, 1, 2] 36"]
    expect sources(1).all(source => originals.has(source) or corrections.has(source))
    expect values(1) == "{3 + 10 * sources(1).count(source => corrections.has(source))} 36\n"
  })
}

test "files that come just before the deadline are used, at whatever point of a pass"
    with scenarios {
  set_time_limit(120s)
  on_a_quiet_morning(() => {
    deliver(today, [0])
    (_, arrival) = at_any_point(200, once, () => {
      deliver(today, [1])
      move_clock(1h)
    })

    _ = once()
    if arrival is not none { expect published() == ["{today} [0, 1] 36"] }
  })
}

test "a file between steps is seen if it came before the needed ones, at whatever point of a pass"
    with scenarios {
  set_time_limit(120s)
  on_a_quiet_morning(() => {
    deliver(today, [0])
    _ = at_any_point(200, once, () => deliver(today, [1], [6, 9, 12, 18]))
    expect record(1) is none
  })
}

test "a deadline that goes by at any point of a pass is answered at once" with scenarios {
  set_time_limit(120s)
  on_a_quiet_morning(() => {
    configure(Settings { ..morning_settings, deadline: "9h0m10s" })
    (_, jump) = at_any_point(200, start_watcher, () => move_clock(10s))
    if jump is not none {
      expect becomes_true(2s, () => published() == ["unavailable"])
    }
  })
}

// A signal makes file calls fail, which mustn't be taken for files that are missing.
test "a signal at any point of a pass never makes a thinner issue" with scenarios {
  set_time_limit(120s)
  on_a_quiet_morning(() => {
    deliver(today, [0, 1, 2])
    move_clock(1h)
    process = start_command("once {folders}")
    _ = at_any_point(600, () => process.wait_for_exit(1m), () => process.signal(:term))

    expect not process.stderr().contains("warning")
    _ = once()
    expect published() == ["{today} [0, 1, 2] 36"] and latest() == "{today}/001"
  })
}
