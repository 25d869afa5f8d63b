// Sums of a field that holds all that has fallen since its run began.
import io
import json
import server/scenarios { becomes_true, main_host, read_file, run_command, wait, write_file }
import ../samples { Settings, config_json, period, rain_file, today, totals_settings, yesterday }
import ./helpers {
  at_any_point, configure, deliver_rain, files_now, folders, members, once, record, sources,
  start_watcher, values, with_tool,
}

const from_the_start = Settings { ..totals_settings, period: period(0, 18) }

// The totals at hours 6 and 18. Member 1's dips by just its tolerance.
fn with_running_totals(scene: fn()) {
  with_tool(totals_settings, () => {
    for member, (begin, end) in [("4", "10"), ("5", "4.95"), ("1", "13")] {
      deliver_rain(member, [6], begin)
      deliver_rain(member, [18], end)
    }

    deliver_rain(0, [12], "damaged")
    deliver_rain(0, [15], "8")
    scene()
  })
}

test "a running total's sum is the difference of two files, whatever is between them"
    with scenarios {
  with_running_totals(() => {
    expect not once().contains("warning")
    expect values(1) == "6\n" and sources(1) == files_now(today, [0, 1, 2], [6, 18])
  })
}

test "a running total's sum from the run's start is its last file alone" with scenarios {
  with_running_totals(() => {
    configure(from_the_start)
    deliver_rain(0, [0], "3")
    expect not once().contains("warning")
    expect values(1) == "9.316667\n" and sources(1) == files_now(today, [0, 1, 2], [18])
  })
}

test "a running total's sum from the cycle needs an older run's file for the cycle's hour too"
    with scenarios {
  with_tool(from_the_start, () => {
    for member in 0..3 { deliver_rain(member, [30], "30", yesterday) }
    for member in 0..2 { deliver_rain(member, [12], "12", yesterday) }
    _ = once()
    expect values(1) == "18\n" and sources(1) == files_now(yesterday, [0, 1], [12, 30])
  })
}

const fall = "{today}/m01/f018.txt is too low: the rain total falls"

test "a total that falls keeps its member out, and is logged once, until either file is corrected"
    with scenarios {
  (hour, corrected) = each((6, "1.94"), (18, "8"))
  with_running_totals(() => {
    deliver_rain(1, [18], "4.94")
    process = start_watcher()
    wait(2m)
    expect members(1) == [0, 2] and values(1) == "9\n"
    expect process.stderr().count("warning") == 1 and process.stderr().contains(fall)
    expect run_command("status {folders}").stdout.contains(fall)

    deliver_rain(1, [hour], corrected)
    expect becomes_true(1s, () => values(2) == "7\n")
    expect sources(2) == files_now(today, [0, 1, 2], [6, 18])
    expect not run_command("status {folders}").stdout.contains("total falls")
  })
}

test "a member is only kept out of the products that its total falls in, and they share one warning"
    with scenarios {
  with_running_totals(() => {
    all = Settings { ..from_the_start, name: "all" }
    late = Settings { ..totals_settings, name: "late", period: period(12, 18) }
    write_file("products.json", config_json([all, totals_settings, late]))
    deliver_rain(1, [12], "5")
    deliver_rain(1, [18], "4.94")
    expect once().count("total falls") == 1
    expect values(1) == "9\n" and read_file("out/all/{today}/001/values.txt") == "9.313333\n"
  })
}

test "a total below 0 has fallen since the run's start, and can leave the run too thin"
    with scenarios {
  with_running_totals(() => {
    configure(from_the_start)
    deliver_rain(0, [18], "-0.05")
    for member in [1, 2] { deliver_rain(member, [18], "-0.06") }
    expect once().count("total falls") == 2 and values(1) is none
    expect json.parse(record(1) else "").at("too_thin").item(0).at("members").int() == 1

    deliver_rain(1, [18], "-0.01")
    _ = once()
    expect members(2) == [0, 1] and values(2) == "0\n"
  })
}

// The run has enough members at every instant, and member 1 either falls or has a sum of 3.
test "a total that's replaced at any point of a pass is judged by the files that it's made from"
    with scenarios {
  set_time_limit(120s)
  (was, becomes) = each(("8", "4"), ("4", "8"), ("8", "8.0"))
  with_running_totals(() => {
    deliver_rain(1, [18], was)
    text = rain_file(today, 1, 18, becomes)
    (log, _) = at_any_point(400, once, () => {
      main_host().run_function(() => io.save("in/{today}/m01/f018.txt", text))
    })

    if members(1) == [0, 1, 2] {
      expect values(1) == "7\n"
    } else {
      expect members(1) == [0, 2] and values(1) == "9\n" and log.contains(fall)
    }
  })
}
