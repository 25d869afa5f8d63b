// These tests run the real main on a simulated machine, whose clock starts at 09:00 on 2027-03-01.
// The sample product needs 2 members of 6 by 10:00, and 3 more for a reissue.
import io
import json
import random
import sim
import system
import tasks
import server/scenarios {
  CommandResult, becomes_true, main_host, move_clock, read_file, remove_file, run_command,
  start_command, wait, write_file,
}
import ./model { model_config }
import ./samples {
  config_text, file_path, file_text, period_config, today, totals_config, with_missing_value,
  yesterday,
}
import ./scenes/helpers {
  cut_power, deliver, deliver_rain, files_now, folders, latest, members, on_a_quiet_morning, once,
  published, record, small_config, sources, start_watcher, values, with_small_run,
}

pub fn with_tool(scene: fn()) {
  files: [(Str, [u8])] = [("products.json", config_text), ("in/README", "")]
  scenarios.run(main, autostart: false, files: files, scene)
}

test "a product is issued, with its sources, once it has enough members" with scenarios {
  on_a_quiet_morning(() => {
    deliver(today, [4], [0, 6, 12, 18, 24])
    deliver(today, [1, 2], [6, 18])
    expect once() == ""

    deliver(today, [1], [12])
    expect once()
      == "rain {today}: issue 1: 2 members of run {today}, since enough members have arrived\n"
    expect values(1) == "7.5 36\n"
    expect once() == ""
    expect sources(1) == files_now(today, [1, 4])
  })
}

test "a late day goes from unavailable to an older run, the new one and a fuller set"
    with scenarios {
  on_a_quiet_morning(() => {
    deliver(today, [0])
    deliver(yesterday, [1], [18, 24, 30])
    move_clock(1h)
    expect once() == "rain {today}: issue 1: UNAVAILABLE, since no run has enough members\n"
    expect values(1) is none and record(1)?.contains(`"status": "unavailable"`) == true

    deliver(yesterday, [2, 3], [18, 24, 30])
    expect once().contains("issue 2: 3 members of run {yesterday}")
    expect values(2) == "6 72\n"
    expect sources(2) == files_now(yesterday, [1, 2, 3], [18, 24, 30])

    deliver(today, [1])
    expect once().contains("issue 3: 2 members of run {today}")
    deliver(today, [2, 3])
    expect once() == ""
    deliver(today, [4])
    expect once().contains("issue 4: 5 members of run {today}")
    expect values(3) == "1.5 36\n" and values(4) == "6 36\n"
    expect sources(3) == files_now(today, [0, 1])
    expect sources(4) == files_now(today, [0, 1, 2, 3, 4])
  })
}

test "a corrected file leaves an issue as it was, and is listed by the next" with scenarios {
  with_tool(() => {
    deliver(today, [0, 1])
    _ = start_watcher()
    first = files_now(today, [0, 1])

    write_file(file_path(today, 1, 6), file_text(today, 1, 6).replace("1 6", "1 16.5"))
    wait(1m)
    expect record(2) is none

    deliver(today, [2, 3, 4])
    expect becomes_true(1s, () => values(2) == "6 38.1\n")
    expect sources(2) == files_now(today, [0, 1, 2, 3, 4])
    expect sources(1) == first and values(1) == "1.5 36\n"
  })
}

test "without an inbox, the deadline is still answered" with scenarios {
  with_tool(() => {
    move_clock(1h)
    result = run_command("once --config products.json --inbox gone --out out")
    expect result.exit_code == 1 and result.stderr.contains("can't read the inbox")
    expect result.stderr.contains("UNAVAILABLE")
    expect record(1)?.contains(`"status": "unavailable"`) == true
  })
}

test "a misspelled setting is refused" with scenarios {
  with_tool(() => {
    write_file("products.json", config_text.replace("max_run_age_hours", "max_age"))
    result = run_command("once {folders}")
    expect result.exit_code == 2
      and result.stderr.contains(":7: the name at column 42 isn't allowed")
  })
}

// Yesterday's hour 12 stands for today's hour 0, but holds the rain of the six hours before it.
test "a total never takes in rain from before its cycle just because its run is older"
    with scenarios {
  with_tool(() => {
    write_file("products.json", config_text.replace(`"first": 6`, `"first": 0`))
    deliver(yesterday, [0, 1], [12, 18, 24, 30])
    move_clock(1h)
    result = run_command("once {folders}")
    expect values(1) is none
    expect result.exit_code == 2 and result.stderr.contains("first hour is less than its step")
  })
}

test "files every 3 hours don't make a total of half the rain, in steps of 6" with scenarios {
  with_tool(() => {
    write_file("products.json", small_config.replace(`12, "last": 18`, `6, "last": 12`))
    for member in 0..3 { deliver_rain(member, [3, 6, 9, 12], "1") }
    log = once()
    expect values(1) is none
    expect log.count("between steps") == 6 and log.contains("UNAVAILABLE")
  })
}

test "a file between steps keeps its member out of a total, and is logged once while it lasts"
    with scenarios {
  with_small_run(() => {
    deliver_rain(2, [9], "6")
    deliver_rain(0, [3, 6, 21], "1")
    process = start_watcher()
    wait(2m)
    expect members(1) == [0, 1] and values(1) == "3\n"
    named = "{today}/m02/f009.txt is between steps"
    expect process.stderr().count("warning") == 1 and process.stderr().contains(named)
    expect run_command("status {folders}").stdout.contains(named)

    remove_file(file_path(today, 2, 9))
    expect becomes_true(1s, () => values(2) == "6\n")
    expect members(2) == [0, 1, 2]
  })
}

test "a file for hour 0 is never between steps" with scenarios {
  with_tool(() => {
    early = small_config.replace(`12, "last": 18`, `3, "last": 9`)
    write_file("products.json", early.replace(`"deadline"`, `"max_run_age_hours": 0, "deadline"`))
    for member in 0..3 { deliver_rain(member, [0, 3, 9], "1") }
    deliver_rain(2, [1], "1")
    log = once()
    expect members(1) == [0, 1] and values(1) == "2\n"
    expect log.count("warning") == 1 and log.contains("m02/f001.txt is between steps")
  })
}

test "files between steps don't matter to a minimum or a maximum" with scenarios {
  with_small_run(() => {
    for member in 0..3 { deliver_rain(member, [15], "100") }
    expect once().contains("{today}: issue 1: UNAVAILABLE")

    write_file("products.json", small_config.replace(`"sum"`, each(`"min"`, `"max"`)))
    expect not once().contains("warning")
    expect members(2) == [0, 1, 2] and values(2) == "3\n"
  })
}

// It rains 1, 2 and 6 mm an hour in the three members, and each file holds what fell since the
// last.
fn deliver_steady_rain(run: Str) {
  for member, rate in [1, 2, 6] {
    deliver_rain(member, [3, 6, 9, 12], "{3 * rate}", run)
    deliver_rain(member, [18, 24, 30, 36], "{6 * rate}", run)
  }
}

test "a period is the same time in any run that fits, and the others are passed over"
    with scenarios {
  with_tool(() => {
    write_file("products.json", period_config)
    for run in ["2027022815", yesterday, "2027022800"] { deliver_steady_rain(run) }
    _ = once()
    expect values(1) == "36\n" and sources(1) == files_now(yesterday, [0, 1, 2], [24, 30])

    deliver_steady_rain(today)
    _ = once()
    expect values(2) == "36\n" and sources(2) == files_now(today, [0, 1, 2], [9, 12, 18])

    deliver_steady_rain("2027030106")
    _ = once()
    expect values(3) == "36\n" and sources(3) == files_now("2027030106", [0, 1, 2], [3, 6, 9, 12])

    for number in 1..=3 {
      issue = json.parse(record(number) else "")
      expect issue.at("first_valid_at").text().starts_with("2027-03-01T06:00:00")
      expect issue.at("last_valid_at").text().starts_with("2027-03-01T18:00:00")
      expect issue.at("product").at("period").decode<Map<Text, Int>>()
        == Map.of_pairs([("from", 6), ("to", 18)])
      expect issue.at("too_thin").items().count() == 0
    }
  })
}

test "a file between steps keeps its member out of a period's sum, and not its maximum"
    with scenarios {
  (over_hours, used, value) = each(("sum", "[1, 2]", "48"), ("max", "[0, 1, 2]", "18"))
  with_tool(() => {
    write_file("products.json", period_config.replace("sum", over_hours))
    deliver_steady_rain(today)
    deliver_rain(0, [15], "3")
    expect once().contains("m00/f015.txt is between steps") == (over_hours == "sum")
    expect "{members(1)}" == used and values(1) == "{value}\n"
  })
}

test "a minimum or a maximum with hours ignores file_hours" with scenarios {
  config = period_config.replace("sum", each("min", "max"))
  with_small_run(() => {
    hours = `"hours": {"first": 12, "last": 18, "step": 6}`
    write_file("products.json", config.replace(`"period": {"from": 6, "to": 18}`, hours))
    _ = once()
    expect values(1) == "3\n" and sources(1) == files_now(today, [0, 1, 2], [12, 18])
  })
}

// One cycle a day, of a model that writes every 3 hours up to hour 144, and then every 6.
fn real_model_config(first: Int, last: Int, step: Int) -> Text {
  """
    \{
      "members": 2,
      "file_hours": [\{"first": 3, "last": 144, "step": 3\}, \{"first": 150, "last": 360, "step": 6\}],
      "grid": \{"columns": 1, "rows": 1\},
      "products": [\{
        "name": "rain", "field": "rain", "over_hours": "sum", "over_members": "mean",
        "cycles": [0], "hours": \{"first": {first}, "last": {last}, "step": {step}\},
        "deadline": "0s", "min_members": 2, "reissue_gain": 1, "max_run_age_hours": 12
      \}]
    \}
    """
}

// It rains 1 mm an hour. Without `hours`, the run is complete.
fn deliver_real_model(run: Str, hours: List<Int>? = none) {
  for hour in 3..=360 by 3 {
    if (hour > 144 and hour % 6 != 0) or hours?.has(hour) == false { continue }
    for member in 0..2 {
      deliver_rain(member, [hour], if hour > 144 { "6" } else { "3" }, run)
    }
  }
}

test "a sum of 3 hours isn't made from an older run's file of 6" with scenarios {
  with_tool(() => {
    write_file("products.json", real_model_config(144, 144, 3))
    deliver_real_model(yesterday)
    expect once().contains("{today}: issue 1: UNAVAILABLE")

    deliver_real_model(today)
    _ = once()
    expect values(2) == "3\n"
  })
}

test "a sum in steps of 6 isn't made from every other file of a later run" with scenarios {
  with_tool(() => {
    write_file("products.json", real_model_config(150, 162, 6))
    deliver_real_model(today)
    _ = once()
    expect values(1) == "18\n"

    move_clock(4h)
    deliver_real_model("2027030112", [138, 144, 150])
    expect once() == ""
    deliver_real_model("2027030112")
    expect once() == "" and record(2) is none
  })
}

test "a sum whose hours don't suit the cycle's own files is refused, but not a minimum or a maximum"
    with scenarios {
  (command, over_hours) = (each("once", "status"), each("min", "max"))
  config = real_model_config(6, 12, 6)
  with_tool(() => {
    write_file("products.json", config)
    result = run_command("{command} {folders}")
    expect result.exit_code == 2 and result.stdout == "" and result.stderr.contains("whose hours")

    write_file("products.json", config.replace("sum", over_hours))
    expect once().contains("UNAVAILABLE")
  })
}

// The totals at hours 6 and 18. Member 1's dips by just its tolerance.
fn with_running_totals(scene: fn()) {
  with_tool(() => {
    write_file("products.json", totals_config())
    for member, (begin, end) in [("4", "10"), ("5", "4.95"), ("1", "13")] {
      deliver_rain(member, [6], begin)
      deliver_rain(member, [18], end)
    }

    deliver_rain(0, [12], "damaged")
    deliver_rain(0, [15], "8")
    scene()
  })
}

test "a running total's sum is the difference of two files, whatever is between them"
    with scenarios {
  with_running_totals(() => {
    expect not once().contains("warning")
    expect values(1) == "6\n" and sources(1) == files_now(today, [0, 1, 2], [6, 18])
  })
}

test "from the run's start, it's the last file alone" with scenarios {
  with_running_totals(() => {
    write_file("products.json", totals_config().replace(`"from": 6`, `"from": 0`))
    deliver_rain(0, [0], "3")
    expect not once().contains("warning")
    expect values(1) == "9.316667\n" and sources(1) == files_now(today, [0, 1, 2], [18])
  })
}

test "in an older run, it needs a file for the cycle's own hour too" with scenarios {
  with_tool(() => {
    write_file("products.json", totals_config().replace(`"from": 6`, `"from": 0`))
    for member in 0..3 { deliver_rain(member, [30], "30", yesterday) }
    for member in 0..2 { deliver_rain(member, [12], "12", yesterday) }
    _ = once()
    expect values(1) == "18\n" and sources(1) == files_now(yesterday, [0, 1], [12, 30])
  })
}

const fall = "{today}/m01/f018.txt is too low: the rain total falls"

test "a total that falls keeps its member out, and is logged once, until either file is corrected"
    with scenarios {
  (hour, corrected) = each((6, "1.94"), (18, "8"))
  with_running_totals(() => {
    deliver_rain(1, [18], "4.94")
    process = start_watcher()
    wait(2m)
    expect members(1) == [0, 2] and values(1) == "9\n"
    expect process.stderr().count("warning") == 1 and process.stderr().contains(fall)
    expect run_command("status {folders}").stdout.contains(fall)

    deliver_rain(1, [hour], corrected)
    expect becomes_true(1s, () => values(2) == "7\n")
    expect sources(2) == files_now(today, [0, 1, 2], [6, 18])
    expect not run_command("status {folders}").stdout.contains("total falls")
  })
}

test "it's only kept out of the products that it falls in, and they share one warning"
    with scenarios {
  with_running_totals(() => {
    (top, some(rest)) = totals_config().cut_text(`"products": [`) else panic("it has products")
    product = rest.cut_last(']').0
    from_start =
      product.replace(`"name": "rain"`, `"name": "all"`).replace(`"from": 6`, `"from": 0`)
    from_noon =
      product.replace(`"name": "rain"`, `"name": "late"`).replace(`"from": 6`, `"from": 12`)
    write_file("products.json", "{top}\"products\": [{from_start}, {product}, {from_noon}]\}")
    deliver_rain(1, [12], "5")
    deliver_rain(1, [18], "4.94")
    expect once().count("total falls") == 1
    expect values(1) == "9\n" and read_file("out/all/{today}/001/values.txt") == "9.313333\n"
  })
}

test "a total below 0 has fallen since the run's start, and can leave the run too thin"
    with scenarios {
  with_running_totals(() => {
    write_file("products.json", totals_config().replace(`"from": 6`, `"from": 0`))
    deliver_rain(0, [18], "-0.05")
    for member in [1, 2] { deliver_rain(member, [18], "-0.06") }
    expect once().count("total falls") == 2 and values(1) is none
    expect json.parse(record(1) else "").at("too_thin").item(0).at("members").int() == 1

    deliver_rain(1, [18], "-0.01")
    _ = once()
    expect members(2) == [0, 1] and values(2) == "0\n"
  })
}

// The run has enough members at every instant, and member 1 either falls or has a sum of 3.
test "a total that's replaced at any point of a pass is judged by the files that it's made from"
    with scenarios {
  set_time_limit(120s)
  (operation, (was, becomes)) = (each(1..=400), each(("8", "4"), ("4", "8"), ("8", "8.0")))
  with_running_totals(() => {
    deliver_rain(1, [18], was)
    text = "run {today} member 1 hour 18\nfield rain\n{becomes}\nend\n"
    (log, correction) = sim.pause_at_file_operation(operation, 1m, once, _ => {
      main_host().run_function(() => io.save("in/{today}/m01/f018.txt", text))
    })

    if operation == 400 { expect correction is none }  // So no operation was left out.
    if members(1) == [0, 1, 2] {
      expect values(1) == "7\n"
    } else {
      expect members(1) == [0, 2] and values(1) == "9\n" and log.contains(fall)
    }
  })
}

test "days 5 to 7 of a real model are accepted, and mistakes in them are refused by name"
    with scenarios {
  config = """
    \{
      "members": 3,
      "file_hours": [\{"first": 3, "last": 144, "step": 3\}, \{"first": 150, "last": 360, "step": 6\}],
      "running_totals": \{"rain": 0.05\},
      "grid": \{"columns": 1, "rows": 1\},
      "products": [\{
        "name": "rain", "field": "rain", "over_hours": "sum", "over_members": "mean",
        "cycles": [0, 12], "period": \{"from": 96, "to": 168\}, "deadline": "0s",
        "min_members": 2, "reissue_gain": 1
      \}]
    \}
    """
  (command, from, to, key) = each(
    ("once", "168", "147", "period"),
    ("status", "150", "144", "file_hours"),
    ("once", "sum", "max", "running_totals"),
    ("once", `"rain": 0.05`, `"Rain": 0.05`, "running_totals"),
    ("watch", "96", "168", "period"),
    ("watch", "96", "-3", "period"),
    ("watch", `, "to": 168`, "", "period"),
    ("watch", `"to"`, `"until"`, "period"),
    ("watch", "360", "361", "file_hours"),
    ("watch", `"step": 6`, `"step": 0`, "file_hours"),
    ("watch", "0.05", "-0.05", "running_totals"),
    ("watch", "0.05", `"a little"`, "running_totals"),
  )
  with_tool(() => {
    write_file("products.json", config.replace(from, to))
    result = run_command("{command} {folders}")
    expect result.exit_code == 2 and result.stdout == "" and result.stderr.contains(key)

    write_file("products.json", config)
    expect once().contains("UNAVAILABLE")
  })
}

// Three members on three grid points, and a total of hours 6 and 12 that's already due.
const marks_config = """
  \{
    "members": 3, "missing_value": -9999,
    "file_hours": [\{"first": 6, "last": 12, "step": 6\}],
    "grid": \{"columns": 3, "rows": 1\},
    "products": [\{
      "name": "rain", "field": "rain", "over_hours": "sum", "over_members": "mean",
      "cycles": [0, 12], "hours": \{"first": 6, "last": 12, "step": 6\}, "deadline": "0s",
      "min_members": 2, "reissue_gain": 1
    \}]
  \}
  """

fn marked_totals_config(from: Int = 6) -> Text {
  marks_config
    .replace(`"grid"`, `"running_totals": {"rain": 0}, "grid"`)
    .replace(
      `"hours": {"first": 6, "last": 12, "step": 6}`,
      "\"period\": \{\"from\": {from}, \"to\": 12\}",
    )
}

// `rows` has each member's row at hours 6 and 12.
fn with_rows(config: Str, rows: [(Str, Str)], scene: fn()) {
  with_tool(() => {
    write_file("products.json", config)
    for member, (earlier, later) in rows {
      deliver_rain(member, [6], earlier)
      deliver_rain(member, [12], later)
    }

    scene()
  })
}

// Makes a pass, which has to issue these values from all three members, with no warning.
fn expect_full_issue(row: Str, hours: [Int] = [6, 12]) {
  expect not once().contains("warning")
  expect members(1) == [0, 1, 2] and sources(1) == files_now(today, [0, 1, 2], hours)
  expect values(1) == "{row}\n"
}

test "a member is left out at just the points that it marks" with scenarios {
  (from, to, row) = each(
    (`"mean"`, `"mean"`, "6 3 nan"),
    (`"mean"`, `{"chance_above": 3}`, "0.666667 0.5 nan"),
    (`"sum", "over_members": "mean"`, `"max", "over_members": {"percentile": 100}`, "6 2 nan"),
    (
      `"sum", "over_members": "mean"`,
      `"min", "over_members": {"chance_below": 2}`,
      "0.333333 0.5 nan",
    ),
    (`"missing_value": -9999,`, "", "6 -3329 -19998"),
  )
  rows = [("1 1 -9999", "1 1 -9999"), ("2 2 -9999", "2 2 -9999"), ("6 6 -9999", "6 -9999.0 -9999")]
  with_rows(marks_config.replace(from, to), rows, () => expect_full_issue(row))
}

test "a point that's left with fewer than min_members has no value" with scenarios {
  (minimum, row) = each((1, "4 5 7"), (2, "4 5 nan"), (3, "4 nan nan"))
  config = marks_config.replace(`"min_members": 2`, "\"min_members\": {minimum}")
  rows = [("1 -9999 -9999", "1 1 1"), ("2 2 2", "1 1 -9999"), ("6 6 6", "1 1 1")]
  with_rows(config, rows, () => expect_full_issue(row))
}

test "a mark is matched to six places, and a sum that comes to it is a real value" with scenarios {
  row = ("-9999.0000004 -9999.000001 -9000", "0 0 -999")
  with_rows(marks_config, [row, row, row], () => expect_full_issue("nan -9999.000001 -9999"))
}

test "a mark at either end of a running total is neither rain nor a fall" with scenarios {
  rows = [("1 1 -9999", "3 3 3"), ("2 2 2", "6 -9999 6"), ("0 0 0", "12 12 12")]
  with_rows(marked_totals_config(), rows, () => expect_full_issue("6 7 8"))
}

test "nor is a total that's marked at every point, at one end or the other" with scenarios {
  rows = [("-9999 1 1", "1 -9999 -9999"), ("2 2 2", "6 6 6"), ("0 0 0", "12 12 12")]
  with_rows(marked_totals_config(), rows, () => expect_full_issue("8 8 8"))
}

const only_marks = "{today}/m01/f012.txt has only marks"

test "a member with a file of only marks doesn't count until it's corrected, so a good issue stands"
    with scenarios {
  config = marks_config
    .replace(`"columns": 3`, `"columns": 2`)
    .replace(`"last": 12, "step": 6}]`, `"last": 24, "step": 6}]`)
  with_rows(config, [], () => {
    for member in 0..2 { deliver_rain(member, [18, 24], "1 2", yesterday) }
    process = start_watcher()
    expect values(1) == "2 4\n"

    deliver_rain(0, [6, 12], "2 3")
    deliver_rain(1, [6], "4 5")
    deliver_rain(1, [12], "-9999 -9999")
    wait(2m)
    expect values(2) is none
    expect process.stderr().count("warning") == 1 and process.stderr().contains(only_marks)
    expect run_command("status {folders}").stdout.contains(only_marks)

    deliver_rain(1, [12], "4 5")
    expect becomes_true(1s, () => values(2) == "6 8\n")
    expect not run_command("status {folders}").stdout.contains("only marks")
  })
}

test "each file of only marks is logged once, however many products and fields that affects"
    with scenarios {
  (top, some(rest)) = marks_config.cut_text(`"products": [`) else panic("it has products")
  product = rest.cut_last(']').0
  products = ["rain", "snow", "cold"][..].map(field => product.replace(`"rain"`, "\"{field}\""))
  with_rows("{top}\"products\": [{products.join(",")}]\}", [], () => {
    for member, row in ["1 1 1", "-9999 -9999.0 -9.999e3", "2 2 2"] {
      for hour in [6, 12] {
        fields = "field rain\n{row}\nfield snow\n{row}\nfield cold\n3 3 3\n"
        write_file(
          file_path(today, member, hour),
          "run {today} member {member} hour {hour}\n{fields}end\n",
        )
      }
    }

    process = start_watcher()
    deliver_rain(1, [6], "damaged")
    wait(1m)
    expect process.stderr().count("only marks") == 2 and process.stderr().count(only_marks) == 1
    expect members(1) == [0, 2] and values(1) == "3 3 3\n"
    expect process.stderr().contains("cold {today}: issue 1: 3 members")
  })
}

test "a mark doesn't hide a fall at another point" with scenarios {
  rows = [("1 1 1", "-9999 0 3"), ("2 2 2", "6 6 6"), ("0 0 0", "12 12 12")]
  with_rows(marked_totals_config(), rows, () => {
    expect once().count("total falls") == 1
    expect members(1) == [1, 2] and values(1) == "8 8 8\n"
  })
}

test "a total's 0 at the run's start is never a mark" with scenarios {
  rows = [("0 0 0", "3 0 0"), ("0 0 0", "6 6 0"), ("0 0 0", "12 12 12")]
  config = marked_totals_config(from: 0).replace("-9999", "0")
  with_rows(config, rows, () => expect_full_issue("7 9 nan", [12]))
}

test "nan still spoils an arriving file" with scenarios {
  rows = [("1 1 nan", "1 1 1"), ("2 2 2", "2 2 2"), ("6 6 6", "6 6 6")]
  with_rows(marks_config, rows, () => {
    expect once().contains("m00/f006.txt has a bad value")
    expect members(1) == [1, 2] and values(1) == "8 8 8\n"
  })
}

test "a missing_value that isn't a number within a billion is refused by name" with scenarios {
  command = each("once", "status", "watch")
  value = each(
    `"none"`,
    `"-9999"`,
    `"NaN"`,
    "-1000000001",
    "1000000000.5",
    "1e999",
    "null",
    "true",
    "[-9999]",
  )
  with_tool(() => {
    write_file("products.json", with_missing_value(totals_config(), value))
    result = run_command("{command} {folders}")
    expect result.exit_code == 2 and result.stdout == "" and result.stderr.contains("missing_value")

    write_file("products.json", with_missing_value(totals_config()))
    expect once().contains("UNAVAILABLE")
  })
}

test "a member that's numbered too high doesn't count, and the lowest is named" with scenarios {
  with_tool(() => {
    write_file("products.json", small_config.replace(`12, "last": 18`, `6, "last": 12`))
    for member in 1..=4 {
      deliver_rain(member, [6, 12], if member < 3 { "1" } else { "4" })
    }

    log = once()
    expect members(1) == [1, 2] and values(1) == "2\n"
    named = "{today}/m03 is an extra member"
    expect log.count("extra member") == 1 and log.contains(named)
    expect run_command("status {folders}").stdout.contains(named)
  })
}

// The folders that the text calls extra members.
fn extras_in(text: Str) -> List<Text> {
  text.lines().filter(line => line.contains("extra member")).map(line => {
    copy line.words().first_where(word => word.contains("/m")) else panic("it names a folder")
  })
}

// The cycle's own run is too thin and the one before it has enough, so the oldest isn't considered.
test "whatever folders the runs have, each one's lowest extra member is named once while it lasts" (
  seed: u16,
) with scenarios {
  // In order. Neither a file nor a folder with another spelling is a member's.
  extras = ["m03", "m09", "m11", "m100", "m1000", "m99999999999999999999"]
  others = ["m3", "m003", "m+3", "m-03", "M03", "03", "m", "m03.part"]
  var rng = random.new(seed), expected = List<Text>()
  with_tool(() => {
    write_file("products.json", small_config)
    for member in 0..2 { deliver_rain(member, [24, 30], "1", yesterday) }
    var later = List<Text>()
    for run in [today, yesterday, "2027022800"] {
      write_file("in/{run}/m04", "")
      for name in others { write_file("in/{run}/{name}/f012.txt", "") }
      present = extras[..].filter(_ => rng.below(3) == 0)
      for name in present { write_file("in/{run}/{name}/f012.txt", "") }
      if run == "2027022800" { continue }
      if present.get(0) is some(name) { expected.push("{run}/{name}") }
      if present.get(1) is some(name) { later.push("{run}/{name}") }
    }

    process = start_watcher()
    wait(1m)
    expect members(1) == [0, 1] and extras_in(process.stderr()) == expected
    expect extras_in(run_command("status {folders}").stdout) == expected

    for folder in expected {
      main_host().run_function(() => io.remove_tree(system.any_path("in/{folder}")))
    }

    wait(1m)
    expect extras_in(process.stderr())[expected.size..].sorted() == later.sorted()
    expect extras_in(run_command("status {folders}").stdout) == later
  })
}

test "more than 10000 members are refused by name" with scenarios {
  (command, count) = (each("once", "status"), each("144115188075855872", "10001"))
  with_tool(() => {
    write_file("products.json", small_config.replace(`"members": 3`, "\"members\": {count}"))
    result = run_command("{command} {folders}")
    expect result.exit_code == 2 and result.stdout == "" and result.stderr.contains("at members")

    write_file("products.json", small_config.replace(`"members": 3`, `"members": 10000`))
    expect once().contains("UNAVAILABLE")
  })
}

// Each number in the configuration takes its turn, with a run there to be read.
test "a huge number anywhere in the configuration is refused, or else the deadline is answered"
    with scenarios {
  set_time_limit(120s)
  config = each(marks_config, marked_totals_config())
    .replace(`"grid"`, `"max_file_bytes": 999, "grid"`)
    .replace(`"deadline": "0s"`, `"max_run_age_hours": 24, "deadline": "0s"`)
    .replace(`"mean"`, `{"percentile": 50}`)
  pieces = config.split(':').list()
  at = each(1..pieces.size)
  rest = pieces[at].trim_start().trim_prefix("-")
  if not rest.bytes[0].is_digit() { return }
  huge = each("144115188075855872", "9223372036854775807", "1e30")
  after = [huge + rest[rest.skip(0, ascii_digits)..]] + pieces[at + 1..].map(piece => copy piece)
  row = ("1 1 1", "2 2 2")
  with_rows("{pieces[..at].join(":")}:{after.join(":")}", [row, row, row], () => {
    result = run_command("once {folders}")
    expect result.exit_code == if record(1) is none { 2 } else { 0 }
    expect run_command("status {folders}").exit_code == result.exit_code
  })
}

const ascii_digits = ascii_set("0123456789")

fn set_max_file_bytes(value: Str) {
  write_file(
    "products.json",
    small_config.replace(`"grid"`, "\"max_file_bytes\": {value}, \"grid\""),
  )
}

test "a file of exactly max_file_bytes counts" with scenarios {
  with_small_run(() => {
    set_max_file_bytes("49")
    expect read_file(file_path(today, 2, 18))?.size == 49
    expect not once().contains("warning")
    expect members(1) == [0, 1, 2] and values(1) == "6\n"
  })
}

test "a larger one keeps its member out, and is logged once while it lasts" with scenarios {
  with_small_run(() => {
    set_max_file_bytes("49")
    deliver_rain(2, [18], "6.0")
    process = start_watcher()
    wait(1m)
    deliver_rain(2, [18], "6.00")
    wait(1m)
    expect members(1) == [0, 1] and values(1) == "3\n"
    named = "{today}/m02/f018.txt is too large"
    expect process.stderr().count("warning") == 1 and process.stderr().contains(named)
    expect run_command("status {folders}").stdout.contains(named)

    deliver_rain(2, [18], "6")
    expect becomes_true(1s, () => values(2) == "6\n")
  })
}

test "with a max_file_bytes of 1, each file is too large and the deadline is answered"
    with scenarios {
  with_small_run(() => {
    set_max_file_bytes("1")
    log = once()
    expect log.count("too large") == 6 and log.contains("UNAVAILABLE")
  })
}

test "a bad max_file_bytes is refused at the start" with scenarios {
  (command, value) = (each("once", "status", "watch"), each("0", `"1GB"`))
  with_tool(() => {
    set_max_file_bytes(value)
    result = run_command("{command} {folders}")
    expect result.exit_code == 2
      and result.stdout == ""
      and result.stderr.contains("max_file_bytes")
  })
}

test "whatever fails, an issue appears whole and only once" with scenarios {
  on_a_quiet_morning(() => {
    deliver(today, [0, 1])
    simulate(() => { _ = run_command("once {folders}") })
    expect (record(1) is none) == (values(1) is none)

    _ = once()
    expect values(1) == "1.5 36\n" and record(2) is none
  })
}

test "whatever fails in a reissue, the last issue is untouched and the link leads to a whole one"
    with scenarios {
  set_time_limit(120s)
  on_a_quiet_morning(() => {
    deliver(today, [0, 1])
    _ = once()
    first = record(1)
    deliver(today, [2, 3, 4, 5])
    log = simulate(() => run_command("once {folders}").stderr)
    expect record(1) == first and values(1) == "1.5 36\n"
    expect (record(2) is none) == (values(2) is none)
    expect latest() == "{today}/001" or (latest() == "{today}/002" and record(2) is not none)

    // If a failed read left a member out of the second issue, the full set is the third.
    is_thin = record(2) is not none and sources(2) != files_now(today, [0, 1, 2, 3, 4, 5])
    if is_thin { expect log.contains("can't be read") }
    last = if is_thin { 3 } else { 2 }
    _ = once()
    cut_power()
    expect published()[last - 1..] == ["{today} [0, 1, 2, 3, 4, 5] 36"]
    expect values(last) == "7.5 36\n" and latest() == "{today}/00{last}"
  })
}

test "whatever fails in the very first pass, what the next one reports is durable" with scenarios {
  set_time_limit(120s)
  with_tool(() => {
    simulate(() => { _ = run_command("once {folders}") })
    _ = once()
    cut_power()
    expect read_file("out/rain/{yesterday}/001/issue.json") is not none
    expect latest() == "{yesterday}/001" and once() == ""
  })
}

test "a damaged record stops only its own edition, until its folder is removed" with scenarios {
  with_tool(() => {
    deliver(today, [0, 1])
    _ = once()
    write_file("out/rain/{today}/001/issue.json", "")
    deliver(today, [2, 3, 4])
    deliver(yesterday, [0, 1])
    result = run_command("once {folders}")
    expect result.exit_code == 1 and result.stderr.contains(`001/issue.json" is damaged`)
    expect record(2) is none and result.stderr.contains("{yesterday}: issue 2")

    main_host().run_function(() => io.remove_tree("out/rain/{today}"))
    expect once().contains("{today}: issue 1: 5 members")
  })
}

test "a stray file with a number for a name doesn't lead the link astray" with scenarios {
  with_tool(() => {
    deliver(today, [0, 1])
    _ = once()
    write_file("out/rain/{today}/7", "")
    expect run_command("once {folders}").exit_code == 1
    expect latest() == "{today}/001"
  })
}

test "an issue stands when the clock is set back, or its product's settings change" with scenarios {
  on_a_quiet_morning(() => {
    deliver(yesterday, [0, 1], [18, 24, 30])
    move_clock(1h)
    expect once().contains("issue 1: 2 members of run {yesterday}")
    move_clock(-1h)
    expect once() == "" and latest() == "{today}/001"

    move_clock(1h)
    write_file("products.json", config_text.replace(`"min_members": 2`, `"min_members": 3`))
    expect once() == "" and latest() == "{today}/001"
  })
}

test "copies that run at the same time make one issue between them" with scenarios {
  on_a_quiet_morning(() => {
    deliver(today, [0, 1])
    simulate(only: [], () => {
      results = tasks.map_index(3, _ => run_command("once {folders}"))
      expect results.count(result => result.stderr.contains("issue 1")) == 1
      expect results.all(result => result.exit_code == 0 or result.stderr.contains("another copy"))
    })

    expect values(1) == "1.5 36\n" and record(2) is none
  })
}

test "the watcher notices new folders at once, and a restart repeats nothing" with scenarios {
  with_tool(() => {
    first = start_watcher()
    deliver(today, [3, 0], [18, 6, 12])
    expect becomes_true(1s, () => values(1) == "4.5 36\n")
    first.signal(:term)
    expect first.wait_for_exit(1s) == 143
    expect not first.stderr().contains("warning")

    second = start_watcher()
    expect second.stderr() == ""
    deliver(today, [1, 2, 4, 5])
    expect becomes_true(1s, () => values(2) == "7.5 36\n")
  })
}

// The lock's file never changes, so it's the first to go when old files are cleared away.
test "a second copy is still kept out when the lock's file has been removed" with scenarios {
  with_tool(() => {
    _ = start_watcher()
    remove_file("out/.lock")
    result = run_command("once {folders}")
    expect result.exit_code == 2 and result.stderr.contains("another copy")
  })
}

table Cleanup | removed: Str {
  lock_file   | "out/.lock"
  product     | "out/rain"
  outbox      | "out"
}

test "whatever is cleared away, one copy publishes, and a watcher is left to carry on"
    with scenarios {
  (cleanup, idle_time) = (each(Cleanup.all), each(0s, 1m))
  with_tool(() => {
    first = start_watcher()
    main_host().run_function(() => io.remove_tree(system.any_path(cleanup.removed)))
    wait(idle_time)
    second = start_watcher()
    wait(1m)

    deliver(today, [0, 1])
    wait(1m)
    expect published() == ["{today} [0, 1] 36"]
    expect not (first.stderr() + second.stderr()).contains("warning: rain")
    expect second.exit_code() == 2 or first.stderr().count("another copy") == 1

    second.signal(:kill)
    deliver(today, [2, 3, 4])
    expect becomes_true(31s, () => values(2) == "6 36\n")
    expect run_command("once {folders}").exit_code == 2
  })
}

test "the watcher wakes at the deadline, though nothing arrives" with scenarios {
  with_tool(() => {
    write_file("products.json", config_text.replace("10h", "9h0m45s"))
    deliver(yesterday, [0, 1], [18, 24, 30])
    _ = start_watcher()
    wait(1m)
    expect record(1)?.contains(`"issued_at": "2027-03-01T09:00:45.`) == true
    expect values(1) == "1.5 72\n"
  })
}

test "it also wakes for a cycle that opens later, and for each product's deadline" with scenarios {
  with_tool(() => {
    write_file(
      "products.json",
      model_config.replace("10h", "17s").replace("[18, 6]", "[12]").replace("14h", "5s"),
    )
    move_clock(2h + 59m + 20s)
    _ = start_watcher()
    wait(2m)
    expect issued_at("frost/2027030112/001").starts_with("2027-03-01T12:00:05.")
    expect issued_at("rain/2027030112/001").starts_with("2027-03-01T12:00:17.")
  })
}

fn issued_at(folder: Str) -> Text {
  json.parse(read_file("out/{folder}/issue.json") else "").at("issued_at").text()
}

test "the watcher notices when the clock jumps past a deadline" with scenarios {
  with_tool(() => {
    _ = start_watcher()
    expect record(1) is none
    move_clock(2h)
    expect becomes_true(2s, () => record(1) is not none)
  })
}

test "the watcher carries on when the system runs out of watches" with scenarios {
  limit = each(0, 1)
  with_tool(() => {
    main_host().edit_disk(disk => { disk.max_watches = limit })
    process = start_watcher()
    deliver(today, [0])
    wait(1m)
    deliver(today, [1])
    expect becomes_true(31s, () => values(1) is not none)
    expect process.stderr().count("can't watch") == 1
  })
}

test "a full disk and a damaged file are each reported once, and the issue follows" with scenarios {
  with_tool(() => {
    process = start_watcher()
    deliver(today, [0, 1, 2])
    write_file(file_path(today, 2, 6), file_text(today, 2, 6).replace("2 6", "2 nan"))
    main_host().edit_disk(disk => { disk.free_bytes = 0 })
    wait(2m)
    expect record(1) is none
    expect process.stderr().count("warning") == 2 and process.stderr().contains("bad value")

    main_host().edit_disk(disk => { disk.free_bytes = 1_000_000 })
    expect becomes_true(31s, () => values(1) == "1.5 36\n")
  })
}

test "status says why members don't count, beside a running watcher" with scenarios {
  with_tool(() => {
    write_file("products.json", config_text.replace(`"members": 6`, `"members": 3`))
    deliver(today, [0, 1])
    deliver(today, [2], [6, 12])
    write_file(file_path(today, 1, 12), "run {today} mem")
    _ = start_watcher()
    expected = """
      rain 2027030100: needs 2 members by 2027-03-01T10:00:00Z
        not issued yet
        run 2027030100 has 1 of 3
          2027030100/m01/f012.txt has no end line
          2027030100/m02/f018.txt is missing
      rain 2027022812: needs 2 members by 2027-02-28T22:00:00Z
        issue 1: UNAVAILABLE, since no run has enough members
      """
    expect run_command("status {folders}") == CommandResult { stdout: "{expected}\n" }
  })
}

test "status goes on past a damaged record" with scenarios {
  with_tool(() => {
    deliver(today, [0, 1])
    _ = once()
    write_file("out/rain/{today}/001/issue.json", "")
    result = run_command("status {folders}")
    expect result.stdout.contains("run {today} has 2 of 6")
    expect result.stdout.contains("issue 1: UNAVAILABLE")
    expect result.exit_code == 1 and result.stdout.contains(`001/issue.json" is damaged`)
  })
}

test "a file that's sent again at any point of a pass is used whole or not at all" with scenarios {
  set_time_limit(120s)
  operation = each(1..=600)
  on_a_quiet_morning(() => {
    deliver(today, [0, 1, 2])
    (result, resend) = sim.pause_at_file_operation(
      operation,
      1m,
      () => run_command("once {folders}"),
      _ => write_file(file_path(today, 2, 12), "run {today} member 2 hour 12\nfield rain\n9 9\n"),
    )

    if operation == 600 { expect resend is none }  // So no operation was left out.
    expect result.exit_code == 0
    expect (published(), values(1) else "") == (["{today} [0, 1] 36"], "1.5 36\n")
      or (published(), values(1) else "") == (["{today} [0, 1, 2] 36"], "3 36\n")
  })
}

// Half of the correction is written, so the file is well formed, but has values from both versions.
test "nor is one used while it's being corrected in place, whenever that begins" with scenarios {
  set_time_limit(120s)
  operation = each(1..=600)
  on_a_quiet_morning(() => {
    deliver(today, [0, 1, 2])
    (result, writer) = sim.pause_at_file_operation(
      operation,
      1m,
      () => run_command("once {folders}"),
      _ => main_host().run_function(() => {
        file = io.open_to_write("in/{today}/m02/f012.txt")
        file.write_at(0, "run {today} member 2 hour 12\nfield rain\n8")
        file
      }),
    )

    if operation == 600 { expect writer is none }  // So no operation was left out.
    expect result.exit_code == 0
    expect (published(), values(1) else "") == (["{today} [0, 1] 36"], "1.5 36\n")
      or (published(), values(1) else "") == (["{today} [0, 1, 2] 36"], "3 36\n")
  })
}

// The rename is atomic, so the run has enough members at every instant.
test "a correction that's renamed in at any point of a pass doesn't make a product unavailable"
    with scenarios {
  set_time_limit(120s)
  operation = each(1..=400)
  on_a_quiet_morning(() => {
    deliver(today, [0, 1])
    move_clock(1h)
    corrected = file_text(today, 1, 12).replace("1 12", "4 12")
    (_, correction) = sim.pause_at_file_operation(operation, 1m, once, _ => {
      main_host().run_function(() => io.save("in/{today}/m01/f012.txt", corrected))
    })

    if operation == 400 { expect correction is none }  // So no operation was left out.
    expect published() == ["{today} [0, 1] 36"]
    is_corrected = correction is not none and sources(1) == files_now(today, [0, 1])
    expect values(1) == if is_corrected { "3 36\n" } else { "1.5 36\n" }
  })
}

test "however a corrected run is renamed in, each member is used, as its sources say" (seed: u16)
    with scenarios {
  set_time_limit(120s)
  var rng = random.new(seed), files = List<(Int, Int)>()
  for member in 0..3 {
    for hour in [6, 12, 18] { files.push((member, hour)) }
  }

  rng.shuffle(edit files)
  pauses = files.map(_ => 1ms * rng.below(60))
  on_a_quiet_morning(() => {
    deliver(today, [0, 1, 2])
    originals = files_now(today, [0, 1, 2])
    move_clock(1h)
    _ = tasks.all(once, () => main_host().run_function(() => {
      for at, (member, hour) in files {
        wait(pauses[at])
        text = file_text(today, member, hour).replace("\n{member} ", "\n{member + 30} ")
        io.save("in/{today}/m0{member}/f{hour.zero_pad(3)}.txt", text)
      }
    }))

    // Each correction that's used adds 10 to the mean.
    corrections = files_now(today, [0, 1, 2])
    expect published() == ["{today} [0, 1, 2] 36"]
    expect sources(1).all(source => originals.has(source) or corrections.has(source))
    expect values(1) == "{3 + 10 * sources(1).count(source => corrections.has(source))} 36\n"
  })
}

test "files that come just before the deadline are used, at whatever point of a pass"
    with scenarios {
  set_time_limit(120s)
  operation = each(1..=200)
  on_a_quiet_morning(() => {
    deliver(today, [0])
    (_, arrival) = sim.pause_at_file_operation(operation, 1m, once, _ => {
      deliver(today, [1])
      move_clock(1h)
    })

    if operation == 200 { expect arrival is none }  // So no operation was left out.
    _ = once()
    if arrival is not none { expect published() == ["{today} [0, 1] 36"] }
  })
}

test "a file between steps is seen if it came before the needed ones, at whatever point of a pass"
    with scenarios {
  set_time_limit(120s)
  operation = each(1..=200)
  on_a_quiet_morning(() => {
    deliver(today, [0])
    (_, arrival) =
      sim.pause_at_file_operation(operation, 1m, once, _ => { deliver(today, [1], [6, 9, 12, 18]) })

    if operation == 200 { expect arrival is none }  // So no operation was left out.
    expect record(1) is none
  })
}

test "a deadline that goes by at any point of a pass is answered at once" with scenarios {
  set_time_limit(120s)
  operation = each(1..=200)
  on_a_quiet_morning(() => {
    write_file("products.json", config_text.replace("10h", "9h0m10s"))
    (_, jump) = sim.pause_at_file_operation(operation, 1m, start_watcher, _ => move_clock(10s))
    if operation == 200 { expect jump is none }  // So no operation was left out.
    if jump is not none {
      expect becomes_true(2s, () => published() == ["unavailable"])
    }
  })
}

// A signal makes file calls fail, which mustn't be taken for files that are missing.
test "a signal at any point of a pass never makes a thinner issue" with scenarios {
  set_time_limit(120s)
  operation = each(1..=600)
  on_a_quiet_morning(() => {
    deliver(today, [0, 1, 2])
    move_clock(1h)
    process = start_command("once {folders}")
    (_, signal) = sim.pause_at_file_operation(
      operation,
      1m,
      () => process.wait_for_exit(1m),
      _ => process.signal(:term),
    )

    if operation == 600 { expect signal is none }  // So no operation was left out.
    expect not process.stderr().contains("warning")
    _ = once()
    expect published() == ["{today} [0, 1, 2] 36"] and latest() == "{today}/001"
  })
}
