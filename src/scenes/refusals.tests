// Configurations that the program won't start with.
import server/scenarios { move_clock, run_command, write_file }
import ../main { with_tool }
import ../samples { config_text, totals_config, with_missing_value, yesterday }
import ./helpers {
  deliver, folders, marked_totals_config, marks_config, once, record, small_config, values,
  with_rows,
}

test "a misspelled setting is refused" with scenarios {
  with_tool(() => {
    write_file("products.json", config_text.replace("max_run_age_hours", "max_age"))
    result = run_command("once {folders}")
    expect result.exit_code == 2
      and result.stderr.contains(":7: the name at column 42 isn't allowed")
  })
}

// Yesterday's hour 12 stands for today's hour 0, but holds the rain of the six hours before it.
test "a total never takes in rain from before its cycle just because its run is older"
    with scenarios {
  with_tool(() => {
    write_file("products.json", config_text.replace(`"first": 6`, `"first": 0`))
    deliver(yesterday, [0, 1], [12, 18, 24, 30])
    move_clock(1h)
    result = run_command("once {folders}")
    expect values(1) is none
    expect result.exit_code == 2 and result.stderr.contains("first hour is less than its step")
  })
}

test "days 5 to 7 of a real model are accepted, and mistakes in them are refused by name"
    with scenarios {
  config = """
    \{
      "members": 3,
      "file_hours": [\{"first": 3, "last": 144, "step": 3\}, \{"first": 150, "last": 360, "step": 6\}],
      "running_totals": \{"rain": 0.05\},
      "grid": \{"columns": 1, "rows": 1\},
      "products": [\{
        "name": "rain", "field": "rain", "over_hours": "sum", "over_members": "mean",
        "cycles": [0, 12], "period": \{"from": 96, "to": 168\}, "deadline": "0s",
        "min_members": 2, "reissue_gain": 1
      \}]
    \}
    """
  (command, from, to, key) = each(
    ("once", "168", "147", "period"),
    ("status", "150", "144", "file_hours"),
    ("once", "sum", "max", "running_totals"),
    ("once", `"rain": 0.05`, `"Rain": 0.05`, "running_totals"),
    ("watch", "96", "168", "period"),
    ("watch", "96", "-3", "period"),
    ("watch", `, "to": 168`, "", "period"),
    ("watch", `"to"`, `"until"`, "period"),
    ("watch", "360", "361", "file_hours"),
    ("watch", `"step": 6`, `"step": 0`, "file_hours"),
    ("watch", "0.05", "-0.05", "running_totals"),
    ("watch", "0.05", `"a little"`, "running_totals"),
  )
  with_tool(() => {
    write_file("products.json", config.replace(from, to))
    result = run_command("{command} {folders}")
    expect result.exit_code == 2 and result.stdout == "" and result.stderr.contains(key)

    write_file("products.json", config)
    expect once().contains("UNAVAILABLE")
  })
}

test "a missing_value that isn't a number within a billion is refused by name" with scenarios {
  command = each("once", "status", "watch")
  value = each(
    `"none"`,
    `"-9999"`,
    `"NaN"`,
    "-1000000001",
    "1000000000.5",
    "1e999",
    "null",
    "true",
    "[-9999]",
  )
  with_tool(() => {
    write_file("products.json", with_missing_value(totals_config(), value))
    result = run_command("{command} {folders}")
    expect result.exit_code == 2 and result.stdout == "" and result.stderr.contains("missing_value")

    write_file("products.json", with_missing_value(totals_config()))
    expect once().contains("UNAVAILABLE")
  })
}

test "more than 10000 members are refused by name" with scenarios {
  (command, count) = (each("once", "status"), each("144115188075855872", "10001"))
  with_tool(() => {
    write_file("products.json", small_config.replace(`"members": 3`, "\"members\": {count}"))
    result = run_command("{command} {folders}")
    expect result.exit_code == 2 and result.stdout == "" and result.stderr.contains("at members")

    write_file("products.json", small_config.replace(`"members": 3`, `"members": 10000`))
    expect once().contains("UNAVAILABLE")
  })
}

// Each number in the configuration takes its turn, with a run there to be read.
test "a huge number anywhere in the configuration is refused, or else the deadline is answered"
    with scenarios {
  set_time_limit(120s)
  config = each(marks_config, marked_totals_config())
    .replace(`"grid"`, `"max_file_bytes": 999, "grid"`)
    .replace(`"deadline": "0s"`, `"max_run_age_hours": 24, "deadline": "0s"`)
    .replace(`"mean"`, `{"percentile": 50}`)
  pieces = config.split(':').list()
  at = each(1..pieces.size)
  rest = pieces[at].trim_start().trim_prefix("-")
  if not rest.bytes[0].is_digit() { return }
  huge = each("144115188075855872", "9223372036854775807", "1e30")
  after = [huge + rest[rest.skip(0, ascii_digits)..]] + pieces[at + 1..].map(piece => copy piece)
  row = ("1 1 1", "2 2 2")
  with_rows("{pieces[..at].join(":")}:{after.join(":")}", [row, row, row], () => {
    result = run_command("once {folders}")
    expect result.exit_code == if record(1) is none { 2 } else { 0 }
    expect run_command("status {folders}").exit_code == result.exit_code
  })
}

const ascii_digits = ascii_set("0123456789")
