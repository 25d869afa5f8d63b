// Configurations and inboxes that the program won't start with.
import server/scenarios { CommandResult, move_clock, run_command, write_file }
import ../main { with_config }
import ../samples {
  Settings, config_json, marked_totals_settings, marks_settings, morning_settings, period,
  real_file_hours, span, totals_settings, yesterday,
}
import ./helpers {
  configure, deliver, expect_refusal, folders, once, record, values, with_rows, with_tool,
}

test "watch and status refuse a mistyped inbox by name" with scenarios {
  command = each("watch", "status")
  with_tool(Settings {}, () => {
    expect run_command("{command} --config products.json --inbox mistyped --out out")
      == CommandResult { exit_code: 2, stderr: "enough: \"mistyped\": no such file or folder\n" }
  })
}

test "two products with one name are refused" with scenarios {
  with_config(config_json([Settings {}, Settings { over_hours: "max" }]), () => {
    expect_refusal("once", "must have different names, at products")
  })
}

test "a refusal says which rule the configuration breaks, or where" with scenarios {
  good = Settings { hours: span(6, 12, 6), max_run_age_hours: 24 }
  early = span(6, 72, 6)
  (command, bad, words) = each(
    (
      "once",
      Settings { ..good, file_hours: "[{early}]", period: period(0, 12) },
      "must have either hours or a period, and not both, at products[0]",
    ),
    (
      "once",
      Settings { ..good, file_hours: "[{early}, {span(84, 120, 0)}]" },
      "step must be 1 to 8784, at file_hours[1].step",
    ),
    ("once", Settings { ..good, hours: span(0, 12, 6) }, "older runs would add earlier hours"),
    ("status", Settings { ..good, min_members: 4 }, "min_members is more than the members"),
  )
  with_tool(bad, () => expect_refusal(command, words))
}

test "a misspelled setting is refused" with scenarios {
  with_config(morning_settings.text().replace("max_run_age_hours", "max_age"), () => {
    result = run_command("once {folders}")
    expect result.exit_code == 2
      and result.stderr.contains(":7: the name at column 42 isn't allowed")
  })
}

// Yesterday's hour 12 stands for today's hour 0, but holds the rain of the six hours before it.
test "a total never takes in rain from before its cycle just because its run is older"
    with scenarios {
  with_tool(Settings { ..morning_settings, hours: span(0, 18, 6) }, () => {
    deliver(yesterday, [0, 1], [12, 18, 24, 30])
    move_clock(1h)
    result = run_command("once {folders}")
    expect values(1) is none
    expect result.exit_code == 2 and result.stderr.contains("first hour is less than its step")
  })
}

test "days 5 to 7 of a real model are accepted, and mistakes in them are refused by name"
    with scenarios {
  good = Settings { ..totals_settings, file_hours: real_file_hours, period: period(96, 168) }
  early = span(3, 144, 3)
  (command, bad, key) = each(
    ("once", Settings { ..good, period: period(96, 147) }, "period"),
    ("status", Settings { ..good, file_hours: "[{early}, {span(144, 360, 6)}]" }, "file_hours"),
    ("once", Settings { ..good, over_hours: "max" }, "running_totals"),
    ("once", Settings { ..good, running_totals: `{"Rain": 0.05}` }, "running_totals"),
    ("watch", Settings { ..good, period: period(168, 168) }, "period"),
    ("watch", Settings { ..good, period: period(-3, 168) }, "period"),
    ("watch", Settings { ..good, period: `{"from": 96}` }, "period"),
    ("watch", Settings { ..good, period: `{"from": 96, "until": 168}` }, "period"),
    ("watch", Settings { ..good, file_hours: "[{early}, {span(150, 361, 6)}]" }, "file_hours"),
    ("watch", Settings { ..good, file_hours: "[{early}, {span(150, 360, 0)}]" }, "file_hours"),
    ("watch", Settings { ..good, running_totals: `{"rain": -0.05}` }, "running_totals"),
    ("watch", Settings { ..good, running_totals: `{"rain": "a little"}` }, "running_totals"),
  )
  with_tool(bad, () => {
    expect_refusal(command, key)

    configure(good)
    expect once().contains("UNAVAILABLE")
  })
}

test "a missing_value that isn't a number within a billion is refused by name" with scenarios {
  command = each("once", "status", "watch")
  value = each(
    `"none"`,
    `"-9999"`,
    `"NaN"`,
    "-1000000001",
    "1000000000.5",
    "1e999",
    "null",
    "true",
    "[-9999]",
  )
  with_tool(Settings { ..totals_settings, missing_value: value }, () => {
    expect_refusal(command, "missing_value")

    configure(Settings { ..totals_settings, missing_value: "-9999" })
    expect once().contains("UNAVAILABLE")
  })
}

test "more than 10000 members are refused by name" with scenarios {
  (command, count) = (each("once", "status"), each(144_115_188_075_855_872, 10_001))
  with_tool(Settings { members: count }, () => {
    expect_refusal(command, "at members")

    configure(Settings { members: 10_000 })
    expect once().contains("UNAVAILABLE")
  })
}

// Each number in the configuration takes its turn, with a run there to be read.
test "a huge number anywhere in the configuration is refused, or else the deadline is answered"
    with scenarios {
  set_time_limit(120s)
  settings = Settings {
    ..each(marks_settings, marked_totals_settings),
    max_file_bytes: "999",
    max_run_age_hours: 24,
    over_members: `{"percentile": 50}`,
  }

  config = settings.text()
  pieces = config.split(':').list()
  at = each(1..pieces.size)
  rest = pieces[at].trim_start().trim_prefix("-")
  if not rest.bytes[0].is_digit() { return }
  huge = each("144115188075855872", "9223372036854775807", "1e30")
  after = [huge + rest[rest.skip(0, ascii_digits)..]] + pieces[at + 1..].map(piece => copy piece)
  row = ("1 1 1", "2 2 2")
  with_rows(settings, [row, row, row], () => {
    write_file("products.json", "{pieces[..at].join(":")}:{after.join(":")}")
    result = run_command("once {folders}")
    expect result.exit_code == if record(1) is none { 2 } else { 0 }
    expect run_command("status {folders}").exit_code == result.exit_code
  })
}

const ascii_digits = ascii_set("0123456789")
