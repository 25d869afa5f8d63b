// Points that a file marks as missing, and files that have only marks.
import server/scenarios { becomes_true, run_command, wait, write_file }
import ../main { with_config }
import ../samples {
  Settings, config_json, file_path, marked_totals_settings, marks_settings, period, span, today,
  yesterday,
}
import ./helpers {
  deliver_rain, files_now, folders, members, once, sources, start_watcher, values, with_rows,
  with_tool,
}

// Makes a pass, which has to issue these values from all three members, with no warning.
fn expect_full_issue(row: Str, hours: [Int] = [6, 12]) {
  expect not once().contains("warning")
  expect members(1) == [0, 1, 2] and sources(1) == files_now(today, [0, 1, 2], hours)
  expect values(1) == "{row}\n"
}

test "a member is left out at just the points that it marks" with scenarios {
  (over_hours, over_members, missing_value, row) = each(
    ("sum", `"mean"`, some("-9999"), "6 3 nan"),
    ("sum", `{"chance_above": 3}`, some("-9999"), "0.666667 0.5 nan"),
    ("max", `{"percentile": 100}`, some("-9999"), "6 2 nan"),
    ("min", `{"chance_below": 2}`, some("-9999"), "0.333333 0.5 nan"),
    ("sum", `"mean"`, none, "6 -3329 -19998"),
  )
  settings = Settings { ..marks_settings, over_hours, over_members, missing_value }
  rows = [("1 1 -9999", "1 1 -9999"), ("2 2 -9999", "2 2 -9999"), ("6 6 -9999", "6 -9999.0 -9999")]
  with_rows(settings, rows, () => expect_full_issue(row))
}

test "a point that's left with fewer than min_members has no value" with scenarios {
  (min_members, row) = each((1, "4 5 7"), (2, "4 5 nan"), (3, "4 nan nan"))
  settings = Settings { ..marks_settings, min_members }
  rows = [("1 -9999 -9999", "1 1 1"), ("2 2 2", "1 1 -9999"), ("6 6 6", "1 1 1")]
  with_rows(settings, rows, () => expect_full_issue(row))
}

test "a mark is matched to six places, and a sum that comes to it is a real value" with scenarios {
  row = ("-9999.0000004 -9999.000001 -9000", "0 0 -999")
  with_rows(marks_settings, [row, row, row], () => expect_full_issue("nan -9999.000001 -9999"))
}

test "a mark at either end of a running total is neither rain nor a fall" with scenarios {
  rows = [("1 1 -9999", "3 3 3"), ("2 2 2", "6 -9999 6"), ("0 0 0", "12 12 12")]
  with_rows(marked_totals_settings, rows, () => expect_full_issue("6 7 8"))
}

test "a running total that's marked at every point, at one end or the other, isn't a fall"
    with scenarios {
  rows = [("-9999 1 1", "1 -9999 -9999"), ("2 2 2", "6 6 6"), ("0 0 0", "12 12 12")]
  with_rows(marked_totals_settings, rows, () => expect_full_issue("8 8 8"))
}

const only_marks = "{today}/m01/f012.txt has only marks"

test "a member with a file of only marks doesn't count until it's corrected, so a good issue stands"
    with scenarios {
  with_tool(Settings { ..marks_settings, columns: 2, file_hours: "[{span(6, 24, 6)}]" }, () => {
    for member in 0..2 { deliver_rain(member, [18, 24], "1 2", yesterday) }
    process = start_watcher()
    expect values(1) == "2 4\n"

    deliver_rain(0, [6, 12], "2 3")
    deliver_rain(1, [6], "4 5")
    deliver_rain(1, [12], "-9999 -9999")
    wait(2m)
    expect values(2) is none
    expect process.stderr().count("warning") == 1 and process.stderr().contains(only_marks)
    expect run_command("status {folders}").stdout.contains(only_marks)

    deliver_rain(1, [12], "4 5")
    expect becomes_true(1s, () => values(2) == "6 8\n")
    expect not run_command("status {folders}").stdout.contains("only marks")
  })
}

test "each file of only marks is logged once, however many products and fields that affects"
    with scenarios {
  products =
    ["rain", "snow", "cold"][..].map(field => Settings { ..marks_settings, name: field, field })
  with_config(config_json(products), () => {
    for member, row in ["1 1 1", "-9999 -9999.0 -9.999e3", "2 2 2"] {
      for hour in [6, 12] {
        fields = "field rain\n{row}\nfield snow\n{row}\nfield cold\n3 3 3\n"
        write_file(
          file_path(today, member, hour),
          "run {today} member {member} hour {hour}\n{fields}end\n",
        )
      }
    }

    process = start_watcher()
    deliver_rain(1, [6], "damaged")
    wait(1m)
    expect process.stderr().count("only marks") == 2 and process.stderr().count(only_marks) == 1
    expect members(1) == [0, 2] and values(1) == "3 3 3\n"
    expect process.stderr().contains("cold {today}: issue 1: 3 members")
  })
}

test "a mark doesn't hide a fall at another point" with scenarios {
  rows = [("1 1 1", "-9999 0 3"), ("2 2 2", "6 6 6"), ("0 0 0", "12 12 12")]
  with_rows(marked_totals_settings, rows, () => {
    expect once().count("total falls") == 1
    expect members(1) == [1, 2] and values(1) == "8 8 8\n"
  })
}

test "a total's 0 at the run's start is never a mark" with scenarios {
  rows = [("0 0 0", "3 0 0"), ("0 0 0", "6 6 0"), ("0 0 0", "12 12 12")]
  settings = Settings { ..marked_totals_settings, missing_value: "0", period: period(0, 12) }
  with_rows(settings, rows, () => expect_full_issue("7 9 nan", [12]))
}

test "nan spoils a file even when there's a missing_value" with scenarios {
  rows = [("1 1 nan", "1 1 1"), ("2 2 2", "2 2 2"), ("6 6 6", "6 6 6")]
  with_rows(marks_settings, rows, () => {
    expect once().contains("m00/f006.txt has a bad value")
    expect members(1) == [1, 2] and values(1) == "8 8 8\n"
  })
}
