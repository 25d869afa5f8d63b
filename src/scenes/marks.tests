// Points that a file marks as missing, and files that have only marks.
import server/scenarios { becomes_true, run_command, wait, write_file }
import ../samples { file_path, today, yesterday }
import ./helpers {
  deliver_rain, files_now, folders, marked_totals_config, marks_config, members, once, sources,
  start_watcher, values, with_rows,
}

// Makes a pass, which has to issue these values from all three members, with no warning.
fn expect_full_issue(row: Str, hours: [Int] = [6, 12]) {
  expect not once().contains("warning")
  expect members(1) == [0, 1, 2] and sources(1) == files_now(today, [0, 1, 2], hours)
  expect values(1) == "{row}\n"
}

test "a member is left out at just the points that it marks" with scenarios {
  (from, to, row) = each(
    (`"mean"`, `"mean"`, "6 3 nan"),
    (`"mean"`, `{"chance_above": 3}`, "0.666667 0.5 nan"),
    (`"sum", "over_members": "mean"`, `"max", "over_members": {"percentile": 100}`, "6 2 nan"),
    (
      `"sum", "over_members": "mean"`,
      `"min", "over_members": {"chance_below": 2}`,
      "0.333333 0.5 nan",
    ),
    (`"missing_value": -9999,`, "", "6 -3329 -19998"),
  )
  rows = [("1 1 -9999", "1 1 -9999"), ("2 2 -9999", "2 2 -9999"), ("6 6 -9999", "6 -9999.0 -9999")]
  with_rows(marks_config.replace(from, to), rows, () => expect_full_issue(row))
}

test "a point that's left with fewer than min_members has no value" with scenarios {
  (minimum, row) = each((1, "4 5 7"), (2, "4 5 nan"), (3, "4 nan nan"))
  config = marks_config.replace(`"min_members": 2`, "\"min_members\": {minimum}")
  rows = [("1 -9999 -9999", "1 1 1"), ("2 2 2", "1 1 -9999"), ("6 6 6", "1 1 1")]
  with_rows(config, rows, () => expect_full_issue(row))
}

test "a mark is matched to six places, and a sum that comes to it is a real value" with scenarios {
  row = ("-9999.0000004 -9999.000001 -9000", "0 0 -999")
  with_rows(marks_config, [row, row, row], () => expect_full_issue("nan -9999.000001 -9999"))
}

test "a mark at either end of a running total is neither rain nor a fall" with scenarios {
  rows = [("1 1 -9999", "3 3 3"), ("2 2 2", "6 -9999 6"), ("0 0 0", "12 12 12")]
  with_rows(marked_totals_config(), rows, () => expect_full_issue("6 7 8"))
}

test "a running total that's marked at every point, at one end or the other, isn't a fall"
    with scenarios {
  rows = [("-9999 1 1", "1 -9999 -9999"), ("2 2 2", "6 6 6"), ("0 0 0", "12 12 12")]
  with_rows(marked_totals_config(), rows, () => expect_full_issue("8 8 8"))
}

const only_marks = "{today}/m01/f012.txt has only marks"

test "a member with a file of only marks doesn't count until it's corrected, so a good issue stands"
    with scenarios {
  config = marks_config
    .replace(`"columns": 3`, `"columns": 2`)
    .replace(`"last": 12, "step": 6}]`, `"last": 24, "step": 6}]`)
  with_rows(config, [], () => {
    for member in 0..2 { deliver_rain(member, [18, 24], "1 2", yesterday) }
    process = start_watcher()
    expect values(1) == "2 4\n"

    deliver_rain(0, [6, 12], "2 3")
    deliver_rain(1, [6], "4 5")
    deliver_rain(1, [12], "-9999 -9999")
    wait(2m)
    expect values(2) is none
    expect process.stderr().count("warning") == 1 and process.stderr().contains(only_marks)
    expect run_command("status {folders}").stdout.contains(only_marks)

    deliver_rain(1, [12], "4 5")
    expect becomes_true(1s, () => values(2) == "6 8\n")
    expect not run_command("status {folders}").stdout.contains("only marks")
  })
}

test "each file of only marks is logged once, however many products and fields that affects"
    with scenarios {
  (top, some(rest)) = marks_config.cut_text(`"products": [`) else panic("it has products")
  product = rest.cut_last(']').0
  products = ["rain", "snow", "cold"][..].map(field => product.replace(`"rain"`, "\"{field}\""))
  with_rows("{top}\"products\": [{products.join(",")}]\}", [], () => {
    for member, row in ["1 1 1", "-9999 -9999.0 -9.999e3", "2 2 2"] {
      for hour in [6, 12] {
        fields = "field rain\n{row}\nfield snow\n{row}\nfield cold\n3 3 3\n"
        write_file(
          file_path(today, member, hour),
          "run {today} member {member} hour {hour}\n{fields}end\n",
        )
      }
    }

    process = start_watcher()
    deliver_rain(1, [6], "damaged")
    wait(1m)
    expect process.stderr().count("only marks") == 2 and process.stderr().count(only_marks) == 1
    expect members(1) == [0, 2] and values(1) == "3 3 3\n"
    expect process.stderr().contains("cold {today}: issue 1: 3 members")
  })
}

test "a mark doesn't hide a fall at another point" with scenarios {
  rows = [("1 1 1", "-9999 0 3"), ("2 2 2", "6 6 6"), ("0 0 0", "12 12 12")]
  with_rows(marked_totals_config(), rows, () => {
    expect once().count("total falls") == 1
    expect members(1) == [1, 2] and values(1) == "8 8 8\n"
  })
}

test "a total's 0 at the run's start is never a mark" with scenarios {
  rows = [("0 0 0", "3 0 0"), ("0 0 0", "6 6 0"), ("0 0 0", "12 12 12")]
  config = marked_totals_config(from: 0).replace("-9999", "0")
  with_rows(config, rows, () => expect_full_issue("7 9 nan", [12]))
}

test "nan spoils a file even when there's a missing_value" with scenarios {
  rows = [("1 1 nan", "1 1 1"), ("2 2 2", "2 2 2"), ("6 6 6", "6 6 6")]
  with_rows(marks_config, rows, () => {
    expect once().contains("m00/f006.txt has a bad value")
    expect members(1) == [1, 2] and values(1) == "8 8 8\n"
  })
}
