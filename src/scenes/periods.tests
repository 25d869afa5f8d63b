// Products of a model whose files aren't evenly spaced, over a period or over hours.
import json
import server/scenarios { move_clock }
import ../samples { Settings, period_settings, real_file_hours, span, today, yesterday }
import ./helpers {
  configure, deliver_rain, expect_refusal, files_now, members, once, record, sources, values,
  with_small_run, with_tool,
}

// It rains 1, 2 and 6 mm an hour in the three members, and each file holds what fell since the
// last.
fn deliver_steady_rain(run: Str) {
  for member, rate in [1, 2, 6] {
    deliver_rain(member, [3, 6, 9, 12], "{3 * rate}", run)
    deliver_rain(member, [18, 24, 30, 36], "{6 * rate}", run)
  }
}

test "a period is the same time in any run that fits, and the others are passed over"
    with scenarios {
  with_tool(period_settings, () => {
    for run in ["2027022815", yesterday, "2027022800"] { deliver_steady_rain(run) }
    _ = once()
    expect values(1) == "36\n" and sources(1) == files_now(yesterday, [0, 1, 2], [24, 30])

    deliver_steady_rain(today)
    _ = once()
    expect values(2) == "36\n" and sources(2) == files_now(today, [0, 1, 2], [9, 12, 18])

    deliver_steady_rain("2027030106")
    _ = once()
    expect values(3) == "36\n" and sources(3) == files_now("2027030106", [0, 1, 2], [3, 6, 9, 12])

    for number in 1..=3 {
      issue = json.parse(record(number) else "")
      expect issue.at("first_valid_at").text().starts_with("2027-03-01T06:00:00")
      expect issue.at("last_valid_at").text().starts_with("2027-03-01T18:00:00")
      expect issue.at("product").at("period").decode<Map<Text, Int>>()
        == Map.of_pairs([("from", 6), ("to", 18)])
      expect issue.at("too_thin").items().count() == 0
    }
  })
}

test "a file between steps keeps its member out of a period's sum, and not its maximum"
    with scenarios {
  (over_hours, used, value) = each(("sum", "[1, 2]", "48"), ("max", "[0, 1, 2]", "18"))
  with_tool(Settings { ..period_settings, over_hours }, () => {
    deliver_steady_rain(today)
    deliver_rain(0, [15], "3")
    expect once().contains("m00/f015.txt is between steps") == (over_hours == "sum")
    expect "{members(1)}" == used and values(1) == "{value}\n"
  })
}

test "a minimum or a maximum with hours ignores file_hours" with scenarios {
  over_hours = each("min", "max")
  with_small_run(() => {
    configure(Settings { ..period_settings, over_hours, period: none, hours: span(12, 18, 6) })
    _ = once()
    expect values(1) == "3\n" and sources(1) == files_now(today, [0, 1, 2], [12, 18])
  })
}

fn real_model_sum(hours: Str) -> Settings {
  Settings { members: 2, file_hours: real_file_hours, cycles: "[0]", hours, max_run_age_hours: 12 }
}

// It rains 1 mm an hour. Without `hours`, the run is complete.
fn deliver_real_model(run: Str, hours: List<Int>? = none) {
  for hour in 3..=360 by 3 {
    if (hour > 144 and hour % 6 != 0) or hours?.has(hour) == false { continue }
    for member in 0..2 {
      deliver_rain(member, [hour], if hour > 144 { "6" } else { "3" }, run)
    }
  }
}

test "a sum of 3 hours isn't made from an older run's file of 6" with scenarios {
  with_tool(real_model_sum(span(144, 144, 3)), () => {
    deliver_real_model(yesterday)
    expect once().contains("{today}: issue 1: UNAVAILABLE")

    deliver_real_model(today)
    _ = once()
    expect values(2) == "3\n"
  })
}

test "a sum in steps of 6 isn't made from every other file of a later run" with scenarios {
  with_tool(real_model_sum(span(150, 162, 6)), () => {
    deliver_real_model(today)
    _ = once()
    expect values(1) == "18\n"

    move_clock(4h)
    deliver_real_model("2027030112", [138, 144, 150])
    expect once() == ""
    deliver_real_model("2027030112")
    expect once() == "" and record(2) is none
  })
}

test "a sum whose hours don't suit the cycle's own files is refused, but not a minimum or a maximum"
    with scenarios {
  (command, over_hours) = (each("once", "status"), each("min", "max"))
  settings = real_model_sum(span(6, 12, 6))
  with_tool(settings, () => {
    expect_refusal(command, "whose hours")

    configure(Settings { ..settings, over_hours })
    expect once().contains("UNAVAILABLE")
  })
}
