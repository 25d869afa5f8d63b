import ./samples {
  Settings, config_json, morning_settings, period, period_settings, rain, span, totals_settings,
}

fn refusal(settings: Settings) -> Text { refusal_of([settings]) }

fn refusal_of(products: [Settings]) -> Text {
  _ = json.decode_strict<Config>(config_json(products)) catch e { return "{e}" }
  "accepted"
}

test "a configuration is read" {
  expect rain().deadline.duration() == 10h
  expect rain().hours == Span { first: 6, last: 18, step: 6 }

  config = Settings { over_members: `{"chance_above": 0.3}` }.config()
  expect config.products[0].over_members == :chance_above(0.3)
}

test "a product that could never be made is refused" {
  expect refusal(Settings { members: 6, min_members: 6 }) == "accepted"
  expect refusal(Settings { members: 6, min_members: 7 }).contains("more than the members")
  expect refusal(Settings { min_members: 0 }).contains("min_members")
  expect refusal(Settings { hours: span(6, 20, 6) }).contains("whole steps")
  expect refusal(Settings { hours: span(6, 0, 6) }).contains("whole steps")
  expect refusal(Settings { hours: span(6, 18, 0) }).contains("step")
  expect refusal(Settings { cycles: "[]" }).contains("can't be empty")
  expect refusal(Settings { cycles: "[24]" }).contains("cycles")
  expect refusal(Settings { deadline: "-1s" }).contains("from 0s to a year")
}

test "only a sum that can use older runs has to begin a whole step after its cycle" {
  early = Settings { hours: each(span(0, 18, 6), span(5, 17, 6)), max_run_age_hours: 24 }
  expect refusal(early).contains("less than its step")
  expect refusal(Settings { ..early, over_hours: each("min", "max") }) == "accepted"
  expect refusal(Settings { ..early, max_run_age_hours: 0 }) == "accepted"
}

test "max_file_bytes is a whole number of at least 1, and may be left out" {
  expect morning_settings.config().max_file_bytes == 500_000_000
  expect refusal(Settings { max_file_bytes: "1" }) == "accepted"
  bad = each("0", "-1", "1.5", `"1GB"`, `"49"`, "null", "true", "[1]")
  expect refusal(Settings { max_file_bytes: bad }).contains("max_file_bytes")
}

fn mark_of(missing_value: Str) -> Reading? { Settings { missing_value }.config().mark() }

test mark_of {
  "-9999"         => -9999
  "-9.999e3"      => -9999
  "-9999.0000004" => -9999
  "-999.9000244"  => -999.900024
  "0"             => 0
  "1e9"           => 1_000_000_000
  "-1000000000"   => -1_000_000_000
}

expect morning_settings.config().mark() is none

// The product is a maximum, which any files will do for.
fn file_hours_refusal(file_hours: Str) -> Text {
  refusal(Settings { file_hours, over_hours: "max" })
}

test "file_hours has spans, and each begins after the last one ends" {
  expect file_hours_refusal("[{span(0, 12, 3)}]") == "accepted"
  expect file_hours_refusal("[{span(0, 12, 3)}, {span(13, 13, 6)}]") == "accepted"

  bad = each(
    "[]",
    span(3, 12, 3),
    "[{span(3, 13, 3)}]",
    "[{span(3, 12, 0)}]",
    "[{span(-3, 12, 3)}]",
    `[{"first": 3, "last": 12}]`,
    "[{span(3, 12, 3)}, {span(12, 36, 6)}]",
    "[{span(18, 36, 6)}, {span(3, 12, 3)}]",
  )
  expect file_hours_refusal(bad).contains("file_hours")
}

test "a period has to fit the cycle's own run" {
  good = each(period(0, 3), period(30, 36))
  expect refusal(Settings { ..period_settings, period: good }) == "accepted"
  bad = each(
    period(6, 15),
    period(15, 18),
    period(6, 42),
    period(6, 6),
    period(18, 6),
    period(-6, 18),
    `{"from": 6.5, "to": 18}`,
    `{"to": 18}`,
    "12",
  )
  expect refusal(Settings { ..period_settings, period: bad }).contains("period")
}

test "a product has either hours or a period, and a period needs file_hours" {
  expect refusal(Settings { ..period_settings, period: none, hours: span(18, 18, 6) }) == "accepted"
  neither = Settings { ..period_settings, period: none }
  both = Settings { ..period_settings, hours: span(6, 18, 6) }
  expect refusal(each(neither, both)).contains("either hours or a period")
  expect refusal(Settings { ..period_settings, file_hours: none })
    .contains("a period, but no file_hours")
}

// There's a file every 3 hours up to hour 12, and then every 6 up to hour 36.
fn accepts_sum(first: Int, last: Int, step: Int) -> Bool {
  hours = span(first, last, step)
  answer = refusal(Settings { ..period_settings, period: none, hours, max_run_age_hours: 0 })
  expect answer == "accepted" or answer.contains("whose hours")
  answer == "accepted"
}

test accepts_sum {
  3, 12, 3  => true
  18, 36, 6 => true
  0, 12, 3  => true  // Hour 0 is overlooked.
  0, 0, 3   => true
  3, 3, 6   => true   // It begins at the run's start.
  6, 12, 6  => false  // It would leave out hours 3 and 9.
  18, 18, 3 => false  // There's no hour 15 to begin at.
  12, 18, 3 => false
  18, 42, 6 => false
}

fn tolerance_refusal(tolerance: Str) -> Text {
  refusal(Settings { ..period_settings, running_totals: "\{\"rain\": {tolerance}\}" })
}

test "a tolerance is any number from 0 up" {
  expect tolerance_refusal(each("0", "0.0009765625", "1e30")) == "accepted"
  bad = each("-0.01", `"0.05"`, `"NaN"`, `"Infinity"`, "null", "true", "[1]")
  expect tolerance_refusal(bad).contains("running_totals")
}

test "a running total's products are sums over a period" {
  other = each(
    Settings { ..totals_settings, over_hours: "min" },
    Settings { ..totals_settings, over_hours: "max" },
    Settings { ..totals_settings, period: none, hours: span(18, 24, 6) },
  )
  expect refusal(other).contains("running_totals")

  // The same product is accepted where it's only the snow that's a running total.
  snow = Settings {
    ..period_settings,
    running_totals: `{"snow": 0.05}`,
    name: "snow",
    field: "snow",
  }

  expect refusal_of([snow, other]) == "accepted"
}

test "each of the running_totals has to be some product's field" {
  expect refusal(Settings { ..totals_settings, running_totals: "\{\}" }) == "accepted"
  unused = each(
    Settings { ..totals_settings, running_totals: `{"Rain": 0.05}` },
    Settings { ..totals_settings, running_totals: `{"rain": 0.05, "snow": 0.05}` },
    Settings { ..totals_settings, field: "snow" },
  )
  expect refusal(unused).contains("running_totals that no product uses")
}

test "each product's name is a folder of its own" {
  expect refusal(Settings { name: "../rain" }).contains("must be letters")
  expect Products.of([rain(), rain()]) is none
}
