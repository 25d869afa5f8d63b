import ./samples { config_text, period_config, rain, totals_config, with_missing_value }

fn refusal(from: Str, to: Str, config: Str = config_text) -> Text {
  _ = json.decode_strict<Config>(config.replace(from, to)) catch e { return "{e}" }
  "accepted"
}

test "a configuration is read" {
  expect rain().deadline.duration() == 10h
  expect rain().hours == Span { first: 6, last: 18, step: 6 }

  config = json.decode_strict<Config>(config_text.replace(`"mean"`, `{"chance_above": 0.3}`))
  expect config.products[0].over_members == :chance_above(0.3)
}

test "a product that could never be made is refused" {
  expect refusal(`"min_members": 2`, `"min_members": 6`) == "accepted"
  expect refusal(`"min_members": 2`, `"min_members": 7`).contains("more than the members")
  expect refusal(`"min_members": 2`, `"min_members": 0`).contains("min_members")
  expect refusal(`"last": 18`, `"last": 20`).contains("whole steps")
  expect refusal(`"last": 18`, `"last": 0`).contains("whole steps")
  expect refusal(`"step": 6`, `"step": 0`).contains("step")
  expect refusal("[0, 12]", "[]").contains("can't be empty")
  expect refusal("[0, 12]", "[24]").contains("cycles")
  expect refusal("10h", "-1s").contains("from 0s to a year")
}

test "only a sum that can use older runs has to begin a whole step after its cycle" {
  early = config_text.replace(
    `"first": 6, "last": 18`,
    each(`"first": 0, "last": 18`, `"first": 5, "last": 17`),
  )
  expect json.decode_strict<Config>(early) fails e and "{e}".contains("less than its step")
  _ = json.decode_strict<Config>(early.replace(`"sum"`, each(`"min"`, `"max"`)))
  _ = json.decode_strict<Config>(early.replace(`_hours": 24`, `_hours": 0`))
}

test "max_file_bytes is a whole number of at least 1, and may be left out" {
  expect json.decode_strict<Config>(config_text).max_file_bytes == 500_000_000
  expect refusal(`"grid"`, `"max_file_bytes": 1, "grid"`) == "accepted"
  value = each("0", "-1", "1.5", `"1GB"`, `"49"`, "null", "true", "[1]")
  expect refusal(`"grid"`, "\"max_file_bytes\": {value}, \"grid\"").contains("max_file_bytes")
}

fn mark_of(missing_value: Str) -> Reading? {
  json.decode_strict<Config>(with_missing_value(config_text, missing_value)).mark()
}

test mark_of {
  "-9999"         => -9999
  "-9.999e3"      => -9999
  "-9999.0000004" => -9999
  "-999.9000244"  => -999.900024
  "0"             => 0
  "1e9"           => 1_000_000_000
  "-1000000000"   => -1_000_000_000
}

expect json.decode_strict<Config>(config_text).mark() is none

// The product is a maximum, which any files will do for.
fn file_hours_refusal(spans: Str) -> Text {
  refusal(`"grid"`, "\"file_hours\": {spans}, \"grid\"", config_text.replace("sum", "max"))
}

test "file_hours has spans, and each begins after the last one ends" {
  early = `{"first": 0, "last": 12, "step": 3}`
  expect file_hours_refusal("[{early}]") == "accepted"
  expect file_hours_refusal("[{early}, " + `{"first": 13, "last": 13, "step": 6}]`) == "accepted"

  spans = each(
    "[]",
    `{"first": 3, "last": 12, "step": 3}`,
    `[{"first": 3, "last": 13, "step": 3}]`,
    `[{"first": 3, "last": 12, "step": 0}]`,
    `[{"first": -3, "last": 12, "step": 3}]`,
    `[{"first": 3, "last": 12}]`,
    `[{"first": 3, "last": 12, "step": 3}, {"first": 12, "last": 36, "step": 6}]`,
    `[{"first": 18, "last": 36, "step": 6}, {"first": 3, "last": 12, "step": 3}]`,
  )
  expect file_hours_refusal(spans).contains("file_hours")
}

test "a period has to fit the cycle's own run" {
  period = `{"from": 6, "to": 18}`
  expect refusal(period, each(`{"from": 0, "to": 3}`, `{"from": 30, "to": 36}`), period_config)
    == "accepted"
  bad = each(
    `{"from": 6, "to": 15}`,
    `{"from": 15, "to": 18}`,
    `{"from": 6, "to": 42}`,
    `{"from": 6, "to": 6}`,
    `{"from": 18, "to": 6}`,
    `{"from": -6, "to": 18}`,
    `{"from": 6.5, "to": 18}`,
    `{"to": 18}`,
    "12",
  )
  expect refusal(period, bad, period_config).contains("period")
}

test "a product has either hours or a period, and a period needs file_hours" {
  (hours, period) =
    (`"hours": {"first": 6, "last": 18, "step": 6},`, `"period": {"from": 6, "to": 18},`)
  expect refusal(period, hours.replace(`"first": 6`, `"first": 18`), period_config) == "accepted"
  expect refusal(period, each("", "{hours} {period}"), period_config)
    .contains("either hours or a period")
  expect refusal(hours, period).contains("a period, but no file_hours")
}

// There's a file every 3 hours up to hour 12, and then every 6 up to hour 36.
fn accepts_sum(first: Int, last: Int, step: Int) -> Bool {
  hours = "\"hours\": \{\"first\": {first}, \"last\": {last}, \"step\": {step}\}"
  answer =
    refusal(`"period": {"from": 6, "to": 18}`, hours + `, "max_run_age_hours": 0`, period_config)
  expect answer == "accepted" or answer.contains("whose hours")
  answer == "accepted"
}

test accepts_sum {
  3, 12, 3  => true
  18, 36, 6 => true
  0, 12, 3  => true  // Hour 0 is overlooked.
  0, 0, 3   => true
  3, 3, 6   => true   // It begins at the run's start.
  6, 12, 6  => false  // It would leave out hours 3 and 9.
  18, 18, 3 => false  // There's no hour 15 to begin at.
  12, 18, 3 => false
  18, 42, 6 => false
}

test "a tolerance is any number from 0 up" {
  expect refusal("0.05", each("0", "0.0009765625", "1e30"), totals_config()) == "accepted"
  bad = each("-0.01", `"0.05"`, `"NaN"`, `"Infinity"`, "null", "true", "[1]")
  expect refusal("0.05", bad, totals_config()).contains("running_totals")
}

const snow_total = """
  "running_totals": \{"snow": 0.05\},
  "products": [\{
    "name": "snow", "field": "snow", "over_hours": "sum", "over_members": "mean", "cycles": [0],
    "period": \{"from": 0, "to": 18\}, "deadline": "0s", "min_members": 2, "reissue_gain": 1
  \},
  """

test "a running total's products are sums over a period" {
  (from, to) = each(
    (`"rain", "over_hours": "sum"`, `"rain", "over_hours": "min"`),
    (`"rain", "over_hours": "sum"`, `"rain", "over_hours": "max"`),
    (`"period": {"from": 6, "to": 18}`, `"hours": {"first": 18, "last": 24, "step": 6}`),
  )
  expect refusal(from, to, totals_config()).contains("running_totals")
  expect refusal(from, to, period_config.replace(`"products": [`, snow_total)) == "accepted"
}

test "each of the running_totals has to be some product's field" {
  expect refusal(`"rain": 0.05`, "", totals_config()) == "accepted"
  (from, to) = each(
    (`"rain": 0.05`, `"Rain": 0.05`),
    (`"rain": 0.05`, `"rain": 0.05, "snow": 0.05`),
    (`"field": "rain"`, `"field": "snow"`),
  )
  expect refusal(from, to, totals_config()).contains("running_totals that no product uses")
}

test "each product's name is a folder of its own" {
  expect refusal(`"name": "rain"`, `"name": "../rain"`).contains("must be letters")
  expect Products.of([rain(), rain()]) is none
}
