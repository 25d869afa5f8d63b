// Helpers that several modules' tests share.
import json
import time
import ./products { Config, Product }
import ./runs { RunTime }

pub const today = "2027030100"
pub const yesterday = "2027022812"

// A configuration with one product, for a test to vary by name. Text is JSON, so that a test can
// give a bad value too. The defaults are three members on one grid point, and a total of hours 12
// and 18 that's already due.
pub data Settings {
  members: Int = 3,
  missing_value: Text? = none,
  file_hours: Text? = none,
  running_totals: Text? = none,
  max_file_bytes: Text? = none,
  columns: Int = 1,

  // The product. Its name, field, over_hours and deadline are put in quotes for you.
  name: Text = "rain",
  field: Text = "rain",
  over_hours: Text = "sum",
  over_members: Text = `"mean"`,
  cycles: Text = "[0, 12]",
  hours: Text? = `{"first": 12, "last": 18, "step": 6}`,
  period: Text? = none,
  deadline: Text = "0s",
  min_members: Int = 2,
  reissue_gain: Int = 1,
  max_run_age_hours: Int? = none,
}

pub fn span(first: Int, last: Int, step: Int) -> Text {
  "\{\"first\": {first}, \"last\": {last}, \"step\": {step}\}"
}

pub fn period(from: Int, to: Int) -> Text { "\{\"from\": {from}, \"to\": {to}\}" }

// The product needs 2 members of 6 by 10:00, and 3 more for a reissue.
pub const morning_settings = Settings {
  members: 6,
  columns: 2,
  hours: span(6, 18, 6),
  deadline: "10h",
  reissue_gain: 3,
  max_run_age_hours: 24,
}

// There's a file every 3 hours up to hour 12, and then every 6 up to hour 36.
pub const period_settings = Settings {
  file_hours: "[{span(3, 12, 3)}, {span(18, 36, 6)}]",
  hours: none,
  period: period(6, 18),
}

// The same, where the rain is a running total.
pub const totals_settings = Settings { ..period_settings, running_totals: `{"rain": 0.05}` }

// Three grid points, and a total of hours 6 and 12.
pub const marks_settings = Settings {
  missing_value: "-9999",
  file_hours: "[{span(6, 12, 6)}]",
  columns: 3,
  hours: span(6, 12, 6),
}

// The same, where the rain is a running total, and is summed from hour 6 to 12.
pub const marked_totals_settings = Settings {
  ..marks_settings,
  running_totals: `{"rain": 0}`,
  hours: none,
  period: period(6, 12),
}

// A model that writes every 3 hours up to hour 144, and then every 6.
pub const real_file_hours = "[{span(3, 144, 3)}, {span(150, 360, 6)}]"

pub fn Settings.text(self) -> Text { config_json([self]) }

pub fn Settings.config(self) -> Config { decode_config(@text()) }

pub fn decode_config(text: Str) -> Config {
  json.decode_strict<Config>(text) catch e { panic("the sample is valid: {e}") }
}

// A configuration with the product of each. Its other keys are the first one's.
pub fn config_json(products: [Settings]) -> Text {
  first = products[0]
  optional = entry("missing_value", first.missing_value)
    + entry("file_hours", first.file_hours)
    + entry("running_totals", first.running_totals)
    + entry("max_file_bytes", first.max_file_bytes)

  """
    \{
      "members": {first.members}{optional},
      "grid": \{"columns": {first.columns}, "rows": 1\},
      "products": [{products.map(settings => settings.product_json()).join(", ")}]
    \}
    """
}

fn Settings.product_json(self) -> Text {
  coverage = entry("hours", @hours) + entry("period", @period)
  age = entry("max_run_age_hours", @max_run_age_hours.map(hours => "{hours}"))
  """
    \{
        "name": "{@name}", "field": "{@field}", "over_hours": "{@over_hours}",
        "over_members": {@over_members}, "cycles": {@cycles}{coverage}, "deadline": "{@deadline}",
        "min_members": {@min_members}, "reissue_gain": {@reissue_gain}{age}
      \}
    """
}

fn entry(key: Str, value: Text?) -> Text {
  if value is some(text) { ", \"{key}\": {text}" } else { "" }
}

pub fn config_for(members: Int) -> Config { Settings { ..morning_settings, members }.config() }

pub fn rain() -> Product { morning_settings.config().products[0] }

pub fn run_named(name: Str) -> RunTime { RunTime.parse(name) else panic("that's a run") }

pub fn utc(text: Str) -> Moment { time.parse("{text}:00Z") else panic("that's a time") }

pub fn file_path(run: Str, member: Int, hour: Int) -> Text {
  "in/{run}/m{member.zero_pad(2)}/f{hour.zero_pad(3)}.txt"
}

pub fn rain_file(run: Str, member: Int, hour: Int, row: Str) -> Text {
  "run {run} member {member} hour {hour}\nfield rain\n{row}\nend\n"
}

// The rain at the first point is the member's number, and at the second it's the hour.
pub fn file_text(run: Str, member: Int, hour: Int) -> Text {
  rain_file(run, member, hour, "{member} {hour}")
}

// Passes the path and text of each of these members' files to `write`, which knows the test's disk.
pub fn deliver_by(write: fn(Str, Str), run: Str, members: [Int], hours: [Int]) {
  for member in members {
    for hour in hours {
      write(file_path(run, member, hour), file_text(run, member, hour))
    }
  }
}
