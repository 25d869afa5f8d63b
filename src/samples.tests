// Helpers that several modules' tests share.
import json
import time
import ./products { Config, Product }
import ./runs { RunTime }

pub const today = "2027030100"
pub const yesterday = "2027022812"

pub const config_text = """
  \{
    "members": 6,
    "grid": \{"columns": 2, "rows": 1\},
    "products": [\{
      "name": "rain", "field": "rain", "over_hours": "sum", "over_members": "mean",
      "cycles": [0, 12], "hours": \{"first": 6, "last": 18, "step": 6\}, "deadline": "10h",
      "min_members": 2, "reissue_gain": 3, "max_run_age_hours": 24
    \}]
  \}
  """

// Three members on one grid point, and a total over a period that's already due.
pub const period_config = """
  \{
    "members": 3,
    "file_hours": [\{"first": 3, "last": 12, "step": 3\}, \{"first": 18, "last": 36, "step": 6\}],
    "grid": \{"columns": 1, "rows": 1\},
    "products": [\{
      "name": "rain", "field": "rain", "over_hours": "sum", "over_members": "mean",
      "cycles": [0, 12], "period": \{"from": 6, "to": 18\}, "deadline": "0s",
      "min_members": 2, "reissue_gain": 1
    \}]
  \}
  """

// The same, where the rain is a running total.
pub fn totals_config() -> Text {
  period_config.replace(`"grid"`, `"running_totals": {"rain": 0.05}, "grid"`)
}

pub fn with_missing_value(config: Str, value: Str = "-9999") -> Text {
  config.replace(`"grid"`, "\"missing_value\": {value}, \"grid\"")
}

pub fn config_for(members: Int) -> Config {
  text = config_text.replace(`"members": 6`, "\"members\": {members}")
  json.try_decode<Config>(text) else panic("the sample is valid")
}

pub fn rain() -> Product { config_for(6).products[0] }

pub fn run_named(name: Str) -> RunTime { RunTime.parse(name) else panic("that's a run") }

pub fn utc(text: Str) -> Moment { time.parse("{text}:00Z") else panic("that's a time") }

pub fn file_path(run: Str, member: Int, hour: Int) -> Text {
  "in/{run}/m{member.zero_pad(2)}/f{hour.zero_pad(3)}.txt"
}

// The rain at the first point is the member's number, and at the second it's the hour.
pub fn file_text(run: Str, member: Int, hour: Int) -> Text {
  "run {run} member {member} hour {hour}\nfield rain\n{member} {hour}\nend\n"
}
