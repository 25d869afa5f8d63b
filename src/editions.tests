import json
import time
import ./products { Span }
import ./samples { config_for, period_config, rain, run_named, utc }

test "an older run gives later hours, up to the greatest age" {
  edition = Edition { product: rain(), cycle: run_named("2027030100") }
  expect edition.hours_from(run_named("2027030100"), config_for(6)) == [6, 12, 18]
  expect edition.hours_from(run_named("2027022800"), config_for(6)) == [30, 36, 42]
  expect edition.hours_from(run_named("2027022723"), config_for(6)) is none
}

test "a run from after the cycle can be used only if it covers the first step too" {
  product = Product { ..rain(), hours: Span { first: 18, last: 24, step: 6 } }
  edition = Edition { product, cycle: run_named("2027030100") }
  expect edition.hours_from(run_named("2027030112"), config_for(6)) == [6, 12]
  expect edition.hours_from(run_named("2027030118"), config_for(6)) is none
}

fn hours_of(from: Hour, to: Hour, age: i16) -> List<Hour>? {
  config = json.decode_strict<Config>(period_config) catch _ { panic("the sample is valid") }
  product = Product { ..config.products[0], period: Period { from, to }, max_run_age_hours: 18 }
  Edition { product, cycle: RunTime(0) }.hours_from(RunTime(-Int(age)), config)
}

// There's a file every 3 hours up to hour 12, and then every 6 up to hour 36.
test hours_of {
  6, 18, 0  => [9, 12, 18]
  0, 18, 0  => [3, 6, 9, 12, 18]
  6, 18, 12 => [24, 30]
  6, 18, 18 => [30, 36]
  0, 6, 24  => none  // It's too old.
  6, 24, 18 => none  // It ends too soon.
  6, 18, 3  => none  // It has no hour 21.
  6, 9, 9   => none  // It has no hour 15.
  6, 18, -6 => [3, 6, 9, 12]
  6, 18, -9 => none  // It starts during the period.
}

fn open_cycles(deadline: Duration, now: Str) -> Text {
  product = Product { ..rain(), deadline: time.NanoDuration.of(deadline) }
  open_at(product, utc(now)).map(edition => "{edition.cycle}").join(" ")
}

test open_cycles {
  10h, "2027-02-28T23:59" => "2027022812"
  10h, "2027-03-01T00:00" => "2027030100 2027022812"
  10h, "2027-03-01T09:59" => "2027030100 2027022812"
  10h, "2027-03-01T10:00" => "2027030100"
  0s, "2027-03-01T00:00"  => "2027030100"
  23h, "2027-03-01T10:00" => "2027030100 2027022812 2027022800"
}

test "no run is asked for an hour beyond the longest forecast" {
  edition = Edition {
    product: Product { ..rain(), max_run_age_hours: max_hour },
    cycle: RunTime(9000),
  }

  expect edition.hours_from(RunTime(234), config_for(6)) == [8772, 8778, 8784]
  expect edition.hours_from(RunTime(233), config_for(6)) is none
}
