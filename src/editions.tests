import time
import ./products { Span }
import ./samples { Settings, config_for, period_settings, rain, run_named, utc }

test "an older run gives later hours, up to the greatest age" {
  edition = Edition { product: rain(), cycle: run_named("2027030100") }
  expect edition.hours_from(run_named("2027030100"), config_for(6)) == [6, 12, 18]
  expect edition.hours_from(run_named("2027022800"), config_for(6)) == [30, 36, 42]
  expect edition.hours_from(run_named("2027022723"), config_for(6)) is none
}

test "a run from after the cycle can be used only if it covers the first step too" {
  product = Product { ..rain(), hours: Span { first: 18, last: 24, step: 6 } }
  edition = Edition { product, cycle: run_named("2027030100") }
  expect edition.hours_from(run_named("2027030112"), config_for(6)) == [6, 12]
  expect edition.hours_from(run_named("2027030118"), config_for(6)) is none
}

fn hours_of(from: Hour, to: Hour, age: i16) -> List<Hour>? {
  config = period_settings.config()
  product = Product { ..config.products[0], period: Period { from, to }, max_run_age_hours: 18 }
  Edition { product, cycle: RunTime(0) }.hours_from(RunTime(-Int(age)), config)
}

// There's a file every 3 hours up to hour 12, and then every 6 up to hour 36.
test hours_of {
  6, 18, 0  => [9, 12, 18]
  0, 18, 0  => [3, 6, 9, 12, 18]
  6, 18, 12 => [24, 30]
  6, 18, 18 => [30, 36]
  0, 6, 24  => none  // It's too old.
  6, 24, 18 => none  // It ends too soon.
  6, 18, 3  => none  // It has no hour 21.
  6, 9, 9   => none  // It has no hour 15.
  6, 18, -6 => [3, 6, 9, 12]
  6, 18, -9 => none  // It starts during the period.
}

// The end of each hour whose rain is in these files, or none if the model never writes one of them.
fn rain_in(files: [Int], written: [Int]) -> List<Int>? {
  var rainy = List<Int>()
  for file in files.filter(hour => hour > 0) {
    if not written.has(file) { return none }
    previous = written.filter(hour => hour < file).max() else 0
    for hour in previous + 1..=file { rainy.push(hour) }
  }

  rainy
}

test "a sum with hours uses a run just when the files that it needs have just its rain" {
  (early, written) = each(
    (samples.span(3, 12, 3), [3, 6, 9, 12, 18, 24, 30, 36][..]),
    (samples.span(0, 12, 6), [0, 6, 12, 18, 24, 30, 36][..]),
    (samples.span(2, 14, 6), [2, 8, 14, 18, 24, 30, 36][..]),
  )
  (step, count) = (each(1, 3, 4, 6, 12), each(1, 2, 3))
  file_hours = "[{early}, {samples.span(18, 36, 6)}]"
  config = Settings { ..period_settings, file_hours, period: samples.period(0, 18) }.config()
  for first in 0..=36 {
    span = Span { first, last: first + (count - 1) * step, step }
    product = Product { ..config.products[0], hours: span, period: none }
    wanted = List.filled_by(count * step, at => span.last - at).filter(hour => hour > 0).sorted()
    for age in -18..=(if first < step { 0 } else { 18 }) {
      files = List.filled_by(count, at => first + age + at * step)
      is_right =
        (age >= 0 or files[0] >= step) and rain_in(files, written) == wanted.map(hour => hour + age)
      found = Edition { product, cycle: RunTime(0) }.hours_from(RunTime(-age), config)
      expect (span, age, found is not none) == (span, age, is_right)
    }
  }
}

fn open_cycles(deadline: Duration, now: Str) -> Text {
  product = Product { ..rain(), deadline: time.NanoDuration.of(deadline) }
  open_at(product, utc(now)).map(edition => "{edition.cycle}").join(" ")
}

test open_cycles {
  10h, "2027-02-28T23:59" => "2027022812"
  10h, "2027-03-01T00:00" => "2027030100 2027022812"
  10h, "2027-03-01T09:59" => "2027030100 2027022812"
  10h, "2027-03-01T10:00" => "2027030100"
  0s, "2027-03-01T00:00"  => "2027030100"
  23h, "2027-03-01T10:00" => "2027030100 2027022812 2027022800"
}

test "no run is asked for an hour beyond the longest forecast" {
  edition = Edition {
    product: Product { ..rain(), max_run_age_hours: max_hour },
    cycle: RunTime(9000),
  }

  expect edition.hours_from(RunTime(234), config_for(6)) == [8772, 8778, 8784]
  expect edition.hours_from(RunTime(233), config_for(6)) is none
}
