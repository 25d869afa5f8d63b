import time
import ./products { Span }
import ./samples { rain, run_named, utc }

test "an older run gives later hours, up to the greatest age" {
  edition = Edition { product: rain(), cycle: run_named("2027030100") }
  expect edition.hours_from(run_named("2027030100")) == [6, 12, 18]
  expect edition.hours_from(run_named("2027022800")) == [30, 36, 42]
  expect edition.hours_from(run_named("2027022723")) is none
}

test "a run from after the cycle can be used only if it covers the first step too" {
  product = Product { ..rain(), hours: Span { first: 18, last: 24, step: 6 } }
  edition = Edition { product, cycle: run_named("2027030100") }
  expect edition.hours_from(run_named("2027030112")) == [6, 12]
  expect edition.hours_from(run_named("2027030118")) is none
}

fn open_cycles(deadline: Duration, now: Str) -> Text {
  product = Product { ..rain(), deadline: time.NanoDuration.of(deadline) }
  open_at(product, utc(now)).map(edition => "{edition.cycle}").join(" ")
}

test open_cycles {
  10h, "2027-02-28T23:59" => "2027022812"
  10h, "2027-03-01T00:00" => "2027030100 2027022812"
  10h, "2027-03-01T09:59" => "2027030100 2027022812"
  10h, "2027-03-01T10:00" => "2027030100"
  0s, "2027-03-01T00:00"  => "2027030100"
  23h, "2027-03-01T10:00" => "2027030100 2027022812 2027022800"
}

test "no run is asked for an hour beyond the longest forecast" {
  edition = Edition {
    product: Product { ..rain(), max_run_age_hours: max_hour },
    cycle: RunTime(9000),
  }

  expect edition.hours_from(RunTime(234)) == [8772, 8778, 8784]
  expect edition.hours_from(RunTime(233)) is none
}
