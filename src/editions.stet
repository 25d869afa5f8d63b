// An edition is one product for one cycle, such as the three-day rainfall from midnight on Friday.
import ./products { Product }
import ./runs { Hour, RunTime, max_hour }

pub data Edition { product: Product, cycle: RunTime }

pub fn Edition.deadline(self) -> Moment { @cycle.moment() + @product.deadline.duration() }

// Returns the forecast hours that this edition needs from a run, or none if it can't use that run.
// A run from after the cycle has to begin at least a step before the span, since a file's rainfall
// is what fell during the step before it.
pub fn Edition.hours_from(self, run: RunTime) -> List<Hour>? {
  // Whichever run is used, its hours stand for the same real times, with no gap and none left off.
  claim if result is some(needed) {
    (needed.size - 1) * @product.hours.step == @product.hours.last - @product.hours.first
      and every at, hour in needed {
        Int(run) + hour == Int(@cycle) + @product.hours.first + at * @product.hours.step
      }
  }

  claim if result is not none { Int(run) + @product.max_run_age_hours >= Int(@cycle) }
  claim if run == @cycle { result is not none }

  span = @product.hours
  age = Int(@cycle) - Int(run)
  if age > @product.max_run_age_hours or span.last + age > max_hour { return none }
  if age < 0 and span.first + age < span.step { return none }

  var hours = List<Hour>()
  for steps in 0..(span.last - span.first) / span.step + 1 {
    hours.push(span.first + age + steps * span.step)
  }

  hours
}

// Returns the editions that may be issued now, newest first. One opens at its cycle, and closes at
// the next one's deadline.
pub fn open_at(product: Product, now: Moment) -> List<Edition> {
  var open = List<Edition>(), hour = now.seconds().floor_div(3600)
  loop {
    if product.cycles.has(hour.floor_mod(24)) {
      edition = Edition { product: copy product, cycle: RunTime(hour) }
      open.push(edition)
      if edition.deadline() <= now { return open }
    }

    hour -= 1
  }
}
