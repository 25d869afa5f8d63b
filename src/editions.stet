// An edition is one product for one cycle, such as the three-day rainfall from midnight on Friday.
import ./products { Config, Product }
import ./runs { Hour, RunTime, max_hour }

pub data Edition { product: Product, cycle: RunTime }

pub fn Edition.deadline(self) -> Moment { @cycle.moment() + @product.deadline.duration() }

// A run can be used unless it's too old, or no forecast could reach the end of the span. One from
// after the cycle has to begin at least a step before the span, since a file's rainfall is what
// fell during the step before it.
pub spec fn Edition.can_use(self, run: RunTime) -> Bool {
  (start, cycle, span) = (Int(run), Int(@cycle), @product.hours)
  start + @product.max_run_age_hours >= cycle
    and start + max_hour >= cycle + span.last
    and (start <= cycle or start + span.step <= cycle + span.first)
}

// Whether these hours of the run stand for the edition's real times, with no gap and none left off.
pub spec fn Edition.is_covered_by(self, run: RunTime, hours: [Hour]) -> Bool {
  span = @product.hours
  (hours.size - 1) * span.step == span.last - span.first
    and every at, hour in hours { Int(run) + hour == Int(@cycle) + span.first + at * span.step }
}

// When the rain that a total has from this run began to fall: a step before the first file's time,
// or else at the start of the run.
spec fn Edition.total_begins(self, run: RunTime) -> Int {
  max(Int(run), Int(@cycle) + @product.hours.first - @product.hours.step)
}

// Under any configuration that's accepted, a total is of the same hours whichever run is used.
claim every config: Config, edition: Edition, run: RunTime {
  if config.products.has(edition.product)
      and edition.product.over_hours is :sum
      and edition.can_use(run) {
    edition.total_begins(run) == edition.total_begins(edition.cycle)
  }
}

// Returns the forecast hours that this edition needs from a run, or none if it can't use that run.
pub fn Edition.hours_from(self, run: RunTime) -> List<Hour>? {
  claim (result is not none) == @can_use(run)
  claim if result is some(needed) { @is_covered_by(run, needed) }
  claim if result is not none { Int(run) + @product.max_run_age_hours >= Int(@cycle) }
  claim if run == @cycle { result is not none }

  span = @product.hours
  age = Int(@cycle) - Int(run)
  if age > @product.max_run_age_hours or span.last + age > max_hour { return none }
  if age < 0 and span.first + age < span.step { return none }

  var hours = List<Hour>()
  for steps in 0..(span.last - span.first) / span.step + 1 {
    hours.push(span.first + age + steps * span.step)
  }

  hours
}

// Whether a run's file for this hour would hold rain that falls in the edition's total. One for
// hour 0 holds none.
pub spec fn Edition.is_in_total(self, run: RunTime, hour: Hour) -> Bool {
  (time, cycle, span) = (Int(run) + hour, Int(@cycle), @product.hours)
  @product.over_hours is :sum
    and hour > 0
    and cycle + span.first - span.step < time <= cycle + span.last
}

// Returns the hours that a member mustn't have a file for, since a total of the `needed` hours
// would leave out its rain.
pub fn Edition.hours_between_steps(self, run: RunTime, needed: [Hour]) -> List<Hour> {
  claim every hour: Hour {
    result.has(hour) == (@is_in_total(run, hour) and not needed.has(hour))
  }

  if @product.over_hours is not :sum { return [] }
  (span, age) = (@product.hours, Int(@cycle) - Int(run))
  var between = List<Hour>()
  for inside in max(span.first + age - span.step, 0) + 1..span.last + age + 1 {
    if Hour.of(inside) is some(hour) and not needed.has(hour) { between.push(hour) }
  }

  between
}

spec fn is_cycle(product: Product, hour: Int) -> Bool {
  any of_day in product.cycles { of_day == hour.floor_mod(24) }
}

// An edition opens at its cycle, and closes at the next one's deadline.
pub spec fn is_open(product: Product, cycle: RunTime, now: Moment) -> Bool {
  is_cycle(product, Int(cycle)) and cycle.moment() <= now and every later: RunTime {
    if later > cycle and is_cycle(product, Int(later)) {
      now < later.moment() + product.deadline.duration()
    }
  }
}

// Returns the editions that may be issued now, newest first.
pub fn open_at(product: Product, now: Moment) -> List<Edition> {
  claim every edition in result {
    edition.product == product and is_open(product, edition.cycle, now)
  }

  claim every cycle: RunTime {
    if is_open(product, cycle, now) {
      any edition in result { edition.cycle == cycle }
    }
  }

  claim every later in 0..result.size {
    every earlier in 0..later { result[earlier].cycle > result[later].cycle }
  }

  var open = List<Edition>(), hour = now.seconds().floor_div(3600)
  loop {
    invariant every cycle: RunTime {
      if Int(cycle) > hour and cycle.moment() <= now and is_cycle(product, Int(cycle)) {
        any edition in open { edition.cycle == cycle }
      }
    }

    if product.cycles.has(hour.floor_mod(24)) {
      edition = Edition { product: copy product, cycle: RunTime(hour) }
      open.push(edition)
      if edition.deadline() <= now { return open }
    }

    hour -= 1
  }
}
