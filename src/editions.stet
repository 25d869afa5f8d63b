// An edition is one product for one cycle, such as the three-day rainfall from midnight on Friday.
import ./products { Config, Period, Product, Span, Window }
import ./runs { Hour, RunTime, max_hour }

pub data Edition { product: Product, cycle: RunTime }

pub fn Edition.deadline(self) -> Moment { @cycle.moment() + @product.deadline.duration() }

// The run's own name for the time that's this long after the cycle.
spec fn Edition.hour_in(self, run: RunTime, after_cycle: Int) -> Int {
  Int(@cycle) + after_cycle - Int(run)
}

spec fn is_file_hour(config: Config, hour: Int) -> Bool {
  config.file_hours is some(spans) and any span in spans {
    span.first <= hour <= span.last and (hour - span.first) % span.step == 0
  }
}

// A run can be used unless it's too old, or its files can't cover the edition's times.
pub spec fn Edition.can_use(self, run: RunTime, config: Config) -> Bool {
  Int(run) + @product.max_run_age_hours >= Int(@cycle) and match @product.coverage() {
    // One from after the cycle has to begin at least a step before the span, since a file's
    // rainfall is what fell during the step before it.
    :hours(span) => @hour_in(run, span.last) <= max_hour
      and (run <= @cycle or @hour_in(run, span.first) >= span.step)
      and if @product.over_hours is :sum and config.file_hours is not none {
        (begin, end) = (max(@hour_in(run, span.first - span.step), 0), @hour_in(run, span.last))
        (begin == 0 or is_file_hour(config, begin)) and every hour in begin + 1..end + 1 {
          is_file_hour(config, hour) == ((hour - @hour_in(run, span.first)) % span.step == 0)
        }
      }
    :period(period) => {
      (begin, end) = (@hour_in(run, period.from), @hour_in(run, period.to))
      (begin == 0 or is_file_hour(config, begin)) and is_file_hour(config, end)
    }
  }
}

// Whether these hours of the run stand for the edition's real times, with no gap and none left off.
pub spec fn Edition.is_covered_by(self, run: RunTime, hours: [Hour], config: Config) -> Bool {
  match @product.coverage() {
    :hours(span) => (hours.size - 1) * span.step == span.last - span.first
      and every at, hour in hours { hour == @hour_in(run, span.first + at * span.step) }
    :period(period) => {
      (begin, end) = (@hour_in(run, period.from), @hour_in(run, period.to))
      if config.running_totals.has(@product.field) {
        are_ends(hours, begin, end)
      } else {
        are_file_hours(hours, begin, end, config)
      }
    }
  }
}

spec fn are_ends(hours: [Hour], begin: Int, end: Int) -> Bool {
  if begin == 0 { return hours.size == 1 and hours[0] == end }
  hours.size == 2 and hours[0] == begin and hours[1] == end
}

// Whether they're the file hours after `begin` and up to `end`, each of them once.
spec fn are_file_hours(hours: [Hour], begin: Int, end: Int, config: Config) -> Bool {
  (every hour: Hour {
    hours.has(hour) == (is_file_hour(config, hour) and begin < hour <= end)
  }) and is_rising(hours)
}

spec fn is_rising(hours: [Hour]) -> Bool {
  every later in 0..hours.size {
    every earlier in 0..later { hours[earlier] < hours[later] }
  }
}

// The hours after the cycle at which a total begins and ends. A file holds the step before its
// hour.
spec fn Edition.total_bounds(self) -> (Int, Int) {
  match @product.coverage() {
    :hours(span) => (span.first - span.step, span.last)
    :period(period) => (period.from, period.to)
  }
}

// When the rain that a total has from this run began to fall. A run has none from before its start.
spec fn Edition.total_begins(self, run: RunTime) -> Int {
  max(Int(run), Int(@cycle) + @total_bounds().0)
}

// Under any configuration that's accepted, a total is of the same hours whichever run is used.
claim every config: Config, edition: Edition, run: RunTime {
  if config.products.has(edition.product)
      and edition.product.over_hours is :sum
      and edition.can_use(run, config) {
    edition.total_begins(run) == edition.total_begins(edition.cycle)
  }
}

// Returns the forecast hours that this edition needs from a run, or none if it can't use that run.
pub fn Edition.hours_from(self, run: RunTime, config: Config) -> List<Hour>? {
  claim (result is not none) == @can_use(run, config)
  claim if result is some(needed) { @is_covered_by(run, needed, config) }
  claim if run == @cycle and config.products.has(@product) { result is not none }
  claim if run == @cycle and @product.hours is not none and result is none {
    @product.over_hours is :sum and config.file_hours is not none
  }

  age = Int(@cycle) - Int(run)
  if age > @product.max_run_age_hours or not @product.fits(age, config.file_hours) { return none }
  Window { begin, end } = @product.window().in_run(age)
  match @product.coverage() {
    :hours(span) => hours_of_span(Span { first: span.first + age, last: end, step: span.step })
    :period(_) => {
      in_run = Period { from: begin, to: end }
      if config.running_totals.has(@product.field) { return ends_of(in_run) }
      hours_of_period(in_run, config)
    }
  }
}

// Whether a run's file holds the rain of the hour that ends at `rainy`, in a field that isn't a
// running total. It has all that fell since the file before it.
spec fn holds_rain(file: Int, rainy: Int, config: Config) -> Bool {
  0 < rainy <= file and every other in rainy..file { not is_file_hour(config, other) }
}

spec fn has_no_overlap(files: [Hour], rainy: Int, config: Config) -> Bool {
  every later in 0..files.size {
    every earlier in 0..later {
      not (holds_rain(files[earlier], rainy, config) and holds_rain(files[later], rainy, config))
    }
  }
}

// Whichever run it's from, a sum over a `period` has each hour of its rain once, and no other.
// `rainy` is the end of any hour, counted from the cycle.
pub proof fn sum_over_period_has_just_its_rain(
  edition: Edition,
  run: RunTime,
  config: Config,
  rainy: Int,
) {
  spec in_run = edition.hour_in(run, rainy)
  claim if edition.product.period is some(period)
      and edition.hours_from(run, config) is some(hours) {
    if config.running_totals.has(edition.product.field) {
      // Each file has all the rain up to its hour, and the first of two is taken from the second.
      Int(0 < in_run <= hours[hours.size - 1]) - Int(hours.size == 2 and 0 < in_run <= hours[0])
        == Int(period.from < rainy <= period.to)
    } else {
      (any hour in hours { holds_rain(hour, in_run, config) }) == (period.from < rainy <= period.to)
        and has_no_overlap(hours, in_run, config)
    }
  }

  if edition.product.period is some(period)
      and edition.can_use(run, config)
      and period.from < rainy <= period.to {
    some_file_holds(in_run, edition.hour_in(run, period.to), config)
  }
}

// The same for a sum over `hours`, if there are `file_hours` to go by.
pub proof fn sum_over_hours_has_just_its_rain(
  edition: Edition,
  run: RunTime,
  config: Config,
  rainy: Int,
) {
  require config.products.has(edition.product), config.file_hours is not none
  require edition.product.over_hours is :sum

  spec in_run = edition.hour_in(run, rainy)
  claim if edition.product.hours is some(span) and edition.hours_from(run, config) is some(hours) {
    (any hour in hours { holds_rain(hour, in_run, config) })
        == (max(span.first - span.step, 0) < rainy <= span.last)
      and has_no_overlap(hours, in_run, config)
  }

  if edition.product.hours is some(span) and edition.hours_from(run, config) is some(hours) {
    (begin, end) =
      (max(edition.hour_in(run, span.first - span.step), 0), edition.hour_in(run, span.last))
    prove every hour: Hour {
      if hour > 0 {
        hours.has(hour) == (is_file_hour(config, hour) and begin < hour <= end)
      }
    }

    prove is_rising(hours)
    prove (begin < in_run) == (max(span.first - span.step, 0) < rainy)
    if begin < in_run <= end { some_file_holds(in_run, end, config) }
  }
}

proof fn some_file_holds(rainy: Int, end: Int, config: Config) {
  require 0 < rainy <= end, is_file_hour(config, end)
  claim any file in rainy..end + 1 {
    is_file_hour(config, file) and holds_rain(file, rainy, config)
  }

  decreases end - rainy

  if not is_file_hour(config, rainy) { some_file_holds(rainy + 1, end, config) }
}

fn hours_of_span(span: Span) -> List<Hour> {
  claim (result.size - 1) * span.step == span.last - span.first
  claim every at, hour in result { hour == span.first + at * span.step }
  claim every hour: Hour {
    result.has(hour) == (span.first <= hour <= span.last and (hour - span.first) % span.step == 0)
  }

  claim is_rising(result)

  var hours = List<Hour>()
  for steps in 0..(span.last - span.first) / span.step + 1 {
    hours.push(span.first + steps * span.step)
  }

  prove every hour in span.first..span.last + 1 {
    if (hour - span.first) % span.step == 0 { hours[(hour - span.first) / span.step] == hour }
  }

  hours
}

fn hours_of_period(period: Period, config: Config) -> List<Hour> {
  claim are_file_hours(result, period.from, period.to, config)

  var hours = List<Hour>()
  for hour in period.from + 1..period.to + 1 {
    if products.has_file(config.file_hours, hour) { hours.push(hour) }
  }

  hours
}

// A running total is 0 at the run's start, so that needs no file.
fn ends_of(period: Period) -> List<Hour> {
  if period.from == 0 { [period.to] } else { [period.from, period.to] }
}

// Whether a run's file for this hour would hold rain that the edition's total can get from no
// other. One for hour 0 holds none, and a running total carries its rain on to the next file.
pub spec fn Edition.is_in_total(self, run: RunTime, hour: Hour, config: Config) -> Bool {
  (begin, end) = @total_bounds()
  @product.over_hours is :sum
    and not config.running_totals.has(@product.field)
    and hour > 0
    and @hour_in(run, begin) < hour <= @hour_in(run, end)
}

// Returns the hours that a member mustn't have a file for, since a total of the `needed` hours
// would leave out its rain.
pub fn Edition.hours_between_steps(
  self,
  run: RunTime,
  needed: [Hour],
  config: Config,
) -> List<Hour> {
  claim every hour: Hour {
    result.has(hour) == (@is_in_total(run, hour, config) and not needed.has(hour))
  }

  if @product.over_hours is not :sum or config.running_totals.has(@product.field) { return [] }
  Window { begin, end } = @product.window().in_run(Int(@cycle) - Int(run))
  var between = List<Hour>()
  for inside in max(begin, 0) + 1..end + 1 {
    if Hour.of(inside) is some(hour) and not needed.has(hour) { between.push(hour) }
  }

  between
}

spec fn is_cycle(product: Product, hour: Int) -> Bool {
  any of_day in product.cycles { of_day == hour.floor_mod(24) }
}

// An edition opens at its cycle, and closes at the next one's deadline.
pub spec fn is_open(product: Product, cycle: RunTime, now: Moment) -> Bool {
  is_cycle(product, Int(cycle)) and cycle.moment() <= now and every later: RunTime {
    if later > cycle and is_cycle(product, Int(later)) {
      now < later.moment() + product.deadline.duration()
    }
  }
}

// Returns the editions that may be issued now, newest first.
pub fn open_at(product: Product, now: Moment) -> List<Edition> {
  claim every edition in result {
    edition.product == product and is_open(product, edition.cycle, now)
  }

  claim every cycle: RunTime {
    if is_open(product, cycle, now) {
      any edition in result { edition.cycle == cycle }
    }
  }

  claim every later in 0..result.size {
    every earlier in 0..later { result[earlier].cycle > result[later].cycle }
  }

  var open = List<Edition>(), hour = now.seconds().floor_div(3600)
  loop {
    invariant every cycle: RunTime {
      if Int(cycle) > hour and cycle.moment() <= now and is_cycle(product, Int(cycle)) {
        any edition in open { edition.cycle == cycle }
      }
    }

    if product.cycles.has(hour.floor_mod(24)) {
      edition = Edition { product: copy product, cycle: RunTime(hour) }
      open.push(edition)
      if edition.deadline() <= now { return open }
    }

    hour -= 1
  }
}
