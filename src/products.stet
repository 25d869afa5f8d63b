// What the operator asks for, as it's written in the configuration file.
import json { Json }
import time
import ./forecasts { Count, Grid, Name, Reading }
import ./runs { Hour, max_hour }
import ./statistics { OverHours, OverMembers }
import ./totals { Tolerance }

// Each numbered rule is a condition and then its refusal. Only the first that's broken is reported.
pub data Config {
  members: Members,               // in a full run, where they're numbered from 0
  missing_value: MissingValue??,  // The second ? is for a null, so that it can be refused.
  file_hours: FileHours?,
  running_totals: Map<Name, Tolerance> = Map(),  // by field
  max_file_bytes: Count = 500_000_000,
  grid: Grid,
  products: Products,
}
  // 1. A full run is enough for every product.
  where products.all(product => product.min_members <= members),
    "has a product whose min_members is more than the members of a full run",
    // 2. A sum begins at the same time in every run.
    not products.any(product => product.could_sum_earlier_hours()),
    "has a sum whose first hour is less than its step, so older runs would add earlier hours",
    // 3. A period has file_hours to go by.
    file_hours is not none or products.all(product => product.period is none),
    "has a product with a period, but no file_hours",
    // 4. The cycle's own run fits each period.
    products.all(product => product.period is none or product.fits(0, file_hours)),
    "has a period that doesn't end at one of the file_hours, or begin at 0 or one of them",
    // 5. A running total is only summed, and only over a period.
    products.all(product => product.is_sum_over_period() or not running_totals.has(product.field)),
    "has a product of one of the running_totals that isn't a sum over a period",
    // 6. No running total is misspelled.
    running_totals.all((field, _) => products.any(product => product.field == field)),
    "has a field in running_totals that no product uses",
    // 7. missing_value isn't null.
    missing_value is not some(none), "has a missing_value that isn't a number",
    // 8. The cycle's own run fits each product with hours.
    products.all(product => product.hours is none or product.fits(0, file_hours)),
    "has a sum whose hours don't match the file_hours, from a step before its first to its last"

pub type Members = Int where 1 <= it <= 10_000

pub type MissingValue = F64 where -1e9 <= it <= 1e9, "must be a number from -1e9 to 1e9"

// What a file has where it has no value. It's rounded just as a file's numbers are.
pub fn Config.mark(self) -> Reading? {
  some(some(number)) = @missing_value else return none
  forecasts.nearest_reading(number) else panic("it's within a reading's range")
}

// The hours of a run that the model writes a file for.
pub type FileHours = List<Span>
  where it.size > 0, "can't be empty",
    (every at in 1..it.size { it[at - 1].last < it[at].first }),
    "must have each span begin after the last one ends"

pub fn has_file(file_hours: FileHours?, hour: Int) -> Bool {
  file_hours is some(spans) and spans.any(span => span.has(hour))
}

// Whether none of a run's files has rain from both sides of this hour.
fn is_boundary(file_hours: FileHours?, hour: Int) -> Bool {
  hour <= 0 or has_file(file_hours, hour)
}

pub type Products = List<Product> where has_distinct_names(it), "must have different names"

fn has_distinct_names(products: [Product]) -> Bool {
  Set.of(products.map(product => product.name)).size == products.size
}

pub data Product {
  name: Name,
  field: Name,
  over_hours: OverHours,
  over_members: OverMembers,
  cycles: Cycles,
  hours: Span?,
  period: Period?,
  deadline: Delay,
  min_members: Count,
  reissue_gain: Count,  // how many more members justify another issue
  max_run_age_hours: Hour = max_hour,
} where (hours is none) != (period is none), "must have either hours or a period, and not both"

pub type Coverage = hours(Span) | period(Period)

pub fn Product.coverage(self) -> Coverage {
  if @hours is some(span) { return :hours(span) }
  :period(@period else panic("it has one or the other"))
}

// The time that a product covers, in hours after its cycle or the start of a run. It may begin
// before that.
pub data Window { begin: Int, end: Int }

// A file holds the step before its hour, so `hours` begin a step before their first.
pub fn Product.window(self) -> Window {
  match @coverage() {
    :hours(span) => Window { begin: span.first - span.step, end: span.last }
    :period(period) => Window { begin: period.from, end: period.to }
  }
}

// The same time, as it's counted by a run that started `age` hours before the cycle.
pub fn Window.in_run(self, age: Int) -> Window { Window { begin: @begin + age, end: @end + age } }

// Whether a run that started `age` hours before the cycle has the files to cover the product's
// time.
pub fn Product.fits(self, age: Int, file_hours: FileHours?) -> Bool {
  Window { begin, end } = @window().in_run(age)
  if (age < 0 and begin < 0) or end > max_hour { return false }
  match @coverage() {
    :period(_) => is_boundary(file_hours, begin) and is_boundary(file_hours, end)
    :hours(span) => {
      if @over_hours is not :sum or file_hours is none { return true }

      // A sum needs the run's files to be at just its own hours.
      for hour in max(begin, 0) + 1..end + 1 {
        if has_file(file_hours, hour) != span.has(hour - age) { return false }
      }

      is_boundary(file_hours, begin)
    }
  }
}

fn Product.is_sum_over_period(self) -> Bool { @over_hours is :sum and @period is not none }

// A sum that begins before its cycle would have rain from then only in an older run. This isn't a
// rule of Product, since a saved issue has to be read whatever its settings were.
fn Product.could_sum_earlier_hours(self) -> Bool {
  @over_hours is :sum and @window().begin < 0 and @max_run_age_hours > 0
}

// The hours of the day, in UTC, that a product is made for.
pub type Cycles = List<time.Hour> where it.size > 0, "can't be empty"

// A time after a cycle.
pub type Delay = time.NanoDuration
  where 0s <= it.duration() <= 1h * max_hour, "must be from 0s to a year"

// Evenly spaced hours, after a product's cycle or the start of a run.
pub data Span { first: Hour, last: Hour, step: Step }
  where first <= last and (last - first) % step == 0, "must reach last from first in whole steps"

fn Span.has(self, hour: Int) -> Bool { @first <= hour <= @last and (hour - @first) % @step == 0 }

// The time between two hours, whichever files it takes to cover it.
pub data Period { from: Hour, to: Hour } where from < to, "must have from below to"

pub type Step = Int where 1 <= it <= max_hour

pub Config is Json
