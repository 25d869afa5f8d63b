// The arithmetic at one grid point: first over each member's hours, and then over the members.
import json { Json }
import ./forecasts { Amount, Reading }

pub type OverHours = sum | min | max

pub type Percent = Int where 0 <= it <= 100

pub type OverMembers = mean | percentile(Percent) | chance_above(Amount) | chance_below(Amount)

pub OverHours is Json
pub OverMembers is Json

// If any hour has no value, nor do the hours together.
pub fn OverHours.combine(self, earlier: Amount?, reading: Reading?) -> Amount? {
  (so_far, next) = (try earlier, try reading)
  match self {
    :sum => so_far + next
    :min => min(so_far, next)
    :max => max(so_far, next)
  }
}

// `values` has one value for each member.
pub fn OverMembers.of(self, values: [Amount]) -> Amount {
  require values.size > 0
  claim if every value in values { value >= 0 } { result >= 0 }

  match self {
    :mean => mean(values)
    :percentile(percent) => percentile(values, percent)
    :chance_above(limit) => share(values.count(value => value > limit), values.size)
    :chance_below(limit) => share(values.count(value => value < limit), values.size)
  }
}

// A half is rounded away from zero.
fn mean(values: [Amount]) -> Amount {
  require values.size > 0

  // It's within half a millionth of the exact mean.
  claim -values.size
    <= 2 * (result.units * values.size - values.sum(value => value.units))
    <= values.size

  var total = i128(0)
  for value in values { total += value.units }
  half = values.size / 2
  Amount.units(Int((if total < 0 { total - half } else { total + half }) / values.size))
}

// The lowest member's value that at least this percentage of the members are at or below.
fn percentile(values: [Amount], percent: Percent) -> Amount {
  require values.size > 0
  claim values.has(result)
  claim values.count(value => value <= result) * 100 >= percent * values.size
  claim values.count(value => value < result) * 100 < max(percent * values.size, 1)

  rank = max((values.size * percent).ceil_div(100), 1)
  values.sorted()[rank - 1]
}

fn share(part: Int, whole: Int) -> Amount {
  Amount.from_ratio(part, whole, :half_up) else panic("a share is from 0 to 1")
}
