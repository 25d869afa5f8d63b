// Running totals, which hold all that has fallen since their run began.
import ./forecasts { Amount, Reading }

// How far a total may dip from packing.
pub type Tolerance = F64 where 0 <= it < F64.infinity(), "must be a number from 0 up"

// How much a total changed at a point, if it has a value at both ends.
pub fn change_between(earlier: Reading?, later: Reading?) -> Amount? { (try later) - (try earlier) }

// What fell at a point whose total changed by this much. A dip is no rain.
pub fn sum_from(change: Amount) -> Amount {
  claim result >= 0 and if change >= 0 { result == change } else { result == 0 }

  max(change, 0)
}

// Whether a total that changed by this much has fallen by more than packing explains.
pub fn falls(change: Amount?, tolerance: Tolerance) -> Bool {
  known = change else return false

  // Values are rounded to six places, which can take a dip up to the next millionth. A tolerance
  // that's too large for an Amount is more than any dip.
  Amount.from_float(tolerance, :up) is some(limit) and known < -limit
}
