// One member's values over the grid, where some points may have none.
import bitset { BitSet }
import ./forecasts { Amount }

// Every member's layer is held at once, and lists of optionals would take more memory.
pub type Layer { values: List<Amount>, missing: BitSet }

pub fn Layer.of(points: [Amount?]) -> Layer {
  claim result.size() == points.size and every point, found in points { result.at(point) == found }

  var values = List.filled(points.size, Amount.units(0)), missing = BitSet.new()
  for point, found in points {
    invariant values.size == points.size and every other in 0..points.size {
      missing.has(other) == (other < point and points[other] is none)
        and if other < point and points[other] is some(value) { values[other] == value }
    }

    if found is some(value) { values[point] = value } else { missing.add(point) }
  }

  Layer { values, missing }
}

pub fn Layer.size(self) -> Size { @values.size }

pub fn Layer.at(self, point: Size) -> Amount? {
  if @missing.has(point) { none } else { @values[point] }
}
