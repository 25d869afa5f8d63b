// One member's values over the grid, where some points may have none.
import bitset { BitSet }
import ./forecasts { Amount }

// Every member's layer is held at once, and lists of optionals would take more memory.
pub type Layer { values: List<Amount>, missing: BitSet }

pub fn Layer.of(points: [Amount?]) -> Layer {
  var values = List.filled(points.size, Amount.units(0)), missing = BitSet.new()
  for point, found in points {
    if found is some(value) { values[point] = value } else { missing.add(point) }
  }

  Layer { values, missing }
}

pub fn Layer.size(self) -> Size { @values.size }

pub fn Layer.at(self, point: Size) -> Amount? {
  if @missing.has(point) { none } else { @values[point] }
}
