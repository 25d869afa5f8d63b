test "a layer gives back what it was made of" (points: List<Amount?>) {
  layer = Layer.of(points)
  expect List.filled_by(layer.size(), point => layer.at(point)) == points
}
