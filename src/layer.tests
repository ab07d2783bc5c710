test "no two samples share a column or a diagonal, and they balance at the center" {
  places = List.filled_by(16, k => (sample_x(k), sample_y(k)))
  slope = each(-1, 0, 1)
  expect Set.of(places.map(((x, y)) => x + slope * y)).size == 16
  expect places.map(((x, y)) => (256 - x, 256 - y)) == places.reversed()
}

test "each sample keeps its strongest coat of paint" (coats: List<Samples>) {
  var layer = Layer(3)
  layer.paint_solid(0, 1)
  for coat in coats { layer.paint(0, 2, _ => coat) }
  expect layer.samples_at(0) == [opaque; 16] and layer.samples_at(2) == [0; 16]
  for k in 0..16 {
    expect layer.samples_at(1)[k] == (coats.map(coat => coat[k]).max() else 0)
  }

  layer.clear()
  for pixel in 0..3 { expect layer.samples_at(pixel) == [0; 16] }
}
