test "no two samples share a column or a diagonal, and they balance at the center" {
  places = List.filled_by(16, k => (sample_x(k), sample_y(k)))
  slope = each(-1, 0, 1)
  expect Set.of(places.map(((x, y)) => x + slope * y)).size == 16
  expect places.map(((x, y)) => (256 - x, 256 - y)) == places.reversed()
}

test "each sample keeps its strongest coat of paint" (coats: List<Samples>) {
  var layer = Layer(3)
  layer.paint_solid(0, 1)
  for coat in coats { layer.paint(0, 2, _ => coat) }
  expect layer.samples_at(0) == [opaque; 16] and layer.samples_at(2) == [0; 16]
  for k in 0..16 {
    expect layer.samples_at(1)[k] == (coats.map(coat => coat[k]).max() else 0)
  }

  layer.clear()
  for pixel in 0..3 { expect layer.samples_at(pixel) == [0; 16] }
}

// Of its nine pixels, those in one third are solid, those in the next are painted, and the rest are
// clear. `third` says which third a pixel is in.
fn layer_of_thirds(coat: Samples, third: fn(Int) -> Int) -> Layer {
  var layer = Layer(9)
  for pixel in 0..9 {
    if third(pixel) < 2 { layer.paint(pixel, pixel + 1, _ => coat) }
    if third(pixel) == 0 { layer.paint_solid(pixel, pixel + 1) }
  }

  layer
}

test "every kind of pixel can be added to every other, or cut from it" (
  coats: [Samples; 2],
  dim: Opacity,
) {
  opacity = each(0, dim, full_opacity)
  below = layer_of_thirds(coats[0], pixel => pixel % 3)
  shape = layer_of_thirds(coats[1], pixel => pixel / 3)
  var added = copy below, holed = copy below
  added.add(shape, opacity)
  holed.cut(shape, opacity)
  for pixel in 0..9 {
    for k, level in below.samples_at(pixel) {
      strength = F64(shape.samples_at(pixel)[k]) * F64(opacity) / F64(full_opacity)
      expect F64(added.samples_at(pixel)[k]) == max(F64(level), strength).round()
      expect F64(holed.samples_at(pixel)[k]) == min(F64(level), 65_535.0 - strength).round()
    }
  }
}

test "every kind of pixel can be lifted, and painted on every other" (coats: [Samples; 2]) {
  (start, end) = each((0, 9), (1, 7), (4, 4))
  whole = layer_of_thirds(coats[0], pixel => pixel / 3)
  below = layer_of_thirds(coats[1], pixel => pixel % 3)
  var rest = copy whole, patched = copy below, patch = Patch()
  patch.lift(edit rest, start, end)
  patch.paint(edit patched)
  for pixel in 0..9 {
    (shown, under, clear) = (whole.samples_at(pixel), below.samples_at(pixel), [u16(0); 16])
    expect (rest.samples_at(pixel), patched.samples_at(pixel))
      == if start <= pixel < end { (clear, strongest(shown, under)) } else { (shown, under) }
  }

  // What has been lifted once costs nothing to lift again.
  var second = Patch()
  second.lift(edit rest, start, end)
  expect second.is_empty()
}

test "a long run that's flat but for one pixel is lifted as it was" (coats: [Samples; 2]) {
  (size, odd) = (3 * piece_pixels, each(0, piece_pixels, piece_pixels + 1, 3 * piece_pixels - 1))
  var whole = Layer(size), patched = Layer(size), patch = Patch()
  whole.paint(0, size, i => coats[Int(i == odd)])
  patch.lift(edit whole, 1, size)
  patch.paint(edit patched)
  for pixel in 1..size {
    expect patched.samples_at(pixel) == coats[Int(pixel == odd)]
      and whole.samples_at(pixel) == [0; 16]
  }
}
