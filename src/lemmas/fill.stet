// Why a running sum of the deltas gives each sample's winding.
part of fill

spec fn delta_at(deltas: [Windings], pixel: Int, k: Int) -> Int {
  if 0 <= pixel < deltas.size and 0 <= k < samples_per_pixel { deltas[pixel][k] } else { 0 }
}

spec fn sum_before(deltas: [Windings], end: Int, k: Int) -> Int {
  if end <= 0 {
    0
  } else {
    sum_before(deltas, end - 1, k) + delta_at(deltas, end - 1, k)
  }
}

spec fn Filler.is_marked(self) -> Bool {
  every pixel: Int {
    every k in 0..samples_per_pixel { delta_at(@deltas, pixel, k) == 0 or @crossed.holds(pixel) }
  }
}

spec fn Filler.is_within(self, band: Band) -> Bool {
  opaque
  @is_marked() and every pixel: Int {
    pixel < band.row_start(band.bottom) or not @crossed.holds(pixel)
  }
}

// Unlike `Band.has`, this takes in each row's spare pixel.
spec fn is_in_row(band: Band, sample: Sample) -> Bool {
  0 <= sample.column <= band.width
    and band.top <= sample.row < band.bottom
    and 0 <= sample.k < samples_per_pixel
}

// The sum of a scanline's deltas, up to and including a sample's.
spec fn Filler.sum_to(self, band: Band, sample: Sample) -> Int {
  opaque
  start = band.row_start(sample.row)
  sum_before(@deltas, start + sample.column + 1, sample.k) - sum_before(@deltas, start, sample.k)
}

spec fn is_at_or_after(upper: Point, lower: Point, sample: Sample) -> Bool {
  area(upper, lower, sample.x(), sample.y()) <= 0
}

// Every edge passes to the left of a spare pixel, so its sum only depends on where a path ends.
spec fn descent(from: Point, to: Point, sample: Sample) -> Int {
  Int(to.y > sample.y()) - Int(from.y > sample.y())
}

spec fn Filler.adds_edge(self, earlier: Filler, from: Point, to: Point, band: Band) -> Bool {
  every sample: Sample {
    if is_in_row(band, sample) {
      @sum_to(band, sample) - earlier.sum_to(band, sample)
        == if sample.column < band.width {
          crossing(from, to, sample)
        } else {
          descent(from, to, sample)
        }
    }
  }
}

spec fn expected_sum(shape: Mesh, band: Band, edges: Int, sample: Sample) -> Int {
  require 0 <= edges <= shape.spokes.size

  if sample.column < band.width or edges == 0 { return winding(shape, edges, sample) }
  descent(shape.spokes[0].inner, spoke_after(shape.spokes, edges - 1).inner, sample)
}

spec fn Filler.has_traced(self, shape: Mesh, band: Band, edges: Int) -> Bool {
  opaque
  0 <= edges <= shape.spokes.size and every sample: Sample {
    if is_in_row(band, sample) {
      @sum_to(band, sample) == expected_sum(shape, band, edges, sample)
    }
  }
}

proof fn windings_follow_a_delta(
  earlier: [Windings],
  deltas: [Windings],
  at: Int,
  lane: Int,
  delta: Int,
) {
  require at >= 0
  require every pixel in 0..max(deltas.size, earlier.size) {
    every k in 0..samples_per_pixel {
      delta_at(deltas, pixel, k)
        == delta_at(earlier, pixel, k) + if pixel == at and k == lane { delta } else { 0 }
    }
  }

  require at < deltas.size

  claim every end: Int {
    every k in 0..samples_per_pixel {
      sum_before(deltas, end, k)
        == sum_before(earlier, end, k) + if at < end and k == lane { delta } else { 0 }
    }
  }
}

proof fn uncrossed_run_is_even(filler: Filler, start: Int, end: Int) {
  require filler.is_marked(), every pixel in start..end { not filler.crossed.holds(pixel) }

  claim every pixel: Int {
    every k in 0..samples_per_pixel {
      if start <= pixel and (pixel <= end or end >= filler.deltas.size) {
        sum_before(filler.deltas, pixel, k) == sum_before(filler.deltas, start, k)
      }
    }
  }
}

proof fn missed_edges_add_nothing(filler: Filler, shape: Mesh, band: Band, start: Int, end: Int) {
  require 0 <= start <= end <= shape.spokes.size, filler.has_traced(shape, band, start)
  require every at in start..end { shape.panel_misses(at, band) }

  claim filler.has_traced(shape, band, end)

  if start < end {
    missed_edges_add_nothing(filler, shape, band, start, end - 1)
    prove shape.panel_misses(end - 1, band)
  }
}

spec fn is_closed(deltas: [Windings]) -> Bool {
  every k in 0..samples_per_pixel { sum_before(deltas, deltas.size, k) == 0 }
}

spec fn wrapped(sum: Int) -> Int { (sum + (1 << 31)).floor_mod(1 << 32) - (1 << 31) }

spec fn is_wound(deltas: [Windings], pixel: Int, k: Int) -> Bool {
  wrapped(sum_before(deltas, pixel + 1, k)) != 0
}

proof fn rows_start_unwound(filler: Filler, shape: Mesh, band: Band, row: Int, k: Int) {
  require filler.has_traced(shape, band, shape.spokes.size)
  require band.top <= row <= band.bottom, 0 <= k < samples_per_pixel

  claim sum_before(filler.deltas, band.row_start(row), k) == 0

  if row > band.top {
    rows_start_unwound(filler, shape, band, row - 1, k)
    prove filler.sum_to(band, Sample { column: band.width, row: row - 1, k }) == 0
  }
}

proof fn deltas_add_up_to_windings(filler: Filler, shape: Mesh, band: Band) {
  require filler.is_within(band), filler.has_traced(shape, band, shape.spokes.size)

  claim filler.is_marked(), is_closed(filler.deltas)
  claim every sample: Sample {
    if band.has(sample) {
      is_wound(filler.deltas, band.row_start(sample.row) + sample.column, sample.k)
        == is_in_core(shape, sample)
    }
  }

  prove every k in 0..samples_per_pixel {
    sum_before(filler.deltas, filler.deltas.size, k) == 0
  } by {
    rows_start_unwound(filler, shape, band, band.bottom, k)
  }
}

// Whether the deltas before `end` have been added to `windings`, and wiped.
spec fn is_summed_to(
  end: Int,
  windings: Windings,
  deltas: [Windings],
  earlier: [Windings],
) -> Bool {
  (every k in 0..samples_per_pixel { windings[k] == wrapped(sum_before(earlier, end, k)) })
    and every pixel: Int {
      every k in 0..samples_per_pixel {
        delta_at(deltas, pixel, k) == if pixel < end { 0 } else { delta_at(earlier, pixel, k) }
      }
    }
}

spec fn is_filled_to(end: Int, onto: Layer, earlier: Layer, deltas: [Windings]) -> Bool {
  every pixel: Int {
    every k in 0..samples_per_pixel {
      onto.at(pixel, k)
        == if pixel < end and is_wound(deltas, pixel, k) { opaque } else { earlier.at(pixel, k) }
    }
  }
}
