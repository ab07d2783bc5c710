// Fills a shape's core, which is wherever the inner curve's turns around a spot don't come to zero.
part lemmas/fill

import ./layer { Band, Layer, Sample, Samples, opaque, sample_spacing, sample_x, samples_per_pixel }
import ./mesh { Mesh, spoke_after }
import ./outline { Point, units_per_pixel }
import ./picture { area, crossing, is_in_core, winding }
import ./pixel_set { PixelSet, Run }

// How many times the outline winds around each of a pixel's samples. The sweep's sums wrap, to save
// a check, but a Mesh has too few edges for that to matter.
type Windings = [i32; samples_per_pixel]
const unwound: Windings = [0; samples_per_pixel]

// Scratch space, which is blank between fills. `deltas` has how each sample's winding differs from
// that of the same sample in the pixel to its left, and `crossed` has the pixels where any may.
pub type Filler { deltas: List<Windings>, crossed: PixelSet }

pub spec fn Filler.is_blank(self) -> Bool {
  opaque
  @is_marked() and @crossed.is_empty()
}

pub fn Filler.new(size: Size) -> Filler {
  claim result.is_blank()

  Filler { deltas: List.filled(size, unwound), crossed: PixelSet(size) }
}

pub fn Filler.fill(edit self, shape: Mesh, band: Band, edit onto: Layer) {
  proved require @is_blank()

  claim @is_blank()

  // The core comes out solid, and nothing outside it changes.
  claim every sample: Sample {
    if band.has(sample) {
      onto.shows(band, sample)
        == if is_in_core(shape, sample) { opaque } else { (old onto).shows(band, sample) }
    }
  }

  @trace(shape, band)
  proof deltas_add_up_to_windings(self, shape, band)
  @sweep(edit onto)
}

inline fn Filler.trace(edit self, shape: Mesh, band: Band) {
  proved require @is_blank()

  claim @is_within(band), @has_traced(shape, band, shape.spokes.size)

  spec var done = 0
  var panels = shape.panels(band)
  while panels.next() is some((from, to)) {
    // Along each scanline, the deltas add up to the winding of the edges so far.
    invariant @has_traced(shape, band, done)

    proof missed_edges_add_nothing(self, shape, band, done, panels.done - 1)
    @cross(from.inner, to.inner, band)
    spec done = panels.done
  }
}

// A scanline is a row of samples. Returns the first that's at or below `y`.
fn scanline_from(y: Int) -> Int { (y + sample_spacing / 2 - 1).floor_div(sample_spacing) }

// On each scanline that an edge crosses, changes the winding of the first sample at or after it.
inline fn Filler.cross(edit self, from: Point, to: Point, band: Band) {
  proved require @is_within(band)

  claim @is_within(band), @adds_edge(old self, from, to, band)

  first = max(scanline_from(min(from.y, to.y)), Int(band.top) * samples_per_pixel)
  end = min(scanline_from(max(from.y, to.y)), Int(band.bottom) * samples_per_pixel)
  if first >= end { return }

  (upper, lower, delta) = if from.y < to.y { (from, to, i32(1)) } else { (to, from, i32(-1)) }
  for scanline in first..end {
    invariant every sample: Sample {
      if is_in_row(band, sample) {
        is_done = first <= sample.row * samples_per_pixel + sample.k < scanline
        is_passed = sample.column == band.width or is_at_or_after(upper, lower, sample)
        @sum_to(band, sample)
          == (old self).sum_to(band, sample) + if is_done and is_passed { delta } else { 0 }
      }
    }

    (row, k) = (scanline / samples_per_pixel, scanline % samples_per_pixel)
    @add_delta(band, first_column(upper, lower, row, k).clamp(0, band.width), row, k, delta)
  }
}

// Returns the first column whose sample `k` is on an edge's line, or to its right.
inline fn first_column(upper: Point, lower: Point, row: Int, k: Int) -> Int {
  proved require upper.y < lower.y

  claim every sample: Sample {
    if sample.row == row and sample.k == k {
      (sample.column >= result) == is_at_or_after(upper, lower, sample)
    }
  }

  (dx, dy) = (lower.x - upper.x, lower.y - upper.y)
  y = row * units_per_pixel + layer.sample_y(k)
  ((upper.x - sample_x(k)) * dy + (y - upper.y) * dx).ceil_div(units_per_pixel * dy)
}

inline fn Filler.add_delta(edit self, band: Band, column: Int, row: Int, k: Int, delta: i32) {
  proved require @is_within(band), 0 <= column <= band.width, band.top <= row < band.bottom

  claim @is_within(band)
  claim every sample: Sample {
    if is_in_row(band, sample) {
      is_after = sample.row == row and sample.k == k and sample.column >= column
      @sum_to(band, sample) == (old self).sum_to(band, sample) + if is_after { delta } else { 0 }
    }
  }

  pixel = band.pixel(column, row)
  @deltas[pixel][k] += delta
  proof windings_follow_a_delta(old @deltas, @deltas, pixel, k, delta)
  @crossed.add(pixel)
}

// The outline is closed, so each row's deltas add up to zero, and one pass can cover all the rows.
simd fn Filler.sweep(edit self, edit onto: Layer) {
  proved require @is_marked(), is_closed(@deltas)

  claim @is_blank()
  claim every pixel: Int {
    every k in 0..samples_per_pixel {
      onto.at(pixel, k)
        == if is_wound(old @deltas, pixel, k) { opaque } else { (old onto).at(pixel, k) }
    }
  }

  var windings = unwound, done: Size = 0
  for Run { start, end } in @crossed.runs() {
    invariant _rest.set == @crossed, _rest.done == done
    invariant is_summed_to(done, windings, @deltas, old @deltas),
      is_filled_to(done, onto, old onto, old @deltas)

    proof uncrossed_run_is_even(old self, done, start)
    cover(done, start, windings, edit onto)
    for pixel in start..end {
      invariant is_summed_to(pixel, windings, @deltas, old @deltas),
        is_filled_to(pixel, onto, old onto, old @deltas)

      windings = plus(windings, replace(edit @deltas[pixel], unwound))
      samples = inside(windings)
      onto.paint(pixel, pixel + 1, _ => samples)
    }

    done = end
  }

  proof uncrossed_run_is_even(old self, done, max(done, @deltas.size))
  @crossed.clear()
}

inline fn plus(windings: Windings, deltas: Windings) -> Windings {
  claim every k in 0..samples_per_pixel { result[k] == windings[k] +% deltas[k] }

  var sums = windings
  for k in 0..samples_per_pixel { sums[k] = windings[k] +% deltas[k] }
  sums
}

// Paints a run that no edge crosses. It's only partly covered where an edge runs along it.
inline fn cover(start: Size, end: Size, windings: Windings, edit onto: Layer) {
  claim every pixel: Int {
    every k in 0..samples_per_pixel {
      onto.at(pixel, k)
        == if start <= pixel < end and windings[k] != 0 { opaque } else { (old onto).at(pixel, k) }
    }
  }

  covered = covered_bits(windings)
  if covered == all_covered {
    onto.paint_solid(start, end)
  } else if covered != 0 {
    samples = inside(windings)
    onto.paint(start, end, _ => samples)
  }
}

const all_covered = (1 << samples_per_pixel) - 1

inline fn covered_bits(windings: Windings) -> u32 {
  claim if result == all_covered {
    every k in 0..samples_per_pixel { windings[k] != 0 }
  }

  claim if result == 0 {
    every k in 0..samples_per_pixel { windings[k] == 0 }
  }

  var covered: u32 = 0
  for k in 0..samples_per_pixel {
    covered |= if windings[k] != 0 { u32(1) << k } else { 0 }
  }

  covered
}

inline fn inside(windings: Windings) -> Samples {
  claim every k in 0..samples_per_pixel {
    result[k] == if windings[k] != 0 { opaque } else { 0 }
  }

  var samples = [u16(0); samples_per_pixel]
  for k in 0..samples_per_pixel {
    samples[k] = if windings[k] != 0 { opaque } else { 0 }
  }

  samples
}
