// The opacity of a few rows of the picture at one instant, sampled 16 times in each pixel. Paint
// can only raise a sample to its own opacity, which is what keeps folds from doubling up. A cut
// can only lower one, in the same way.
part patch, lemmas/patch

import ./fade { Opacity, full_opacity }
import ./outline { units_per_pixel }
import ./picture { dimmed, left_by }
import ./pixel_set { PixelSet, Run, is_in_any }

pub const opaque: u16 = 65_535
pub const samples_per_pixel = 16

// A pixel's samples from top to bottom. They fill one 32-byte vector.
pub type Samples = [u16; samples_per_pixel]

// The samples stand on a 16 by 16 grid, and no two share a row, a column or a diagonal. So an edge
// along any of those passes them one at a time. The pattern is symmetric about the pixel's center.
const sample_columns: [u8; 16] = [7, 3, 11, 15, 1, 6, 10, 13, 2, 5, 9, 14, 0, 4, 12, 8]
pub const sample_spacing = units_per_pixel / samples_per_pixel

// These are measured from the pixel's top left corner.
pub fn sample_x(k: Int) -> Int { Int(sample_columns[k]) * sample_spacing + sample_spacing / 2 }
pub fn sample_y(k: Int) -> Int { k * sample_spacing + sample_spacing / 2 }

// Some whole rows of the picture, from `top` up to but not including `bottom`.
pub data Band { width: u16, top: u16, bottom: u16 } where top <= bottom

// Sample `k` of one of the picture's pixels.
pub spec data Sample { column: Int, row: Int, k: Int }

pub spec fn Sample.x(self) -> Int {
  opaque

  claim 8 <= result - @column * units_per_pixel <= 248

  cell = sample_columns.get(@k) else 0
  @column * units_per_pixel + cell * sample_spacing + sample_spacing / 2
}

pub spec fn Sample.y(self) -> Int {
  @row * units_per_pixel + @k * sample_spacing + sample_spacing / 2
}

pub spec fn Band.has(self, sample: Sample) -> Bool {
  0 <= sample.column < @width and @top <= sample.row < @bottom and 0 <= sample.k < samples_per_pixel
}

// Each row has one spare pixel at its end, which stands for everything to the right of the picture.
pub spec fn Band.row_start(self, row: Int) -> Int {
  opaque

  claim (result >= 0) == (row >= @top), (result == 0) == (row == @top)

  (row - @top) * (@width + 1)
}

pub proof fn rows_are_apart(band: Band, row: Int, later: Int) {
  about band.row_start(row), band.row_start(later)

  claim if row < later { band.row_start(row) + band.width < band.row_start(later) }
  claim if row + 1 == later {
    band.row_start(row) + band.width + 1 == band.row_start(later)
  }
}

pub fn Band.pixel(self, column: Int, row: Int) -> Size {
  claim result == @row_start(row) + column

  (row - @top) * (Int(@width) + 1) + column
}

pub fn Band.size(self) -> Size { @pixel(0, @bottom) }

// A pixel that's in `solid` is opaque whatever its samples say. One that's in neither set is clear.
pub type Layer {
  pub readonly samples: List<Samples>,
  pub readonly painted: PixelSet,
  pub readonly solid: PixelSet,
}
  claim every pixel, samples in @samples {
    @painted.holds(pixel) or every k in 0..samples_per_pixel { samples[k] == 0 }
  }

// The opacity of a pixel's sample `k`.
pub spec fn Layer.at(self, pixel: Int, k: Int) -> Int {
  opaque

  claim 0 <= result <= opaque

  if not (0 <= k < samples_per_pixel) { return 0 }
  if @solid.holds(pixel) { return opaque }
  if 0 <= pixel < @samples.size { @samples[pixel][k] } else { 0 }
}

pub spec fn Layer.shows(self, band: Band, sample: Sample) -> Int {
  @at(band.row_start(sample.row) + sample.column, sample.k)
}

pub spec fn Layer.total(self, pixel: Int) -> Int {
  opaque
  range_list(0, samples_per_pixel).sum(k => @at(pixel, k))
}

pub spec fn Layer.is_clear(self) -> Bool {
  every pixel: Int {
    every k in 0..samples_per_pixel { @at(pixel, k) == 0 }
  }
}

pub fn Layer.new(size: Size) -> Layer {
  claim result.is_clear()

  samples = List.filled(size, [u16(0); samples_per_pixel])
  Layer { samples, painted: PixelSet(size), solid: PixelSet(size) }
}

pub inline fn Layer.samples_at(self, pixel: Size) -> Samples {
  if @solid.has(pixel) { [opaque; samples_per_pixel] } else { @samples[pixel] }
}

pub inline fn strongest(a: Samples, b: Samples) -> Samples {
  // Where two coats of paint overlap, the result is one of them, and it's as opaque as both.
  claim every k in 0..samples_per_pixel { result[k] == a[k] or result[k] == b[k] }
  claim every k in 0..samples_per_pixel { result[k] >= a[k] and result[k] >= b[k] }

  var stronger = a
  for k in 0..samples_per_pixel { stronger[k] = max(a[k], b[k]) }
  stronger
}

inline fn weakest(a: Samples, b: Samples) -> Samples {
  claim every k in 0..samples_per_pixel { result[k] == min(a[k], b[k]) }

  var weaker = a
  for k in 0..samples_per_pixel { weaker[k] = min(a[k], b[k]) }
  weaker
}

// Paints a run of pixels. `shade` is given each one's distance from the start.
pub inline fn Layer.paint(edit self, start: Size, end: Size, shade: fn(Int) -> Samples) {
  claim every pixel: Int {
    every k in 0..samples_per_pixel {
      coat = if start <= pixel < end { shade(pixel - start)[k] } else { 0 }
      @at(pixel, k) == max((old self).at(pixel, k), coat)
    }
  }

  @painted.add_run(start, end)
  for i, edit pixel in @samples[start..end] { pixel = strongest(pixel, shade(i)) }
}

pub fn Layer.paint_solid(edit self, start: Size, end: Size) {
  claim every pixel: Int {
    every k in 0..samples_per_pixel {
      @at(pixel, k) == if start <= pixel < end { opaque } else { (old self).at(pixel, k) }
    }
  }

  @solid.add_run(start, end)
}

// Paints what another layer shows, at some opacity.
pub simd fn Layer.add(edit self, shape: Layer, opacity: Opacity) {
  claim every pixel: Int {
    every k in 0..samples_per_pixel {
      @at(pixel, k) == max((old self).at(pixel, k), dimmed(shape.at(pixel, k), opacity))
    }
  }

  proof picture.core_is_strongest(opacity)
  core = dim([opaque; samples_per_pixel], opacity)
  for Run { start, end } in shape.solid.runs() {
    invariant every pixel: Int {
      every k in 0..samples_per_pixel {
        is_done = pixel < _rest.done and shape.solid.holds(pixel)
        @at(pixel, k) == max(
          (old self).at(pixel, k),
          if is_done { dimmed(shape.at(pixel, k), opacity) } else { 0 },
        )
      }
    }

    @paint(start, end, _ => core)
  }

  for Run { start, end } in shape.painted.runs() {
    invariant every pixel: Int {
      every k in 0..samples_per_pixel {
        is_done = pixel < _rest.done or shape.solid.holds(pixel)
        @at(pixel, k) == max(
          (old self).at(pixel, k),
          if is_done { dimmed(shape.at(pixel, k), opacity) } else { 0 },
        )
      }
    }

    pixels = shape.samples[start..end]
    @paint(start, end, i => dim(pixels[i], opacity))
  }
}

inline fn dim(samples: Samples, opacity: Opacity) -> Samples {
  claim every k in 0..samples_per_pixel { result[k] == dimmed(samples[k], opacity) }

  var levels = samples
  for k in 0..samples_per_pixel { levels[k] = nearest_level(Int(samples[k]) * opacity) }
  levels
}

// Lowers each sample to one minus what another layer shows, at some opacity.
pub simd fn Layer.cut(edit self, shape: Layer, opacity: Opacity) {
  claim every pixel: Int {
    every k in 0..samples_per_pixel {
      @at(pixel, k) == min((old self).at(pixel, k), left_by(shape.at(pixel, k), opacity))
    }
  }

  proof picture.core_is_strongest(opacity)
  core = remainder([opaque; samples_per_pixel], opacity)
  for Run { start, end } in shape.solid.runs() {
    invariant every pixel: Int {
      every k in 0..samples_per_pixel {
        is_done = pixel < _rest.done and shape.solid.holds(pixel)
        @at(pixel, k) == min(
          (old self).at(pixel, k),
          if is_done { left_by(shape.at(pixel, k), opacity) } else { opaque },
        )
      }
    }

    if opacity == full_opacity { @erase(start, end) } else { @lower(start, end, _ => core) }
  }

  for Run { start, end } in shape.painted.runs() {
    invariant every pixel: Int {
      every k in 0..samples_per_pixel {
        is_done = pixel < _rest.done or shape.solid.holds(pixel)
        @at(pixel, k) == min(
          (old self).at(pixel, k),
          if is_done { left_by(shape.at(pixel, k), opacity) } else { opaque },
        )
      }
    }

    pixels = shape.samples[start..end]
    @lower(start, end, i => remainder(pixels[i], opacity))
  }
}

inline fn remainder(samples: Samples, opacity: Opacity) -> Samples {
  claim every k in 0..samples_per_pixel { result[k] == left_by(samples[k], opacity) }

  var levels = samples
  for k in 0..samples_per_pixel {
    levels[k] = nearest_level(Int(opaque) * full_opacity - Int(samples[k]) * opacity)
  }

  levels
}

// The opposite of `paint`: no sample of the run is left above what `ceiling` gives.
inline fn Layer.lower(edit self, start: Size, end: Size, ceiling: fn(Int) -> Samples) {
  require end <= @samples.size

  claim every pixel: Int {
    every k in 0..samples_per_pixel {
      limit = if start <= pixel < end { ceiling(pixel - start)[k] } else { opaque }
      @at(pixel, k) == min((old self).at(pixel, k), limit)
    }
  }

  @painted.add_run(start, end)
  for pixel in start..end {
    invariant @samples.size == old @samples.size
    invariant every other, samples in @samples {
      every k in 0..samples_per_pixel {
        samples[k]
          == if start <= other < pixel {
            min((old self).at(other, k), ceiling(other - start)[k])
          } else {
            (old @samples)[other][k]
          }
      }
    }

    @samples[pixel] = weakest(@samples_at(pixel), ceiling(pixel - start))
  }

  @solid.remove_run(start, end)
}

// This marks no pixel as painted, so the film spends no time inside a hole.
inline fn Layer.erase(edit self, start: Size, end: Size) {
  claim every pixel: Int {
    every k in 0..samples_per_pixel {
      @at(pixel, k) == if start <= pixel < end { 0 } else { (old self).at(pixel, k) }
    }
  }

  @samples[start..end].fill([0; samples_per_pixel])
  @solid.remove_run(start, end)
}

// Rounds a level that has been multiplied by an Opacity.
inline fn nearest_level(product: Int) -> u16 { u16((product + full_opacity / 2) / full_opacity) }

pub fn Layer.clear(edit self) {
  claim @is_clear()

  for Run { start, end } in @painted.runs() {
    invariant every pixel, samples in @samples {
      (pixel >= _rest.done and @painted.holds(pixel))
        or every k in 0..samples_per_pixel { samples[k] == 0 }
    }

    @samples[start..end].fill([0; samples_per_pixel])
  }

  @painted.clear()
  @solid.clear()
}
