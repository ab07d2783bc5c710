// Fills a shape's core by the nonzero winding rule, so a core that loops over itself stays solid.
import ./layer { Band, Layer, Samples, opaque, sample_spacing, sample_x, samples_per_pixel }
import ./mesh { Mesh }
import ./outline { Point, units_per_pixel }
import ./pixel_set { PixelSet }

// How many times the outline winds around each of a pixel's samples. The sums wrap, since they're
// only compared with zero, and no outline that fits in memory winds 2^32 times.
type Windings = [i32; samples_per_pixel]
const unwound: Windings = [0; samples_per_pixel]

// Scratch space, which is blank between fills. `steps` has how each sample's winding differs from
// that of the same sample in the pixel to its left, and `crossed` has the pixels where any may.
pub type Filler { steps: List<Windings>, crossed: PixelSet }

pub fn Filler.new(size: Size) -> Filler {
  Filler { steps: List.filled(size, unwound), crossed: PixelSet(size) }
}

pub fn Filler.fill(edit self, shape: Mesh, band: Band, edit onto: Layer) {
  for (from, to) in shape.panels(band) { @cross(from.inner, to.inner, band) }
  @sweep(edit onto)
}

// A scanline is a row of samples. Returns the first that's at or below `y`.
fn scanline_from(y: Int) -> Int { (y + sample_spacing / 2 - 1).floor_div(sample_spacing) }

// On each scanline that an edge crosses, steps the winding of the first sample at or after it.
inline fn Filler.cross(edit self, from: Point, to: Point, band: Band) {
  first = max(scanline_from(min(from.y, to.y)), Int(band.top) * samples_per_pixel)
  end = min(scanline_from(max(from.y, to.y)), Int(band.bottom) * samples_per_pixel)
  if first >= end { return }

  (upper, lower, step) = if from.y < to.y { (from, to, i32(1)) } else { (to, from, i32(-1)) }
  (dx, dy) = (lower.x - upper.x, lower.y - upper.y)
  for scanline in first..end {
    k = scanline % samples_per_pixel
    y = scanline * sample_spacing + sample_spacing / 2
    column = ((upper.x - sample_x(k)) * dy + (y - upper.y) * dx).ceil_div(units_per_pixel * dy)
    pixel = band.pixel(column.clamp(0, band.width), scanline / samples_per_pixel)
    @steps[pixel][k] = @steps[pixel][k] +% step
    @crossed.add(pixel)
  }
}

// The outline is closed, so each row's steps add up to zero, and one pass can cover all the rows.
simd fn Filler.sweep(edit self, edit onto: Layer) {
  var windings = unwound, done: Size = 0
  for (start, end) in @crossed.runs() {
    cover(done, start, windings, edit onto)
    onto.paint(start, end, i => {
      for k in 0..samples_per_pixel { windings[k] = windings[k] +% @steps[start + i][k] }
      @steps[start + i] = unwound
      inside(windings)
    })

    done = end
  }

  @crossed.clear()
}

// Paints a run that no edge crosses. It's only partly covered where an edge runs along it.
inline fn cover(start: Size, end: Size, windings: Windings, edit onto: Layer) {
  var covered: u32 = 0
  for k in 0..samples_per_pixel {
    covered |= if windings[k] != 0 { u32(1) << k } else { 0 }
  }

  if covered.count_ones() == samples_per_pixel {
    onto.paint_solid(start, end)
  } else if covered != 0 {
    samples = inside(windings)
    onto.paint(start, end, _ => samples)
  }
}

inline fn inside(windings: Windings) -> Samples {
  var samples = [u16(0); samples_per_pixel]
  for k in 0..samples_per_pixel {
    samples[k] = if windings[k] != 0 { opaque } else { 0 }
  }

  samples
}
