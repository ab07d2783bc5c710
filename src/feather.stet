// Shades the strip between a shape's two curves, a triangle at a time. Whether a sample is in a
// triangle is decided exactly, in integers. One that's on an edge is in the triangles on both
// sides, so there are no cracks, and a Layer doesn't mind its being painted twice.
import ./layer {
  Band, Layer, Samples, opaque, sample_spacing, sample_x, sample_y, samples_per_pixel,
}
import ./mesh { Mesh, Triangle, inner_level }
import ./outline { Point, units_per_pixel }
import ./shapes { Falloff }

const half_pixel = units_per_pixel / 2

// Along each axis, a sample is a whole number of these from its pixel's center.
const half_spacing = sample_spacing / 2

const offsets_x = offsets(sample_x)
const offsets_y = offsets(sample_y)

fn offsets(position: fn(Int) -> Int) -> [i8; samples_per_pixel] {
  var steps = [i8(0); samples_per_pixel]
  for k in 0..samples_per_pixel { steps[k] = i8((position(k) - half_pixel) / half_spacing) }
  steps
}

pub fn shade(shape: Mesh, band: Band, edit onto: Layer) {
  for (from, to) in shape.panels(band) {
    if from.inner == from.outer and to.inner == to.outer { continue }
    for triangle in mesh.triangles(from, to) {
      shade_triangle(triangle, shape.falloff, band, edit onto)
    }
  }
}

// The range of a Coordinate gives these, and they keep the loops below free of overflow checks.
type Slope = Int where -(1 << 29) <= it <= 1 << 29
type Line = Int where 0 <= it <= 1 << 17  // A column or a row.

// A linear function of position, with its value at the center of the picture's first pixel.
data Plane { per_x: Slope, per_y: Slope, origin: Int where -(1 << 56) <= it <= 1 << 56 }

// Twice the area of the triangle that a point makes with an edge. It's zero along the edge.
inline fn Plane.of_edge(from: Point, to: Point) -> Plane {
  (per_x, per_y) = (from.y - to.y, to.x - from.x)
  Plane { per_x, per_y, origin: per_x * (half_pixel - from.x) + per_y * (half_pixel - from.y) }
}

inline fn Plane.plus(self, other: Plane, times: Int) -> Plane {
  Plane {
    per_x: @per_x + other.per_x * times,
    per_y: @per_y + other.per_y * times,
    origin: @origin + other.origin * times,
  }
}

inline fn Plane.at_center(self, column: Line, row: Line) -> Int {
  @origin + @per_y * row * units_per_pixel + @per_x * units_per_pixel * column
}

// Returns how an edge's plane changes from a pixel's center to each sample, divided by
// `half_spacing`. The range of a Coordinate keeps that from wrapping.
inline fn Plane.edge_changes(self) -> [i32; samples_per_pixel] {
  (per_x, per_y) = (i32(@per_x), i32(@per_y))
  var changes = [i32(0); samples_per_pixel]
  for k in 0..samples_per_pixel {
    changes[k] = per_x *% i32(offsets_x[k]) +% per_y *% i32(offsets_y[k])
  }

  changes
}

// Returns the change that a sample needs to be on an edge or inside it. Every change is well
// within the range of an i32, so clamping to that doesn't alter a comparison.
inline fn Plane.least_change(self, column: Line, row: Line) -> i32 {
  i32((-@at_center(column, row).floor_div(half_spacing)).clamp(i32.min_value(), i32.max_value()))
}

// These are exact, as is their sum with the center's value, however thin a triangle is.
inline fn Plane.level_changes(self) -> [F64; samples_per_pixel] {
  (per_x, per_y) = (F64(@per_x * half_spacing), F64(@per_y * half_spacing))
  var changes = [0.0; samples_per_pixel]
  for k in 0..samples_per_pixel {
    changes[k] = per_x * F64(offsets_x[k]) + per_y * F64(offsets_y[k])
  }

  changes
}

// A line beside an edge, in columns. No pixel beyond it has a sample on the edge's inner side. An
// edge only limits one side, and the other's limit is infinite.
data Fence { left: F64, right: F64, per_row: F64 }

inline fn Plane.fence(self) -> Fence {
  far = F64.infinity()
  if @per_x == 0 { return Fence { left: -far, right: far, per_row: 0.0 } }

  // A pixel's corners are half a spacing beyond its samples, which is far more than rounding needs.
  highest = @origin + (@per_x.abs() + @per_y.abs()) * half_pixel
  scale = -1.0 / F64(@per_x)
  column = F64(highest) * scale / F64(units_per_pixel)
  Fence {
    left: if @per_x > 0 { column } else { -far },
    right: if @per_x < 0 { column } else { far },
    per_row: F64(@per_y) * scale,
  }
}

simd fn shade_triangle(triangle: Triangle, falloff: Falloff, band: Band, edit onto: Layer) {
  var [a, b, c] = triangle
  top = max(pixel_of(min(a.at.y, min(b.at.y, c.at.y))), band.top)
  bottom = min(pixel_of(max(a.at.y, max(b.at.y, c.at.y))) + 1, band.bottom)
  left = max(pixel_of(min(a.at.x, min(b.at.x, c.at.x))), 0)
  right = min(pixel_of(max(a.at.x, max(b.at.x, c.at.x))) + 1, band.width)
  area = (b.at.x - a.at.x) * (c.at.y - a.at.y) - (b.at.y - a.at.y) * (c.at.x - a.at.x)
  if area == 0 or top >= bottom or left >= right { return }
  if area < 0 { swap(edit b, edit c) }

  // Each edge's plane is the weight of the corner that it faces.
  (bc, ca, ab) = (Plane.of_edge(b.at, c.at), Plane.of_edge(c.at, a.at), Plane.of_edge(a.at, b.at))
  level =
    Plane { per_x: 0, per_y: 0, origin: 0 }.plus(bc, a.level).plus(ca, b.level).plus(ab, c.level)
  scale = 1.0 / F32(area.abs() * inner_level)
  fences = [bc.fence(), ca.fence(), ab.fence()]
  changes = [bc.edge_changes(), ca.edge_changes(), ab.edge_changes()]
  level_changes = level.level_changes()

  for row in top..bottom {
    (start, end) = columns_within(fences, row, left, right)
    row_start = band.pixel(0, row)
    if start >= end or onto.solid.has_run(row_start + start, row_start + end) { continue }
    onto.paint(row_start + start, row_start + end, i => {
      column: Line = start + i
      least =
        (bc.least_change(column, row), ca.least_change(column, row), ab.least_change(column, row))
      center = F64(level.at_center(column, row))
      var samples = [u16(0); samples_per_pixel]
      for k in 0..samples_per_pixel {
        is_inside =
          (changes[0][k] >= least.0) & (changes[1][k] >= least.1) & (changes[2][k] >= least.2)
        shaded = opacity(F32(center + level_changes[k]) * scale, falloff)
        samples[k] = if is_inside { shaded } else { 0 }
      }

      samples
    })
  }
}

fn pixel_of(coordinate: Int) -> Int { coordinate.floor_div(units_per_pixel) }

// Of the columns from `left` up to `right`, returns the start and end of those inside the fences.
inline fn columns_within(fences: [Fence; 3], row: Int, left: Int, right: Int) -> (Int, Int) {
  var low = F64(left - 1), high = F64(right - 1)
  for fence in fences {
    shift = fence.per_row * F64(row)
    low = if fence.left + shift > low { fence.left + shift } else { low }
    high = if fence.right + shift < high { fence.right + shift } else { high }
  }

  ((low + 1.0).to_int_clamped(0, u16.max_value()), (high + 1.0).to_int_clamped(0, u16.max_value()))
}

// `ramp` runs from 0 on the outer curve to 1 on the inner one.
inline fn opacity(ramp: F32, falloff: Falloff) -> u16 {
  shaped = match falloff {
    :linear => ramp
    :smooth => ramp * ramp * (3.0 - 2.0 * ramp)
  }

  u16((shaped * F32(opaque) + 0.5).to_int_clamped(0, opaque))
}
