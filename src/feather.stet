// Shades the strip between a shape's two curves, a triangle at a time. Whether a sample is in a
// triangle is decided exactly, in integers. One that's on an edge is in the triangles on both
// sides, so there are no cracks, and a Layer doesn't mind its being painted twice.
import arrays
import ./layer {
  Band, Layer, Samples, opaque, sample_spacing, sample_x, sample_y, samples_per_pixel,
}
import ./mesh { Mesh, Triangle, inner_level }
import ./outline { Point, units_per_pixel }
import ./shapes { Falloff }

const half_pixel = units_per_pixel / 2

// Along each axis, a sample is a whole number of these from its pixel's center.
const half_spacing = sample_spacing / 2

const offsets_x = offsets(sample_x)
const offsets_y = offsets(sample_y)

fn offsets(position: fn(Int) -> Int) -> [i8; samples_per_pixel] {
  arrays.filled_by(k => i8((position(k) - half_pixel) / half_spacing))
}

pub fn shade(shape: Mesh, band: Band, edit onto: Layer) {
  shape.each_panel(band, (from, to) => {
    if from.inner == from.outer and to.inner == to.outer { return }
    for triangle in mesh.triangles(from, to) {
      shade_triangle(triangle, shape.falloff, band, edit onto)
    }
  })
}

// A linear function of position, with its value at the center of the picture's first pixel.
data Plane { per_x: Int, per_y: Int, origin: Int }

// Twice the area of the triangle that a point makes with an edge. It's zero along the edge.
fn Plane.of_edge(from: Point, to: Point) -> Plane {
  (per_x, per_y) = (from.y - to.y, to.x - from.x)
  Plane { per_x, per_y, origin: per_x * (half_pixel - from.x) + per_y * (half_pixel - from.y) }
}

fn Plane.plus(self, other: Plane, times: Int) -> Plane {
  Plane {
    per_x: @per_x + other.per_x * times,
    per_y: @per_y + other.per_y * times,
    origin: @origin + other.origin * times,
  }
}

fn Plane.at_center(self, column: Int, row: Int) -> Int {
  @origin + (@per_x * column + @per_y * row) * units_per_pixel
}

// Of the columns from `left` up to `right`, returns those where a sample may be at zero or above.
inline fn Plane.narrow(self, left: Int, right: Int, row: Int) -> (Int, Int) {
  highest = @at_center(0, row) + (@per_x.abs() + @per_y.abs()) * (half_pixel - half_spacing)
  if @per_x == 0 { return (left, right) }
  columns = highest.floor_div(@per_x.abs() * units_per_pixel)
  if @per_x > 0 { (max(left, -columns), right) } else { (left, min(right, columns + 1)) }
}

simd fn shade_triangle(triangle: Triangle, falloff: Falloff, band: Band, edit onto: Layer) {
  var [a, b, c] = triangle
  top = max(pixel_of(min(a.at.y, min(b.at.y, c.at.y))), band.top)
  bottom = min(pixel_of(max(a.at.y, max(b.at.y, c.at.y))) + 1, band.bottom)
  left = max(pixel_of(min(a.at.x, min(b.at.x, c.at.x))), 0)
  right = min(pixel_of(max(a.at.x, max(b.at.x, c.at.x))) + 1, band.width)
  area = (b.at.x - a.at.x) * (c.at.y - a.at.y) - (b.at.y - a.at.y) * (c.at.x - a.at.x)
  if area == 0 or top >= bottom or left >= right { return }
  if area < 0 { swap(edit b, edit c) }

  // Each edge's plane is the weight of the corner that it faces.
  edges = [Plane.of_edge(b.at, c.at), Plane.of_edge(c.at, a.at), Plane.of_edge(a.at, b.at)]
  level = Plane { per_x: 0, per_y: 0, origin: 0 }
    .plus(edges[0], a.level)
    .plus(edges[1], b.level)
    .plus(edges[2], c.level)
  scale = 1.0 / F32(area.abs() * inner_level)

  // How each plane changes from a pixel's center to its samples. An edge's change is divided by
  // `half_spacing`, and then the range of a Coordinate keeps it from wrapping.
  var edge_changes = [[i32(0); samples_per_pixel]; 3], level_changes = [0.0; samples_per_pixel]
  for e in 0..3 {
    (per_x, per_y) = (i32(edges[e].per_x), i32(edges[e].per_y))
    for k in 0..samples_per_pixel {
      edge_changes[e][k] = per_x *% i32(offsets_x[k]) +% per_y *% i32(offsets_y[k])
    }
  }

  (level_x, level_y) = (F64(level.per_x * half_spacing), F64(level.per_y * half_spacing))
  for k in 0..samples_per_pixel {
    level_changes[k] = level_x * F64(offsets_x[k]) + level_y * F64(offsets_y[k])
  }

  for row in top..bottom {
    var start = left, end = right
    for e in 0..3 { (start, end) = edges[e].narrow(start, end, row) }
    if start >= end { continue }
    onto.paint(band.pixel(start, row), band.pixel(end, row), i => {
      var samples = [u16(0); samples_per_pixel]
      least: [i32; 3] = arrays.filled_by(e => least_change(edges[e].at_center(start + i, row)))
      center = F64(level.at_center(start + i, row))
      for k in 0..samples_per_pixel {
        is_inside = (edge_changes[0][k] >= least[0])
          & (edge_changes[1][k] >= least[1])
          & (edge_changes[2][k] >= least[2])
        shaded = opacity(F32(center + level_changes[k]) * scale, falloff)
        samples[k] = if is_inside { shaded } else { 0 }
      }

      samples
    })
  }
}

fn pixel_of(coordinate: Int) -> Int { coordinate.floor_div(units_per_pixel) }

// Returns the change that a sample needs to be on an edge or inside it. Every change fits well
// within an i32, so clamping to that range doesn't alter a comparison.
inline fn least_change(at_center: Int) -> i32 {
  i32((-at_center.floor_div(half_spacing)).clamp(i32.min_value(), i32.max_value()))
}

// `ramp` runs from 0 on the outer curve to 1 on the inner one.
inline fn opacity(ramp: F32, falloff: Falloff) -> u16 {
  shaped = match falloff {
    :linear => ramp
    :smooth => ramp * ramp * (3.0 - 2.0 * ramp)
  }

  u16((shaped * F32(opaque) + 0.5).to_int_clamped(0, opaque))
}
