// Shades the strip between a shape's two curves, a triangle at a time. Whether a sample is in a
// triangle is decided exactly, in integers. One that's on an edge is in the triangles on both
// sides, so there are no cracks, and a Layer doesn't mind its being painted twice.
part lemmas/feather

import ./layer {
  Band, Layer, Sample, Samples, opaque, sample_spacing, sample_x, sample_y, samples_per_pixel,
}
import ./mesh { Mesh, Triangle, inner_level }
import ./outline { Point, Spoke, max_units, units_per_pixel }
import ./picture { covers, feather_opacity, triangle_opacity, panel_opacity, ramp_opacity }
import ./pixel_set { Run }
import ./shapes { Falloff }

const half_pixel = units_per_pixel / 2

// Along each axis, a sample is a whole number of these from its pixel's center.
const half_spacing = sample_spacing / 2

const offsets_x = offsets(sample_x)
const offsets_y = offsets(sample_y)

fn offsets(position: fn(Int) -> Int) -> [i8; samples_per_pixel] {
  var places = [i8(0); samples_per_pixel]
  for k in 0..samples_per_pixel { places[k] = i8((position(k) - half_pixel) / half_spacing) }
  places
}

pub fn shade(shape: Mesh, band: Band, edit onto: Layer) {
  // However a feather folds, each sample only rises to its strongest triangle.
  claim every sample: Sample {
    if band.has(sample) {
      onto.shows(band, sample)
        == max((old onto).shows(band, sample), feather_opacity(shape, shape.spokes.size, sample))
    }
  }

  var panels = shape.panels(band)
  spec var done = 0
  while panels.next() is some((from, to)) {
    invariant panels.shape == shape,
      panels.band == band,
      done == panels.done,
      done <= shape.spokes.size
    invariant every sample: Sample {
      if band.has(sample) {
        onto.shows(band, sample)
          == max((old onto).shows(band, sample), feather_opacity(shape, done, sample))
      }
    }

    proof picture.missed_panels_add_nothing(shape, band, done, panels.done - 1)
    shade_panel(from, to, shape.falloff, band, edit onto)
    spec done = panels.done
  }

  proof picture.missed_panels_add_nothing(shape, band, done, shape.spokes.size)
}

inline fn shade_panel(from: Spoke, to: Spoke, falloff: Falloff, band: Band, edit onto: Layer) {
  claim every sample: Sample {
    if band.has(sample) {
      onto.shows(band, sample)
        == max((old onto).shows(band, sample), panel_opacity(from, to, falloff, sample))
    }
  }

  if from.inner == from.outer and to.inner == to.outer { return }
  for triangle in mesh.triangles(from, to) { shade_triangle(triangle, falloff, band, edit onto) }
}

// The range of a Coordinate gives these, and they keep the loops below free of overflow checks.
type Slope = Int where -(1 << 29) <= it <= 1 << 29
type Line = Int where 0 <= it <= 1 << 17  // A column or a row.

// A linear function of position, with its value at the center of the picture's first pixel.
data Plane { per_x: Slope, per_y: Slope, origin: Int where -(1 << 56) <= it <= 1 << 56 }

// Twice the area of the triangle that a point makes with an edge. It's zero along the edge.
inline fn Plane.of_edge(from: Point, to: Point) -> Plane {
  claim result.is_edge()
  claim every sample: Sample {
    result.at(sample) == picture.area(from, to, sample.x(), sample.y())
  }

  (per_x, per_y) = (from.y - to.y, to.x - from.x)
  Plane { per_x, per_y, origin: per_x * (half_pixel - from.x) + per_y * (half_pixel - from.y) }
}

inline fn Plane.plus(self, other: Plane, times: Int) -> Plane {
  claim every sample: Sample { result.at(sample) == @at(sample) + other.at(sample) * times }

  Plane {
    per_x: @per_x + other.per_x * times,
    per_y: @per_y + other.per_y * times,
    origin: @origin + other.origin * times,
  }
}

inline fn Plane.at_center(self, column: Line, row: Line) -> Int {
  claim every k in 0..samples_per_pixel {
    @at(Sample { column, row, k }) == result + half_spacing * @change(k)
  }

  @origin + @per_y * row * units_per_pixel + @per_x * units_per_pixel * column
}

// Returns how an edge's plane changes from a pixel's center to each sample, divided by
// `half_spacing`. The range of a Coordinate keeps that from wrapping.
inline fn Plane.edge_changes(self) -> [i32; samples_per_pixel] {
  proved require @is_edge()

  claim every k in 0..samples_per_pixel { result[k] == @change(k) }

  (per_x, per_y) = (i32(@per_x), i32(@per_y))
  var changes = [i32(0); samples_per_pixel]
  for k in 0..samples_per_pixel {
    changes[k] = per_x *% i32(offsets_x[k]) +% per_y *% i32(offsets_y[k])
  }

  changes
}

// Returns the change that a sample needs to be on an edge or inside it. Every change is well
// within the range of an i32, so clamping to that doesn't alter a comparison.
inline fn Plane.least_change(self, column: Line, row: Line) -> i32 {
  claim every k in 0..samples_per_pixel {
    if @is_edge() {
      (@change(k) >= result) == (@at(Sample { column, row, k }) >= 0)
    }
  }

  i32((-@at_center(column, row).floor_div(half_spacing)).clamp(i32.min_value(), i32.max_value()))
}

// These are exact, as is their sum with the center's value, however thin a triangle is.
inline fn Plane.level_changes(self) -> [F64; samples_per_pixel] {
  claim every k in 0..samples_per_pixel { identical(result[k], F64(half_spacing * @change(k))) }

  var changes = [0.0; samples_per_pixel]
  for k in 0..samples_per_pixel {
    changes[k] = F64(half_spacing * (@per_x * offsets_x[k] + @per_y * offsets_y[k]))
  }

  changes
}

// A line beside an edge, in columns. No pixel beyond it has a sample on the edge's inner side. An
// edge only limits one side, and the other's limit is infinite.
data Fence { left: F64, right: F64, per_row: F64 }

inline fn Plane.fence(self) -> Fence {
  proved require @is_edge()

  claim every sample: Sample {
    if is_in_picture(sample) and @at(sample) >= 0 { result.admits(sample) }
  } by {
    fence_is_wide_enough(self, sample)
  }

  far = F64.infinity()
  if @per_x == 0 { return Fence { left: -far, right: far, per_row: 0.0 } }

  // A pixel's corners are half a spacing beyond its samples, which is far more than rounding needs.
  highest = @origin + (@per_x.abs() + @per_y.abs()) * half_pixel
  scale = -1.0 / F64(@per_x)
  column = F64(highest) * scale / F64(units_per_pixel)
  Fence {
    left: if @per_x > 0 { column } else { -far },
    right: if @per_x < 0 { column } else { far },
    per_row: F64(@per_y) * scale,
  }
}

// What's worked out once for a triangle. Each edge's plane is the weight of the corner that it
// faces.
type Shader {
  edges: [Plane; 3],
  changes: [[i32; samples_per_pixel]; 3],
  level: Plane,
  level_changes: [F64; samples_per_pixel],
  scale: F32,
}

inline fn Shader.new(triangle: Triangle, area: Int) -> Shader {
  proved require area == area_of(triangle), area != 0

  claim result.is_ready(), result.is_for(triangle)

  var [a, b, c] = triangle
  if area < 0 { swap(edit b, edit c) }
  (bc, ca, ab) = (Plane.of_edge(b.at, c.at), Plane.of_edge(c.at, a.at), Plane.of_edge(a.at, b.at))
  level =
    Plane { per_x: 0, per_y: 0, origin: 0 }.plus(bc, a.level).plus(ca, b.level).plus(ab, c.level)
  prove every sample: Sample {
    weighs(triangle, bc.at(sample), ca.at(sample), ab.at(sample), level.at(sample), sample)
  } by {
    prove Plane { per_x: 0, per_y: 0, origin: 0 }.at(sample) == 0
    areas_are_weights(triangle, b, c, sample)
  }

  Shader {
    edges: [bc, ca, ab],
    changes: [bc.edge_changes(), ca.edge_changes(), ab.edge_changes()],
    level,
    level_changes: level.level_changes(),
    scale: 1.0 / F32(area.abs() * inner_level),
  }
}

inline fn Shader.samples(self, column: Line, row: Line, falloff: Falloff) -> Samples {
  claim if @is_ready() {
    every k in 0..samples_per_pixel { @gives(result[k], falloff, Sample { column, row, k }) }
  }

  [bc, ca, ab] = @edges
  least = (bc.least_change(column, row), ca.least_change(column, row), ab.least_change(column, row))
  center = F64(@level.at_center(column, row))
  var samples = [u16(0); samples_per_pixel]
  for k in 0..samples_per_pixel {
    is_inside =
      (@changes[0][k] >= least.0) & (@changes[1][k] >= least.1) & (@changes[2][k] >= least.2)
    proof sum_is_exact(
      @level.at_center(column, row),
      half_spacing * @level.change(k),
      @scale,
      falloff,
    )
    shaded = opacity(F32(center + @level_changes[k]) * @scale, falloff)
    samples[k] = if is_inside { shaded } else { 0 }
  }

  samples
}

simd fn shade_triangle(triangle: Triangle, falloff: Falloff, band: Band, edit onto: Layer) {
  claim every sample: Sample {
    if band.has(sample) {
      onto.shows(band, sample)
        == max((old onto).shows(band, sample), triangle_opacity(triangle, falloff, sample))
    }
  }

  [a, b, c] = triangle
  top = max(pixel_of(min(a.at.y, min(b.at.y, c.at.y))), band.top)
  bottom = min(pixel_of(max(a.at.y, max(b.at.y, c.at.y))) + 1, band.bottom)
  left = max(pixel_of(min(a.at.x, min(b.at.x, c.at.x))), 0)
  right = min(pixel_of(max(a.at.x, max(b.at.x, c.at.x))) + 1, band.width)
  area = (b.at.x - a.at.x) * (c.at.y - a.at.y) - (b.at.y - a.at.y) * (c.at.x - a.at.x)
  prove every sample: Sample {
    if band.has(sample) and covers(triangle, sample) {
      area != 0 and top <= sample.row < bottom and left <= sample.column < right
    }
  } by {
    picture.covered_sample_is_in_box(triangle, sample)
  }

  if area == 0 or top >= bottom or left >= right { return }

  shader = Shader(triangle, area)
  fences = [shader.edges[0].fence(), shader.edges[1].fence(), shader.edges[2].fence()]
  prove every sample: Sample {
    if band.has(sample) and covers(triangle, sample) {
      fences[0].admits(sample) and fences[1].admits(sample) and fences[2].admits(sample)
    }
  } by {
    shader_is_right(shader, triangle, falloff, sample)
  }

  for row in top..bottom {
    invariant every sample: Sample {
      if band.has(sample) {
        coat = if sample.row < row { triangle_opacity(triangle, falloff, sample) } else { 0 }
        onto.shows(band, sample) == max((old onto).shows(band, sample), coat)
      }
    }

    Run { start, end } = columns_within(fences, row, left, right)
    row_start = band.pixel(0, row)
    if start >= end or onto.solid.has_run(row_start + start, row_start + end) { continue }
    spec earlier = onto
    onto.paint(row_start + start, row_start + end, i => shader.samples(start + i, row, falloff))
    prove every sample: Sample {
      if band.has(sample) {
        coat = if sample.row == row { triangle_opacity(triangle, falloff, sample) } else { 0 }
        onto.shows(band, sample) == max(earlier.shows(band, sample), coat)
      }
    }
  }
}

fn pixel_of(coordinate: Int) -> Int { coordinate.floor_div(units_per_pixel) }

// Of the columns from `left` up to `right`, returns those inside the fences. There may be none.
inline fn columns_within(fences: [Fence; 3], row: Int, left: Int, right: Int) -> Run {
  proved require 0 <= left < right <= u16.max_value(), 0 <= row <= u16.max_value()

  claim result.end <= right
  claim every sample: Sample {
    if sample.row == row
        and left <= sample.column < right
        and fences[0].admits(sample)
        and fences[1].admits(sample)
        and fences[2].admits(sample) {
      result.start <= sample.column < result.end
    }
  }

  var low = F64(left - 1), high = F64(right - 1)
  for i, fence in fences {
    invariant high <= F64(right - 1), low >= F64(left - 1)
    invariant every sample: Sample {
      if sample.row == row
          and left <= sample.column < right
          and every j in 0..i { fences[j].admits(sample) } {
        low <= F64(sample.column) - 0.01 and high >= F64(sample.column)
      }
    }

    shift = fence.per_row * F64(row)
    low = if fence.left + shift > low { fence.left + shift } else { low }
    high = if fence.right + shift < high { fence.right + shift } else { high }
  }

  prove high <= F64(right) - 0.01
  Run { start: column_after(low), end: column_after(high) }
}

inline fn column_after(place: F64) -> Int {
  claim result >= 0
  claim every column in 0..u16.max_value() {
    if place >= F64(column) { result > column }
  } by {
    prove F64(column) + 1.0 == F64(column + 1)
  }

  claim every column in 0..=u16.max_value() {
    if place <= F64(column) - 0.01 { result <= column }
  }

  (place + 1.0).to_int_clamped(0, u16.max_value())
}

// `ramp` runs from 0 on the outer curve to 1 on the inner one.
inline fn opacity(ramp: F32, falloff: Falloff) -> u16 {
  shaped = match falloff {
    :linear => ramp
    :smooth => ramp * ramp * (3.0 - 2.0 * ramp)
  }

  u16((shaped * F32(opaque) + 0.5).to_int_clamped(0, opaque))
}
