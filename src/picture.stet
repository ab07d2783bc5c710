// What a mask has to show, a sample at a time. None of this runs. The renderer's claims are stated
// in these terms, which know nothing of bands, layers or the film.
part rules, lemmas/picture, lemmas/rules, lemmas/stacks

import ./exposure { Exposure, Instants, Pose, Shutter }
import ./fade { Opacity, full_opacity }
import ./layer { Band, Sample, opaque, samples_per_pixel }
import ./mesh { Mesh, Meshes, Triangle, are_meshes_of, inner_level, meshes_of, spoke_after }
import ./outline { Outline, Point, Spoke }
import ./shapes { Falloff, Frame, Shape, Time }

// Twice the area of the triangle that an edge makes with a point. Its sign tells the side.
pub spec fn area(from: Point, to: Point, x: Int, y: Int) -> Int {
  (to.x - from.x) * (y - from.y) - (to.y - from.y) * (x - from.x)
}

// 1 for an edge that runs down through a sample or to its left, and -1 for one that runs up.
pub spec fn crossing(from: Point, to: Point, sample: Sample) -> Int {
  opaque

  claim -1 <= result <= 1
  claim result == 0 or min(from.y, to.y) <= sample.y() < max(from.y, to.y)

  (x, y) = (sample.x(), sample.y())
  if from.y <= y < to.y and area(from, to, x, y) <= 0 { return 1 }
  if to.y <= y < from.y and area(to, from, x, y) <= 0 { return -1 }
  0
}

// How often the first few of a core's edges wind around a sample.
pub spec fn winding(shape: Mesh, edges: Int, sample: Sample) -> Int {
  require 0 <= edges <= shape.spokes.size
  claim result.abs() <= edges

  if edges == 0 { return 0 }
  (from, to) = (shape.spokes[edges - 1], spoke_after(shape.spokes, edges - 1))
  winding(shape, edges - 1, sample) + crossing(from.inner, to.inner, sample)
}

pub spec fn is_in_core(shape: Mesh, sample: Sample) -> Bool {
  winding(shape, shape.spokes.size, sample) != 0
}

// Whether a sample is inside a triangle that has some area, or on its edge.
pub spec fn covers(triangle: Triangle, sample: Sample) -> Bool {
  opaque
  (a, b, c, x, y) = (triangle[0].at, triangle[1].at, triangle[2].at, sample.x(), sample.y())
  (u, v, w) = (area(b, c, x, y), area(c, a, x, y), area(a, b, x, y))
  u + v + w != 0 and ((u >= 0 and v >= 0 and w >= 0) or (u <= 0 and v <= 0 and w <= 0))
}

// One triangle of a feather. Each corner's level is weighted by the area that lies across from it.
pub spec fn triangle_opacity(triangle: Triangle, falloff: Falloff, sample: Sample) -> Int {
  opaque

  claim 0 <= result <= opaque
  claim result == 0 or covers(triangle, sample)

  if not covers(triangle, sample) { return 0 }
  (a, b, c, x, y) = (triangle[0], triangle[1], triangle[2], sample.x(), sample.y())
  (u, v, w) = (area(b.at, c.at, x, y), area(c.at, a.at, x, y), area(a.at, b.at, x, y))
  ramp_opacity(
    (u * a.level + v * b.level + w * c.level).abs(),
    (u + v + w).abs() * inner_level,
    falloff,
  )
}

// The opacity at `part / whole` of the way from the outer curve to the inner one, as F32 gives it.
pub spec fn ramp_opacity(part: Int, whole: Int, falloff: Falloff) -> Int {
  opaque

  claim 0 <= result <= opaque

  if not (0 <= part <= whole <= 1 << 53) { return 0 }
  t = F32(F64(part)) * (1.0 / F32(whole))
  shaped = if falloff is :smooth { t * t * (3.0 - 2.0 * t) } else { t }
  (shaped * 65_535.0 + 0.5).to_int_clamped(0, 65_535)
}

// That's within 0.7 of a level of the straight ramp or the S-curve.
pub proof fn ramp_follows_its_curve(part: Int, whole: Int, falloff: Falloff) {
  require 0 <= part <= whole, 1 <= whole <= 1 << 53

  spec t = F64(part) / F64(whole)
  spec exact = if falloff is :smooth { 3.0 * t * t - 2.0 * t * t * t } else { t }

  claim (F64(ramp_opacity(part, whole, falloff)) - 65_535.0 * exact).abs() <= 0.7

  ramp = F32(F64(part)) * (1.0 / F32(whole))
  prove 0.0 <= t <= 1.0 and (F64(ramp) - t).abs() <= 3e-7 and 0.0 <= ramp <= 1.001
  if falloff is :smooth {
    prove (F64(ramp * ramp * (3.0 - 2.0 * ramp)) - exact).abs() <= 2.5e-6
    prove (1.0 - t) * (1.0 - t) * (1.0 + 2.0 * t) >= 0.0
    prove -1e-7 <= exact <= 1.0000001
  }
}

// A panel has four triangles, unless it has no width.
pub spec fn panel_opacity(from: Spoke, to: Spoke, falloff: Falloff, sample: Sample) -> Int {
  opaque

  claim 0 <= result <= opaque

  if from.inner == from.outer and to.inner == to.outer { return 0 }
  [a, b, c, d] = mesh.triangles(from, to)
  max(
    max(triangle_opacity(a, falloff, sample), triangle_opacity(b, falloff, sample)),
    max(triangle_opacity(c, falloff, sample), triangle_opacity(d, falloff, sample)),
  )
}

// The strongest triangle in the first few of a feather's panels.
pub spec fn feather_opacity(shape: Mesh, panels: Int, sample: Sample) -> Int {
  require 0 <= panels <= shape.spokes.size
  claim 0 <= result <= opaque

  if panels == 0 { return 0 }
  (from, to) = (shape.spokes[panels - 1], spoke_after(shape.spokes, panels - 1))
  max(feather_opacity(shape, panels - 1, sample), panel_opacity(from, to, shape.falloff, sample))
}

// What a shape gives alone, before its own opacity is applied.
pub spec fn shape_opacity(shape: Mesh, sample: Sample) -> Int {
  if is_in_core(shape, sample) { opaque } else { feather_opacity(shape, shape.spokes.size, sample) }
}

// A level times an opacity, rounded to the nearest level.
pub spec fn dimmed(level: Int, opacity: Opacity) -> Int {
  opaque

  claim if level >= 0 { 0 <= result <= level }
  claim if opacity == full_opacity { result == level }

  (level * opacity + full_opacity / 2).floor_div(full_opacity)
}

// One minus that product, rounded in the same way.
pub spec fn left_by(level: Int, opacity: Opacity) -> Int {
  opaque

  claim if 0 <= level <= opaque { opaque - level <= result <= opaque }
  claim if opacity == full_opacity { result == opaque - level }

  (opaque * full_opacity - level * opacity + full_opacity / 2).floor_div(full_opacity)
}

// A sample starts clear, and takes the shapes in order. An add raises it to the shape's strength,
// and a cut lowers it to one minus that.
pub spec fn stacked(shapes: [Mesh], sample: Sample) -> Int {
  claim 0 <= result <= opaque

  last = shapes.last() else return 0
  below = stacked(shapes[..shapes.size - 1], sample)
  match last.mode {
    :add => max(below, dimmed(shape_opacity(last, sample), last.opacity))
    :cut => min(below, left_by(shape_opacity(last, sample), last.opacity))
  }
}

// The sum of a pixel's samples at one instant.
pub spec fn instant_total(shapes: [Mesh], column: Int, row: Int) -> Int {
  opaque
  range_list(0, samples_per_pixel).sum(k => stacked(shapes, Sample { column, row, k }))
}

// The same, over the first few instants.
pub spec fn total(meshes: Meshes, instants: Int, column: Int, row: Int) -> Int {
  require 0 <= instants <= meshes.instants

  if instants == 0 { return 0 }
  total(meshes, instants - 1, column, row) + instant_total(meshes.at(instants - 1), column, row)
}

// The mean of a pixel's samples over some instants, rounded to the nearest level, or up in a tie.
pub spec fn mean(total: Int, instants: Instants) -> Int {
  opaque
  (total + 8 * instants).floor_div(16 * instants)
}

// A pixel's level is the mean, over its samples and the instants, of what the shapes give.
pub spec fn level(meshes: Meshes, column: Int, row: Int) -> Int {
  mean(total(meshes, meshes.instants, column, row), meshes.instants)
}

pub spec fn is_row_of(meshes: Meshes, width: Int, row: Int, levels: [u16]) -> Bool {
  levels.size == width and every column in 0..width { levels[column] == level(meshes, column, row) }
}
