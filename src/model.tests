// A slow, plain account of what a mask shows, one point at a time. It calls none of the renderer.
import ./fade { full_opacity }
import ./mesh { Mesh }
import ./outline { Point, Spoke }
import ./shapes { Falloff }

// The middles of 16 cells of a pixel's 16 by 16 grid.
pub fn sample_points(column: Int, row: Int) -> List<Point> {
  cells = [7, 3, 11, 15, 1, 6, 10, 13, 2, 5, 9, 14, 0, 4, 12, 8]
  List.filled_by(16, k => Point { x: 256 * column + 16 * cells[k] + 8, y: 256 * row + 16 * k + 8 })
}

// Twice the signed area of a triangle.
fn area(a: Point, b: Point, c: Point) -> Int {
  (b.x - a.x) * (c.y - a.y) - (b.y - a.y) * (c.x - a.x)
}

// Counts the edges that pass to the left of the point, or through it.
pub fn is_in_core(spokes: [Spoke], at: Point) -> Bool {
  var winding = 0
  for i, spoke in spokes {
    (a, b) = (spoke.inner, spokes[(i + 1) % spokes.size].inner)
    if a.y <= at.y < b.y and area(a, b, at) <= 0 { winding += 1 }
    if b.y <= at.y < a.y and area(b, a, at) <= 0 { winding -= 1 }
  }

  winding != 0
}

// Returns the opacity, from 0 to 1, of each triangle of a feather that lies over the point. A panel
// is a fan of triangles around its middle, unless it has no width.
pub fn triangle_opacities(spokes: [Spoke], falloff: Falloff, at: Point) -> List<F64> {
  var opacities = List<F64>()
  for i, from in spokes {
    to = spokes[(i + 1) % spokes.size]
    if from.inner == from.outer and to.inner == to.outer { continue }
    corners = [from.inner, to.inner, to.outer, from.outer]
    ramps = [1.0, 1.0, 0.0, 0.0]
    middle = Point {
      x: (corners.sum(p => Int(p.x)) + 2) >> 2,
      y: (corners.sum(p => Int(p.y)) + 2) >> 2,
    }

    for side in 0..4 {
      (a, b) = (corners[side], corners[(side + 1) % 4])
      whole = F64(area(a, b, middle))
      if whole == 0.0 { continue }
      (u, v, w) = (
        F64(area(at, b, middle)) / whole,
        F64(area(a, at, middle)) / whole,
        F64(area(a, b, at)) / whole,
      )
      if u < 0.0 or v < 0.0 or w < 0.0 { continue }
      t = u * ramps[side] + v * ramps[(side + 1) % 4] + w * 0.5
      opacities.push(if falloff is :smooth { 3.0 * t.powi(2) - 2.0 * t.powi(3) } else { t })
    }
  }

  opacities
}

// Returns a pixel's level before rounding: the mean, over its samples and the instants, of what the
// shapes give when they're taken in order.
pub fn level(instants: [List<Mesh>], column: Int, row: Int) -> F64 {
  var total = 0.0
  for meshes in instants {
    for at in sample_points(column, row) {
      var spot = 0.0
      for shape in meshes {
        var opacities = triangle_opacities(shape.spokes, shape.falloff, at)
        if is_in_core(shape.spokes, at) { opacities.push(1.0) }
        strength = (opacities.max() else 0.0) * F64(shape.opacity) / F64(full_opacity)
        if shape.mode is :add and spot < strength { spot = strength }
        if shape.mode is :cut and spot > 1.0 - strength { spot = 1.0 - strength }
      }

      total += spot
    }
  }

  65_535.0 * total / F64(16 * instants.size)
}
