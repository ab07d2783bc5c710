// What a mask has to show, a sample at a time. None of this runs. The renderer's claims are stated
// in these terms, which know nothing of bands, layers or the film.
import ./layer { Sample }
import ./mesh { Mesh, spoke_after }
import ./outline { Point }

// Twice the area of the triangle that an edge makes with a point. Its sign tells the side.
pub spec fn area(from: Point, to: Point, x: Int, y: Int) -> Int {
  (to.x - from.x) * (y - from.y) - (to.y - from.y) * (x - from.x)
}

// 1 for an edge that runs down through a sample or to its left, and -1 for one that runs up.
pub spec fn crossing(from: Point, to: Point, sample: Sample) -> Int {
  opaque

  claim -1 <= result <= 1
  claim result == 0 or min(from.y, to.y) <= sample.y() < max(from.y, to.y)

  (x, y) = (sample.x(), sample.y())
  if from.y <= y < to.y and area(from, to, x, y) <= 0 { return 1 }
  if to.y <= y < from.y and area(to, from, x, y) <= 0 { return -1 }
  0
}

// How often the first few of a core's edges wind around a sample.
pub spec fn winding(shape: Mesh, edges: Int, sample: Sample) -> Int {
  require 0 <= edges <= shape.spokes.size
  claim result.abs() <= edges

  if edges == 0 { return 0 }
  (from, to) = (shape.spokes[edges - 1], spoke_after(shape.spokes, edges - 1))
  winding(shape, edges - 1, sample) + crossing(from.inner, to.inner, sample)
}

pub spec fn is_in_core(shape: Mesh, sample: Sample) -> Bool {
  winding(shape, shape.spokes.size, sample) != 0
}
