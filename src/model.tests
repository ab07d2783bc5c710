// A slow, plain account of what a mask shows, one point at a time. It calls none of the renderer.
import ./outline { Point, Spoke }

// The middles of 16 cells of a pixel's 16 by 16 grid.
pub fn sample_points(column: Int, row: Int) -> List<Point> {
  cells = [7, 3, 11, 15, 1, 6, 10, 13, 2, 5, 9, 14, 0, 4, 12, 8]
  List.filled_by(16, k => Point { x: 256 * column + 16 * cells[k] + 8, y: 256 * row + 16 * k + 8 })
}

// Twice the signed area of a triangle.
fn area(a: Point, b: Point, c: Point) -> Int {
  (b.x - a.x) * (c.y - a.y) - (b.y - a.y) * (c.x - a.x)
}

// Counts the edges that pass to the left of the point, or through it.
pub fn is_in_core(spokes: [Spoke], at: Point) -> Bool {
  var winding = 0
  for i, spoke in spokes {
    (a, b) = (spoke.inner, spokes[(i + 1) % spokes.size].inner)
    if a.y <= at.y < b.y and area(a, b, at) <= 0 { winding += 1 }
    if b.y <= at.y < a.y and area(b, a, at) <= 0 { winding -= 1 }
  }

  winding != 0
}
