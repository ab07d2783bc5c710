// A shape's pair of curves at one moment. Positions are whole numbers, so that an outline that
// doesn't move is exactly the same at every moment.
part lemmas/outline

pub const units_per_pixel = 256

// How far a point may be from the picture's top left corner, along either axis. It keeps the
// product of two distances exact, in an Int and in an F64.
pub const max_pixels = 100_000
pub const max_units = max_pixels * units_per_pixel

pub type Coordinate = Int where -max_units <= it <= max_units

// x runs to the right and y runs down.
pub data Point { x: Coordinate, y: Coordinate }

// A point of the inner curve, and its partner on the outer one.
pub data Spoke { inner: Point, outer: Point }

// The control points of two closed cubic Bezier curves. Each segment has three: its start and its
// two handles. It ends where the next one starts.
pub type Outline = List<Spoke>

// How much of the way from one outline to another has been covered.
pub const whole_way = 1 << 30
pub type Progress = Int where 0 <= it <= whole_way

// Returns the nearest point to a position in pixels, or none if that's out of range.
pub fn Point.from_pixels(x: F64, y: F64) -> Point? {
  Point { x: try to_coordinate(x), y: try to_coordinate(y) }
}

fn to_coordinate(pixels: F64) -> Coordinate? {
  Coordinate.of(try (pixels * F64(units_per_pixel)).round().to_int())
}

spec fn is_between(value: Int, a: Int, b: Int) -> Bool { min(a, b) <= value <= max(a, b) }

spec fn Point.is_within(self, a: Point, b: Point) -> Bool {
  is_between(@x, a.x, b.x) and is_between(@y, a.y, b.y)
}

// Whether each control point is in the box that its places in `from` and `to` span.
pub spec fn lies_between(outline: [Spoke], from: [Spoke], to: [Spoke]) -> Bool {
  outline.size == from.size and from.size == to.size and every i in 0..outline.size {
    outline[i].inner.is_within(from[i].inner, to[i].inner)
      and outline[i].outer.is_within(from[i].outer, to[i].outer)
  }
}

// An exact fraction of the way from one outline to another.
pub spec data Share { part: Int, whole: Int }

// Whether a Progress is so near this share that even the longest move is off by under half a unit.
pub spec fn Share.is_close_to(self, progress: Int) -> Bool {
  @whole > 0 and (progress * @whole - @part * whole_way).abs() <= 8 * @whole
}

spec fn Share.leads_to(self, value: Int, from: Int, to: Int) -> Bool {
  opaque
  ((value - from) * @whole - (to - from) * @part).abs() < @whole
}

spec fn Point.is_along(self, from: Point, to: Point, share: Share) -> Bool {
  share.leads_to(@x, from.x, to.x) and share.leads_to(@y, from.y, to.y)
}

// Whether each control point has gone that share of its way, to within a unit on each axis.
pub spec fn lies_along(outline: [Spoke], from: [Spoke], to: [Spoke], share: Share) -> Bool {
  opaque
  outline.size == from.size and from.size == to.size and every i in 0..outline.size {
    outline[i].inner.is_along(from[i].inner, to[i].inner, share)
      and outline[i].outer.is_along(from[i].outer, to[i].outer, share)
  }
}

pub spec fn Point.is_near(self, other: Point, limit: Int) -> Bool {
  (@x - other.x).abs() <= limit and (@y - other.y).abs() <= limit
}

// Whether no control point differs by more than `limit` on either axis.
pub spec fn lies_near(outline: [Spoke], other: [Spoke], limit: Int) -> Bool {
  outline.size == other.size and every i in 0..outline.size {
    outline[i].inner.is_near(other[i].inner, limit)
      and outline[i].outer.is_near(other[i].outer, limit)
  }
}

spec fn Point.is_on_the_way(self, a: Point, b: Point) -> Bool {
  min(a.x, b.x) - 1 <= @x <= max(a.x, b.x) + 1 and min(a.y, b.y) - 1 <= @y <= max(a.y, b.y) + 1
}

// This is `lies_between`, with a unit to spare for rounding.
pub spec fn lies_on_the_way(outline: [Spoke], from: [Spoke], to: [Spoke]) -> Bool {
  outline.size == from.size and from.size == to.size and every i in 0..outline.size {
    outline[i].inner.is_on_the_way(from[i].inner, to[i].inner)
      and outline[i].outer.is_on_the_way(from[i].outer, to[i].outer)
  }
}

fn mix(from: Coordinate, to: Coordinate, progress: Progress) -> Coordinate {
  claim is_between(result, from, to)
  claim if progress == 0 { result == from }
  claim every share: Share {
    if share.is_close_to(progress) { share.leads_to(result, from, to) }
  } by {
    rounding_stays_close(share, progress, from, to, result)
  }

  from + ((to - from) * progress + whole_way / 2).floor_div(whole_way)
}

fn Point.toward(self, to: Point, progress: Progress) -> Point {
  Point { x: mix(@x, to.x, progress), y: mix(@y, to.y, progress) }
}

// Moves each control point along a straight line.
pub fn blend(from: [Spoke], to: [Spoke], progress: Progress) -> Outline {
  require from.size == to.size

  claim lies_between(result, from, to)
  claim if progress == 0 or from == to { result == from }
  claim every share: Share {
    if share.is_close_to(progress) { lies_along(result, from, to, share) }
  }

  List.filled_by(from.size, i => Spoke {
    inner: from[i].inner.toward(to[i].inner, progress),
    outer: from[i].outer.toward(to[i].outer, progress),
  })
}
