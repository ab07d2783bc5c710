// Outlines and shapes that several modules' tests use. Positions are in pixels.
import math { tau }
import random
import ./fade { Fade, FadeKey, Opacity, full_opacity }
import ./outline { Outline, Point, Spoke }
import ./shapes { Falloff, Frame, KeyFrame, Mode, Motion, Shape }

pub fn point(x: F64, y: F64) -> Point { Point.from_pixels(x, y) else panic("it's in range") }

// Joins the corners with straight segments.
pub fn polygon(corners: [Spoke]) -> Outline {
  var controls = List<Spoke>()
  for i, corner in corners {
    controls.extend([corner, corner, corners[(i + 1) % corners.size]])
  }

  controls
}

pub fn square(left: F64, top: F64, side: F64, feather: F64 = 0.0) -> Outline {
  polygon([(0.0, 0.0), (1.0, 0.0), (1.0, 1.0), (0.0, 1.0)].map(((x, y)) => {
    outer_side = side + 2.0 * feather
    Spoke {
      inner: point(left + x * side, top + y * side),
      outer: point(left - feather + x * outer_side, top - feather + y * outer_side),
    }
  }))
}

pub fn keyed(keys: [(Frame, Outline)]) -> Shape {
  Shape { keys: keys.map(((frame, drawn)) => KeyFrame { frame, outline: drawn }) }
}

// A still polygon with no feather.
pub fn hard_shape(corners: [(Int, Int)]) -> Shape {
  points = corners.map(((x, y)) => point(F64(x), F64(y)))
  keyed([(1, polygon(points.map(at => Spoke { inner: at, outer: at })))])
}

// Two circles around one center, each made of four Bezier segments.
pub fn disc(x: F64, y: F64, radius: F64, feather: F64 = 0.0) -> Outline {
  handle = 0.5519  // This keeps a segment within 0.02% of a quarter circle.
  var controls = List<Spoke>()
  for (cos, sin) in [(1.0, 0.0), (0.0, 1.0), (-1.0, 0.0), (0.0, -1.0)] {
    for (u, v) in [(1.0, 0.0), (1.0, handle), (handle, 1.0)] {
      (dx, dy) = (u * cos - v * sin, u * sin + v * cos)
      inner = point(x + radius * dx, y + radius * dy)
      outer = point(x + (radius + feather) * dx, y + (radius + feather) * dy)
      controls.push(Spoke { inner, outer })
    }
  }

  controls
}

// Returns a few spokes that cross and fold at random, around a picture that's `side` pixels square.
// Some tangles lie on the grid of samples, so that edges hit them exactly, and some reach far away.
pub fn tangle(edit rng: random.Rng, side: Int, count: Int) -> List<Spoke> {
  grid = [1, 8, 128][rng.below(3)]
  List.filled_by(count, _ => {
    inner = Point { x: scatter(edit rng, side, grid), y: scatter(edit rng, side, grid) }
    outer = Point { x: scatter(edit rng, side, grid), y: scatter(edit rng, side, grid) }
    Spoke { inner, outer: if rng.below(3) == 0 { inner } else { outer } }
  })
}

fn scatter(edit rng: random.Rng, side: Int, grid: Int) -> Int {
  if rng.below(16) == 0 {
    return [-25_600_000, -70_001, 70_001, 25_600_000][rng.below(4)]
  }

  rng.below((side + 4) * 256 / grid) * grid - 2 * 256 + 8
}

// Returns a shape that wanders over a picture and past its edges, with keys among frames 0 to 12.
// It pauses between some of them, and holds at others.
pub fn wanderer(edit rng: random.Rng, width: Int, height: Int) -> Shape {
  var x = F64(width) * rng.float(), y = F64(height) * rng.float(), frame = rng.below(4)
  feather = [0.0, 3.0, 12.0][rng.below(3)]
  var keys = List<KeyFrame>(), drawn = blob(edit rng, x, y, feather)
  for _ in 0..1 + rng.below(4) {
    keys.push(KeyFrame { frame, outline: drawn, motion: Motion.all[rng.below(3)] })
    frame += 1 + rng.below(3)
    if rng.below(4) == 0 { continue }
    (x, y) = (x + 60.0 * rng.float() - 30.0, y + 30.0 * rng.float() - 15.0)
    drawn = blob(edit rng, x, y, feather)
  }

  Shape { keys, falloff: Falloff.all[rng.below(2)] }
}

// Gives a shape a mode, an opacity and a life at random, and makes some hold still.
pub fn varied(edit rng: random.Rng, shape: Shape) -> Shape {
  start = rng.below(5)
  opacity: Fade = match rng.below(4) {
    0 => :steady(any_opacity(edit rng))
    1 => :keyed([0, 3, 4].map(after => FadeKey {
      frame: start + after,
      value: any_opacity(edit rng),
    }))
    else => :steady(full_opacity)
  }

  Shape {
    keys: shape.keys[..if rng.below(3) == 0 { 1 } else { shape.keys.size }],
    falloff: shape.falloff,
    mode: Mode.all[rng.below(2)],
    opacity,
    first: if rng.below(4) == 0 { start } else { none },
    last: if rng.below(4) == 0 { start + rng.below(4) } else { none },
  }
}

// The shapes start close together, so that the cuts have something to cut.
pub fn crowd(edit rng: random.Rng, count: Int) -> List<Shape> {
  List.filled_by(count, _ => {
    shape = wanderer(edit rng, 70, 10)
    varied(edit rng, shape)
  })
}

fn any_opacity(edit rng: random.Rng) -> Opacity {
  [0, full_opacity, rng.below(full_opacity), rng.below(full_opacity)][rng.below(4)]
}

// A lumpy outline of five segments. Its feather varies in width and leans, at times until it folds.
fn blob(edit rng: random.Rng, x: F64, y: F64, feather: F64) -> Outline {
  var controls = List<Spoke>()
  for i in 0..5 {
    (angle, radius) = (F64(i) * tau / 5.0, 5.0 + 10.0 * rng.float())
    (lean, width) = (angle + 2.4 * rng.float() - 1.2, feather * (0.2 + 0.8 * rng.float()))
    for handle in [-0.4, 0.0, 0.4] {
      inner_x = x + radius * (angle.cos() - handle * angle.sin())
      inner_y = y + radius * (angle.sin() + handle * angle.cos())
      outer = point(inner_x + width * lean.cos(), inner_y + width * lean.sin())
      controls.push(Spoke { inner: point(inner_x, inner_y), outer })
    }
  }

  controls[1..] + controls[..1]
}
