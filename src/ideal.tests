// What a scene would look like with exact curves, worked out from its keys alone. It uses floats,
// in pixels and frames, and has no triangles. So it shares no slip in the program's poses or
// meshes.
import ./fade { full_opacity }
import ./model
import ./outline { Point }
import ./shapes { Falloff, KeyFrame, Mode, Shape }

data Spot { x: F64, y: F64 }

fn Spot.of(at: Point) -> Spot { Spot { x: F64(at.x) / 256.0, y: F64(at.y) / 256.0 } }

fn Spot.toward(self, to: Spot, t: F64) -> Spot {
  Spot { x: @x + (to.x - @x) * t, y: @y + (to.y - @y) * t }
}

fn Spot.distance(self, to: Spot) -> F64 { (to.x - @x).hypot(to.y - @y) }

// A straight line across the feather, along which it fades from solid to clear.
data Rib { inner: Spot, outer: Spot }

fn Rib.toward(self, to: Rib, t: F64) -> Rib {
  Rib { inner: @inner.toward(to.inner, t), outer: @outer.toward(to.outer, t) }
}

// Its sign tells which side of the rib's line a spot is on.
fn Rib.side(self, at: Spot) -> F64 {
  (@outer.x - @inner.x) * (at.y - @inner.y) - (@outer.y - @inner.y) * (at.x - @inner.x)
}

// Holds break a shape's keys into runs, and a frame only sees the latest run that has begun.
pub fn keys_seen(shape: Shape, frame: Int) -> List<KeyFrame> {
  var run = List<KeyFrame>()
  for key in shape.keys {
    if run.last() is some(previous) and previous.motion is :hold {
      if frame < key.frame { break }
      run.clear()
    }

    run.push(key)
  }

  run
}

fn controls_at(shape: Shape, frame: Int, time: F64) -> List<Rib> {
  keys = keys_seen(shape, frame)
  from = keys.last_where(key => F64(key.frame) <= time) else keys[0]
  to = keys.first_where(key => F64(key.frame) > time) else from
  t = if from.frame == to.frame {
    0.0
  } else {
    (time - F64(from.frame)) / F64(to.frame - from.frame)
  }

  List.filled_by(from.outline.size, i => {
    start = Rib { inner: Spot.of(from.outline[i].inner), outer: Spot.of(from.outline[i].outer) }
    end = Rib { inner: Spot.of(to.outline[i].inner), outer: Spot.of(to.outline[i].outer) }
    start.toward(end, if from.motion is :ease { 3.0 * t.powi(2) - 2.0 * t.powi(3) } else { t })
  })
}

pub fn alive_in(scene: [Shape], frame: Int) -> List<Shape> {
  scene.filter(shape => frame >= (shape.first else 0) and frame <= (shape.last else 9_999_999))
}

fn opacity_in(shape: Shape, frame: F64) -> F64 {
  units = match shape.opacity {
    :steady(value) => F64(value)
    :keyed(keys) => {
      from = keys.last_where(key => F64(key.frame) <= frame) else keys[0]
      to = keys.first_where(key => F64(key.frame) > frame) else from
      t = (frame - F64(from.frame)) / F64(max(to.frame - from.frame, 1))
      F64(from.value) * (1.0 - t) + F64(to.value) * t
    }
  }

  units / F64(full_opacity)
}

// Follows each control point through many times, and returns the longest path.
pub fn travel(scene: [Shape], frame: Int, opens: F64, closes: F64) -> F64 {
  var longest = 0.0
  for shape in scene {
    stops =
      List.filled_by(17, i => controls_at(shape, frame, opens + (closes - opens) * F64(i) / 16.0))
    for point in 0..stops[0].size {
      var inner = 0.0, outer = 0.0
      for i in 1..stops.size {
        inner += stops[i - 1][point].inner.distance(stops[i][point].inner)
        outer += stops[i - 1][point].outer.distance(stops[i][point].outer)
      }

      longest = max(longest, max(inner, outer))
    }
  }

  longest
}

// One shape at one time, as the pairs of ribs that bound its many thin slices.
pub type Figure { slices: List<(Rib, Rib)>, falloff: Falloff, mode: Mode, weight: F64 }

fn Figure.of(shape: Shape, frame: Int, time: F64) -> Figure {
  controls = controls_at(shape, frame, time)
  var ribs = List<Rib>()
  for at in 0..controls.size by 3 {
    (a, b, c, d) =
      (controls[at], controls[at + 1], controls[at + 2], controls[(at + 3) % controls.size])
    for slice in 0..48 {
      t = F64(slice) / 48.0
      (ab, bc, cd) = (a.toward(b, t), b.toward(c, t), c.toward(d, t))
      ribs.push(ab.toward(bc, t).toward(bc.toward(cd, t), t))
    }
  }

  slices = List.filled_by(ribs.size, i => (ribs[i], ribs[(i + 1) % ribs.size]))
  Figure { slices, falloff: shape.falloff, mode: shape.mode, weight: opacity_in(shape, F64(frame)) }
}

// Returns the whole scene at the middle of each of `count` equal parts of the exposure.
pub fn instants(
  scene: [Shape],
  frame: Int,
  opens: F64,
  closes: F64,
  count: Int,
) -> List<List<Figure>> {
  List.filled_by(count, i => {
    time = opens + (closes - opens) * (F64(i) + 0.5) / F64(count)
    scene.map(shape => Figure.of(shape, frame, time))
  })
}

// To save time, this drops the slices that are well above or below a row.
fn Figure.near(self, row: Int) -> Figure {
  slices = @slices.filter(((a, b)) => {
    max(max(a.inner.y, a.outer.y), max(b.inner.y, b.outer.y)) > F64(row) - 0.5
      and min(min(a.inner.y, a.outer.y), min(b.inner.y, b.outer.y)) < F64(row) + 1.5
  })

  Figure { ..self, slices }
}

// Each rib that passes through a spot gives it an opacity, and the strongest counts.
fn Figure.opacity(self, at: Spot) -> F64 {
  var winding = 0, ramp = 0.0
  for (a, b) in @slices {
    if (a.inner.y <= at.y) != (b.inner.y <= at.y) {
      crossing = a.inner.toward(b.inner, (at.y - a.inner.y) / (b.inner.y - a.inner.y))
      if crossing.x <= at.x {
        winding += if a.inner.y < b.inner.y { 1 } else { -1 }
      }
    }

    (before, after) = (a.side(at), b.side(at))
    if (before < 0.0) != (after < 0.0) {
      rib = a.toward(b, before / (before - after))
      (width, inward) = (rib.inner.distance(rib.outer), at.distance(rib.outer))
      if max(inward, at.distance(rib.inner)) < width { ramp = max(ramp, inward / width) }
    }
  }

  if winding != 0 { return 1.0 }
  if @falloff is :smooth { 3.0 * ramp.powi(2) - 2.0 * ramp.powi(3) } else { ramp }
}

// The program may be off by 1/32 of a pixel for cutting curves, 1/16 for shading them as triangles,
// and a little for rounding.
const leeway = 0.11

const nudges = [
  (0.0, 0.0),
  (-leeway, -leeway),
  (-leeway, leeway),
  (leeway, -leeway),
  (leeway, leeway),
]

// Returns the least and the most opaque that a pixel gets, if each sample may be nudged that far.
// The cuts are nudged apart from the adds, since their errors work the other way.
pub fn bounds(exposed: [List<Figure>], column: Int, row: Int) -> (F64, F64) {
  var low = 0.0, high = 0.0
  for figures in exposed {
    nearby = figures.map(figure => figure.near(row))
    for sample in model.sample_points(column, row).map(at => Spot.of(at)) {
      strengths = nudges.map(((x, y)) => {
        nearby.map(
          figure => figure.weight * figure.opacity(Spot { x: sample.x + x, y: sample.y + y })
        )
      })

      seen = strengths.flat_map(adds => strengths.map(cuts => {
        var spot = 0.0
        for i, figure in nearby {
          spot = if figure.mode is :cut { min(spot, 1.0 - cuts[i]) } else { max(spot, adds[i]) }
        }

        spot
      }))

      low += seen.min() else 0.0
      high += seen.max() else 0.0
    }
  }

  (low / F64(16 * exposed.size), high / F64(16 * exposed.size))
}
