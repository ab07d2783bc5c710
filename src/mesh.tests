import random
import ./fixtures { disc, tangle }
import ./model

const whole_picture = Band { width: 201, top: 0, bottom: 201 }

fn spokes_of(controls: [Spoke]) -> List<Spoke> {
  Mesh.of(Pose { outline: controls, falloff: :linear }).spokes
}

test "the pieces of a circle stay close to it" {
  radius = each(1.0, 10.0, 100.0)
  ring = Mesh.of(Pose { outline: disc(0.0, 100.0, radius), falloff: :linear })
  for (from, to) in ring.panels(whole_picture) {
    middle = length(from.inner.x + to.inner.x, from.inner.y + to.inner.y - 200 * 256) / 512.0
    expect middle.is_near(radius, 1.0 / 32.0 + 0.0002 * radius)
  }
}

test "a band gets each panel whose core or feather reaches it" {
  ring = Mesh.of(Pose { outline: disc(0.0, 15.0, 10.0, feather: 3.0), falloff: :linear })
  row = each(0..30)
  visited = ring.panels(Band { width: 1, top: u16(row), bottom: u16(row + 1) }).list()
  panels =
    List.filled_by(ring.spokes.size, i => (ring.spokes[i], ring.spokes[(i + 1) % ring.spokes.size]))
  expect visited == panels.filter(((from, to)) => {
    rows = [from.inner, from.outer, to.inner, to.outer].map(corner => corner.y / 256)
    rows.any(other => other <= row) and rows.any(other => other >= row)
  })
}

test "a shape's columns are those that it spans in the band, and in the picture" {
  ring = Mesh.of(Pose { outline: disc(30.5, 20.0, 10.0, feather: 3.0), falloff: :linear })
  expect ring.columns(Band { width: 99, top: 16, bottom: 32 }) == Run { start: 17, end: 44 }
  expect ring.columns(Band { width: 20, top: 16, bottom: 32 }) == Run { start: 17, end: 20 }
  expect ring.columns(Band { width: 17, top: 16, bottom: 32 }) is none
  expect ring.columns(Band { width: 99, top: 34, bottom: 50 }) is none
  expect ring.columns(Band { width: 99, top: 32, bottom: 48 }) is some(Run { start, end })
    and 20 < start
    and end < 40
}

test "a tangled shape reaches no sample outside its columns" (seed: u32) {
  var rng = random.new(seed)
  (spokes, row) = (tangle(edit rng, 12, 2 + seed % 3), rng.below(12))
  band = Band { width: 12, top: u16(row), bottom: u16(row + 1) }
  spanned = Mesh(spokes, :linear).columns(band) else Run { start: 0, end: 0 }
  for column in 0..12 {
    for at in model.sample_points(column, row) {
      is_reached =
        model.is_in_core(spokes, at) or not model.triangle_opacities(spokes, :linear, at).is_empty()
      expect spanned.start <= column < spanned.end or not is_reached
    }
  }
}

test "neighboring spokes differ by at most a pixel, and some rounding" {
  ring = Mesh.of(Pose { outline: disc(0.0, 100.0, 5.0, feather: 80.0), falloff: :linear })
  for (from, to) in ring.panels(whole_picture) {
    x = (to.outer.x - to.inner.x) - (from.outer.x - from.inner.x)
    y = (to.outer.y - to.inner.y) - (from.outer.y - from.inner.y)
    expect length(x, y) <= 256.0 + 3.0
  }
}

test "an outline that's drawn backward has the same spokes" (controls: [Spoke; 6]) {
  [a, b, c, d, e, f] = controls
  forward = spokes_of(controls)
  expect forward[0] == a and forward.has(d)
  expect spokes_of([a, f, e, d, c, b])[1..] == forward[1..].reversed()
}

test "the pieces of any segment stay within 1/32 of a pixel of it, and some rounding" (
  controls: [Spoke; 6],
) {
  spokes = cut_segment(controls, 0) + [controls[3]]
  for i in 1..spokes.size {
    t = (F64(i) - 0.5) / F64(spokes.size - 1)
    expect stray(controls[..4].map(spoke => spoke.inner), t, spokes[i - 1].inner, spokes[i].inner)
      <= 8.71
    expect stray(controls[..4].map(spoke => spoke.outer), t, spokes[i - 1].outer, spokes[i].outer)
      <= 8.71
  }
}

// Returns how many units the middle of a straight piece is from a segment's point at `t`.
fn stray(controls: [Point], t: F64, from: Point, to: Point) -> F64 {
  weights = [(1.0 - t).powi(3), 3.0 * t * (1.0 - t).powi(2), 3.0 * t * t * (1.0 - t), t.powi(3)]
  var x = -F64(from.x + to.x) / 2.0, y = -F64(from.y + to.y) / 2.0
  for i, weight in weights {
    x += weight * F64(controls[i].x)
    y += weight * F64(controls[i].y)
  }

  x.hypot(y)
}
