import random
import ./exposure { Pose }
import ./fixtures { disc, point, polygon, square, tangle }
import ./model
import ./outline { Spoke }

// Shades a picture that's `side` pixels square, and passes on each sample with its opacity from 0
// to 1.
fn each_sample(shape: Mesh, side: u16, visit: fn(Point, F64)) {
  band = Band { width: side, top: 0, bottom: side }
  var onto = Layer(band.size())
  shade(shape, band, edit onto)
  for row in 0..Int(side) {
    for column in 0..Int(side) {
      samples = onto.samples_at(band.pixel(column, row))
      for k, at in model.sample_points(column, row) { visit(at, F64(samples[k]) / 65_535.0) }
    }
  }
}

// Half a level for rounding to 16 bits, and a little for the F32 arithmetic before that.
const rounding = 0.55 / 65_535.0

test "a square's feather is a straight ramp with no cracks" {
  each_sample(
    Mesh.of(Pose { outline: square(5.0, 5.0, 4.0, feather: 4.0), falloff: :linear }),
    14,
    (at, shaded) => {
      beyond_core = F64(max((at.x - 7 * 256).abs(), (at.y - 7 * 256).abs())) / 256.0 - 2.0
      expected = if 0.0 < beyond_core < 4.0 { 1.0 - beyond_core / 4.0 } else { 0.0 }
      expect shaded.is_near(expected, rounding)
    },
  )
}

// Between two circles, the points of equal opacity form a circle too. That gives an answer that
// owes nothing to meshes or triangles.
test "a feather that's 2 pixels wide on one side and 14 on the other follows its curves" {
  (core, rim) = (disc(10.0, 16.0, 6.0), disc(16.0, 16.0, 14.0))
  lopsided = List.filled_by(core.size, i => Spoke { inner: core[i].inner, outer: rim[i].outer })
  each_sample(Mesh.of(Pose { outline: lopsided, falloff: :linear }), 32, (at, shaded) => {
    (x, y, out) = (F64(at.x) / 256.0, F64(at.y) / 256.0, 1.0 - shaded)
    if (x - 10.0).hypot(y - 16.0) > 6.05 and (x - 16.0).hypot(y - 16.0) < 14.0 {
      expect (x - 10.0 - 6.0 * out).hypot(y - 16.0).is_near(6.0 + 8.0 * out, 0.1)
    }
  })
}

test "two feathers that cross in a slot don't add up" {
  // A U whose slot runs from x = 4 to 8. Each wall's feather reaches the other wall.
  corners = [
    (0.0, -1.0, 0.0),
    (4.0, -1.0, 4.0),
    (4.0, 13.0, 4.0),
    (8.0, 13.0, -4.0),
    (8.0, -1.0, -4.0),
    (12.0, -1.0, 0.0),
    (12.0, 16.0, 0.0),
    (0.0, 16.0, 0.0),
  ]
  slotted = polygon(corners.map(((x, y, reach)) => Spoke {
    inner: point(x, y),
    outer: point(x + reach, y),
  }))

  each_sample(Mesh.of(Pose { outline: slotted, falloff: :linear }), 12, (at, shaded) => {
    across = (F64(at.x) / 256.0 - 4.0) / 4.0
    if 0.0 < across < 1.0 { expect shaded.is_near(max(across, 1.0 - across), rounding) }
  })
}

test "a tangled feather shows its strongest triangle at every sample" (
  seed: u32,
  falloff: Falloff,
) {
  var rng = random.new(seed)
  spokes = tangle(edit rng, 7, 5)
  each_sample(Mesh(spokes, falloff), 7, (at, shaded) => {
    expect shaded.is_near(model.triangle_opacities(spokes, falloff, at).max() else 0.0, rounding)
  })
}

test "an edge's change fits in an i32 at every sample" {
  longest = 2 * outline.max_pixels * units_per_pixel
  for k in 0..16 {
    expect longest * Int(offsets_x[k].abs() + offsets_y[k].abs()) < i32.max_value()
  }
}
