import random
import ./exposure { Pose, Shutter, most_instants }
import ./fade { full_opacity }
import ./fixtures { crowd, disc, hard_shape, keyed, square, varied, wanderer }
import ./ideal
import ./model
import ./outline { Outline, Point, Spoke }
import ./shapes { Falloff, Frame, Shape, ticks_per_frame, time_of }
import ./tracks { Track }

const wide_open = Shutter { reach: ticks_per_frame / 2, max_instants: 64 }

// A level may be this far from the exact one. Each sample is rounded to 16 bits, and then so is
// their mean, and the rest is for the F32 arithmetic before that.
const plain_rounding = 1.05

// A sample that's dimmed is rounded once more.
const dimmed_rounding = 1.55

fn rows_of(exposed: Exposure, width: u16, height: u16) -> List<List<u16>> {
  var rows = List<List<u16>>()
  each_row(exposed, width, height, row => rows.push(row))
  rows
}

fn mask_of(scene: [Shape], frame: Frame, width: u16, height: u16) -> List<List<u16>> {
  rows_of(wide_open.expose(scene, frame), width, height)
}

fn pose_in(track: Track<Pose>, instant: Size) -> Pose {
  match track {
    :still(pose) => pose
    :moving(course) => course[instant]
  }
}

fn meshes_by_instant(exposed: Exposure) -> List<List<Mesh>> {
  List.filled_by(exposed.instants, i => exposed.tracks.map(track => Mesh.of(pose_in(track, i))))
}

// Two segments that loop and fold at random, near the row where two bands meet.
fn scribble(edit rng: random.Rng) -> Outline {
  List.filled_by(6, _ => {
    inner = Point { x: rng.below(7 * 256) - 2 * 256, y: rng.below(8 * 256) + (band_rows - 4) * 256 }
    Spoke {
      inner,
      outer: Point { x: inner.x + rng.below(600) - 300, y: inner.y + rng.below(600) - 300 },
    }
  })
}

// Compares one column in every `stride`. Each row starts at one that's chosen at random.
fn compare_with_model(
  edit rng: random.Rng,
  rows: [List<u16>],
  instants: [List<Mesh>],
  rounding: F64,
  stride: Int = 1,
) {
  for row, levels in rows {
    for column in rng.below(stride)..levels.size by stride {
      expect F64(levels[column]).is_near(model.level(instants, column, row), rounding)
    }
  }
}

// The picture has three bands, and each of its rows takes more than one word of a PixelSet.
fn compare_with_ideal(edit rng: random.Rng, scene: [Shape], rounding: F64) {
  (frame, angle) = (1 + rng.below(6), [90.0, 172.8, 360.0][rng.below(3)])
  limit: Instants = [5, 24][rng.below(2)]
  reach = exposure.reach_of(angle) else panic("it's in range")
  exposed = Shutter { reach, max_instants: limit }.expose(scene, frame)

  // Rounding positions and distances to 1/256 of a pixel changes a path by under 0.02.
  (opens, closes) = (F64(frame) - angle / 720.0, F64(frame) + angle / 720.0)
  alive = ideal.alive_in(scene, frame)
  (count, travel) = (exposed.instants, ideal.travel(alive, frame, opens, closes))
  expect count == limit or (count < limit and travel < F64(count) + 0.02)
  expect travel > F64(count - 1) - 0.02

  (rows, instants) = (rows_of(exposed, 70, 40), ideal.instants(alive, frame, opens, closes, count))
  for row, levels in rows {
    for column in rng.below(10)..70 by 10 {
      (low, high) = ideal.bounds(instants, column, row)
      expect 65_535.0 * low - rounding <= F64(levels[column]) <= 65_535.0 * high + rounding
    }
  }
}

// ---- Cores, feathers and opacity

test "the core is solid, the outside is clear, and the feather runs between" {
  shape = keyed([(0, square(3.0, -1.0, 3.0, feather: 2.0))])
  expect mask_of([shape], 0, 9, 1)
    == [[0, 16_384, 49_151, 65_535, 65_535, 65_535, 49_151, 16_384, 0]]
}

test "an arm that bends back over the chest leaves a hole only if it's twisted" {
  shoulder: List<(Int, Int)> = [(10, 10), (90, 10), (90, 60), (70, 60)]
  hand: List<(Int, Int)> = [(20, 70), (20, 40)]
  rest: List<(Int, Int)> = [(70, 50), (80, 50), (80, 20), (60, 20), (60, 90), (10, 90)]
  straight = mask_of([hard_shape(shoulder + hand + rest)], 1, 100, 100)
  twisted = hard_shape(shoulder + hand.reversed() + rest)
  holed = mask_of([twisted], 1, 100, 100)
  expect straight[55][30] == 65_535 and holed[55][30] == 0

  // The gap between the arm and the body is clear either way.
  expect straight[30][70] == 0 and holed[30][70] == 0

  // As a shape of its own, the twisted arm leaves the body solid.
  body = hard_shape([(10, 10), (60, 10), (60, 90), (10, 90)])
  arm = hard_shape([(60, 10)] + shoulder[1..] + hand.reversed() + rest[..4])
  expect mask_of([body, arm], 1, 100, 100)[10..90].all(row => row[10..60].min() == 65_535)
}

test "opacity dims the core and the feather, and the strongest shape still wins" {
  veil = keyed([(0, square(3.0, -1.0, 3.0, feather: 2.0))])
  half = Shape { ..veil, opacity: :steady(full_opacity / 2) }
  expect mask_of([half, keyed([(0, square(5.0, -1.0, 2.0))]), half], 0, 9, 1)
    == [[0, 8_192, 24_576, 32_768, 32_768, 65_535, 65_535, 8_192, 0]]
}

test "a copy of a shape adds nothing to it" (seed: u32) {
  var rng = random.new(seed)
  shape = keyed([(0, scribble(edit rng)), (2, scribble(edit rng))])
  expect mask_of([shape, shape], 1, 4, 20) == mask_of([shape], 1, 4, 20)
}

// ---- Cuts

test "a soft cut fades a solid shape out, as far as its opacity" {
  wall = keyed([(0, square(-1.0, -1.0, 20.0))])
  cut = Shape { ..keyed([(0, square(3.0, -1.0, 3.0, feather: 2.0))]), mode: :cut }
  expect mask_of([wall, cut], 0, 9, 1)
    == [[65_535, 49_151, 16_384, 0, 0, 0, 16_384, 49_151, 65_535]]
  expect mask_of([wall, Shape { ..cut, opacity: :steady(full_opacity / 4) }], 0, 5, 1)
    == [[65_535, 61_439, 53_247, 49_151, 49_151]]
}

test "a cut that copies a feathered add leaves a rim" {
  shape = keyed([(0, square(3.0, -1.0, 3.0, feather: 2.0))])
  expect mask_of([shape, Shape { ..shape, mode: :cut }], 0, 9, 1)
    == [[0, 16_384, 16_384, 0, 0, 0, 16_384, 16_384, 0]]
}

// ---- Blur

test "a square that moves its own width in a frame is smeared evenly" {
  shape = keyed([(0, square(0.0, 0.0, 4.0)), (2, square(8.0, 0.0, 4.0))])
  eighths = [0, 0, 1, 3, 5, 7, 7, 5, 3, 1, 0, 0]
  expect mask_of([shape], 1, 12, 1) == [eighths.map(n => u16((n * 65_535 + 4) / 8))]
}

test "two shapes that touch and move together show no seam" {
  pair = [-10.0, 0.3].map(left => keyed([
    (0, square(left, -1.0, 10.3)),
    (2, square(left + 6.0, -1.0, 10.3)),
  ]))
  expect mask_of(pair, 1, 8, 1) == [List.filled(8, u16(65_535))]
}

test "the most instants don't overflow a pixel's total" {
  // The outline doubles back through the second pixel, so that one is added up sample by sample.
  pose = Pose { outline: square(-9.0, -5.0, 10.5) + square(1.5, -5.0, 10.0), falloff: :linear }
  expect rows_of(
    Exposure { instants: most_instants, tracks: [:moving(List.filled(most_instants, pose))] },
    3,
    1,
  ) == [[65_535, 65_535, 65_535]]
}

// ---- Still shapes among moving ones

test "a still shape doesn't flicker as another one speeds up" {
  still = keyed([(1, disc(4.3, 4.6, 2.0, feather: 1.5)), (5, disc(4.3, 4.6, 2.0, feather: 1.5))])
  runner =
    keyed([(0, square(0.0, 10.0, 3.0)), (2, square(6.0, 10.0, 3.0)), (4, square(-30.0, 10.0, 3.0))])
  expect mask_of([still, runner], each(0..7), 9, 14)[..9] == mask_of([still], 0, 9, 9)
}

test "a still hole in a still veil doesn't flicker as another cut moves" {
  veil = Shape { ..keyed([(1, disc(4.3, 4.6, 3.0, feather: 1.5))]), opacity: :steady(700_000_000) }
  hole = Shape { ..keyed([(1, disc(3.1, 4.2, 1.0, feather: 2.0))]), mode: :cut }
  runner = Shape {
    ..keyed([(1, square(0.0, 10.0, 3.0)), (3, square(16.0, 10.0, 3.0))]),
    mode: :cut,
  }

  var scene: List<Shape> = [veil, hole]
  scene.insert(each(0..3), runner)
  expect mask_of(scene, each(0..4), 9, 14)[..9] == mask_of([veil, hole], 0, 9, 9)
}

// A shape that's posed at every instant is drawn at every instant, and never on the backdrop.
test "drawing still shapes once changes no pixel, wherever the moving cuts are" (seed: u32) {
  var rng = random.new(seed)
  scene = List.filled_by(12, _ => {
    shape = wanderer(edit rng, 100, 30)
    Shape {
      ..varied(edit rng, shape),
      keys: shape.keys[..if rng.below(2) == 0 { 1 } else { shape.keys.size }],
    }
  })

  exposed = Shutter { ..wide_open, max_instants: 3 }.expose(scene, 2 + rng.below(3))
  redrawn = Exposure {
    instants: exposed.instants,
    tracks: exposed.tracks.map(
      track => :moving(List.filled_by(exposed.instants, i => pose_in(track, i)))
    ),
  }

  expect rows_of(exposed, 100, 36) == rows_of(redrawn, 100, 36)
}

// ---- Random scenes, against the model of triangles

test "a scene matches the model at every pixel" (seed: u32, falloffs: [Falloff; 3]) {
  var rng = random.new(seed)
  scene = falloffs.map(falloff => {
    keys = List.filled_by(1 + rng.below(3), frame => (Frame(frame), scribble(edit rng)))
    Shape { ..keyed(keys), falloff }
  })

  exposed = Shutter { ..wide_open, max_instants: 3 }.expose(scene, 1)
  rows = rows_of(exposed, 3, band_rows + 3)
  compare_with_model(edit rng, rows, meshes_by_instant(exposed), plain_rounding)
}

test "a wide scene with many instants matches the model" (seed: u32) {
  var rng = random.new(seed)
  scene = List.filled_by(4, _ => wanderer(edit rng, 140, 40))
  exposed = Shutter { ..wide_open, max_instants: 12 }.expose(scene, 1 + rng.below(6))
  rows = rows_of(exposed, 140, 40)
  compare_with_model(edit rng, rows, meshes_by_instant(exposed), plain_rounding, stride: 70)
}

// The model is given every living shape at every instant, and so knows nothing of the backdrop.
test "still and moving cuts and adds match the model in any order" (seed: u32) {
  var rng = random.new(seed)
  scene = List.filled_by(6, _ => {
    shape = keyed([(1, scribble(edit rng)), (3, scribble(edit rng))])
    varied(edit rng, shape)
  })

  exposed = Shutter { ..wide_open, max_instants: 2 }.expose(scene, 2)
  instants = [-1, 1].map(quarters => ideal.alive_in(scene, 2).map(shape => Mesh.of(Pose {
    outline: shape.outline_at(2, time_of(2) + quarters * ticks_per_frame / 4),
    falloff: shape.falloff,
    mode: shape.mode,
    opacity: shape.opacity.at(2),
  })))

  compare_with_model(edit rng, rows_of(exposed, 3, band_rows + 3), instants, dimmed_rounding)
}

// ---- Random scenes, against exact curves

test "a moving scene is as its exact curves say" (seed: u32) {
  var rng = random.new(seed)
  scene = List.filled_by(3, _ => wanderer(edit rng, 70, 40))
  compare_with_ideal(edit rng, scene, plain_rounding)
}

test "a scene with cuts, fades and lives is as its exact curves say" (seed: u32) {
  var rng = random.new(seed)
  scene = crowd(edit rng, 5)
  compare_with_ideal(edit rng, scene, dimmed_rounding)
}
