import random
import ./fade { Fade, FadeKey }
import ./fixtures { crowd, keyed, square }
import ./ideal

const half_open = Shutter { reach: ticks_per_frame / 4, max_instants: 64 }
const wide_open = Shutter { reach: ticks_per_frame / 2, max_instants: 64 }

fn sliding(pixels_a_frame: F64) -> Shape {
  keyed([(0, square(0.0, 0.0, 4.0)), (4, square(4.0 * pixels_a_frame, 0.0, 4.0))])
}

fn instant_count(scene: [Shape], frame: Frame) -> Int { half_open.expose(scene, frame).instants }

// The poses that a track keeps.
fn poses_in(track: Track<Pose>) -> List<Pose> {
  match track {
    :still(pose) => [pose]
    :moving(course) => course
  }
}

test "the count follows the travel, up to the limit" {
  speeds = [0.0, 2.0, 2.5, 20.0, -20.0, 126.0, 128.0, 5000.0]
  expect speeds.map(speed => instant_count([sliding(speed)], 2)) == [1, 1, 2, 10, 10, 63, 64, 64]
}

test "only the part of a move that the shutter sees is counted" {
  expect [0, 1, 4, 5].map(frame => instant_count([sliding(20.0)], frame)) == [5, 10, 5, 1]
}

test "a shape that bounces back to where it began has still moved" {
  home = square(0.0, 0.0, 4.0)
  expect instant_count([keyed([(0, home), (1, square(12.0, 16.0, 4.0)), (2, home)])], 1) == 10
}

test "a feather that moves around a still core is counted" {
  swelling = keyed([(0, square(0.0, 0.0, 4.0)), (2, square(0.0, 0.0, 4.0, feather: 40.0))])
  expect instant_count([swelling], 1) == 15
}

test "the fastest shape sets the count" {
  expect instant_count([sliding(4.0), sliding(20.0), sliding(0.0)], 2) == 10
  expect instant_count([], 2) == 1
}

test "a shape only counts in the frames of its life, and then for the whole exposure" {
  brief = Shape { ..sliding(20.0), first: 2, last: 2 }
  expect [1, 2, 3].map(frame => instant_count([sliding(4.0), brief], frame)) == [2, 10, 2]
  expect half_open.expose([brief], 2) == half_open.expose([sliding(20.0)], 2)
}

test "a shape leaves no trace outside its life" (seed: u32) {
  var rng = random.new(seed)
  (scene, frame) = (crowd(edit rng, 6), rng.below(8))
  expect wide_open.expose(scene, frame) == wide_open.expose(ideal.alive_in(scene, frame), frame)
}

test "a frame is drawn as if the keys beyond a hold weren't there" (seed: u32) {
  var rng = random.new(seed)
  scene = crowd(edit rng, 6)
  shutter = Shutter { reach: each(0, 1, ticks_per_frame / 4, wide_open.reach), max_instants: 8 }
  for frame in 0..14 {
    trimmed = scene.map(shape => Shape { ..shape, keys: ideal.keys_seen(shape, frame) })
    expect shutter.expose(scene, frame) == shutter.expose(trimmed, frame)
  }
}

test "a fade adds no instants, and every instant has the frame's own opacity" {
  keys = [FadeKey { frame: 2, value: full_opacity / 4 }, FadeKey { frame: 4, value: full_opacity }]
  expect instant_count([Shape { ..sliding(0.0), opacity: :keyed(keys) }], 3) == 1
  (frame, opacity) = each((2, full_opacity / 4), (3, full_opacity / 8 * 5))
  exposed = half_open.expose([Shape { ..sliding(8.0), opacity: :keyed(keys) }], frame)
  expect poses_in(exposed.tracks[0]).map(pose => pose.opacity) == List.filled(4, opacity)
}

test "a shape at opacity 0 counts toward the instants, and changes nothing else" {
  keys = [FadeKey { frame: 2, value: 0 }, FadeKey { frame: 4, value: full_opacity }]
  opacity: Fade = each(:steady(0), :keyed(keys))
  faded = Shape { ..sliding(8.0), mode: each(Mode.all), opacity }
  expect instant_count([faded], 2) == 4
  expect half_open.expose([sliding(0.0), sliding(8.0), faded], 2)
    == half_open.expose([sliding(0.0), sliding(8.0)], 2)
}

test "instants are spread evenly around the frame" {
  exposed = half_open.expose([sliding(8.0)], 2)
  lefts = poses_in(exposed.tracks[0]).map(pose => pose.outline[0].inner.x)
  expect lefts.map(x => F64(x) / 256.0) == [14.5, 15.5, 16.5, 17.5]
}

test "instants are even in time, and so are farther apart where a shape sets off" {
  exposed = half_open.expose([sliding(16.0)], 0)
  lefts = poses_in(exposed.tracks[0]).map(pose => pose.outline[0].inner.x)
  expect lefts.map(x => F64(x) / 256.0) == [0.0, 0.0, 1.0, 3.0]
}

test "a closed shutter sees only the frame's own time" {
  exposed = Shutter { reach: 0, max_instants: 64 }.expose([sliding(8.0)], 2)
  expect exposed.tracks == [:still(Pose { outline: square(16.0, 0.0, 4.0), falloff: :linear })]
  expect exposed.instants == 1
}

test "a shape that moves at all is posed at each instant" {
  exposed = half_open.expose([sliding(0.0), sliding(1.0 / 64.0), sliding(4.0)], 2)
  expect exposed.tracks.map(track => poses_in(track).size) == [1, 2, 2]
}

test "a shape that travels is still if the frame has just one instant" {
  exposed = Shutter { ..half_open, max_instants: 1 }.expose([sliding(8.0)], 2)
  expect exposed.tracks == [:still(Pose { outline: square(16.0, 0.0, 4.0), falloff: :linear })]
}

test "a cut counts toward the instants, and still shapes around it are posed once" {
  (still, cut) = (sliding(0.0), Shape { ..sliding(4.0), mode: :cut })
  exposed = half_open.expose([still, cut, still, Shape { ..still, mode: :cut }], 2)
  expect exposed.instants == 2
  expect exposed.tracks.map(track => (track.mode(), poses_in(track).size))
    == [(Mode.add, 1), (:cut, 2), (:add, 1), (:cut, 1)]
}

test "shutter angles" {
  expect reach_of(0.0) == 0 and reach_of(180.0) == half_open.reach
  expect reach_of(each(-0.0001, 360.0001, F64.nan())) is none
}
