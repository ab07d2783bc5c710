// Chooses the instants at which a frame is sampled, and finds the shapes at each.
part lemmas/exposure

import ./fade { Opacity, full_opacity }
import ./outline { Outline, Point, Spoke, lies_near, lies_on_the_way, units_per_pixel }
import ./shapes { Falloff, Frame, Mode, Shape, Time, ticks_per_frame, time_of }
import ./tracks { HasMode, Timeline, Track }

// The highest limit that a user can set. It lets a pixel's running total fit in 32 bits.
pub const most_instants = 4096
pub type Instants = Int where 1 <= it <= most_instants

// The shutter opens this many ticks before a frame's time, and closes as many after it.
pub type Reach = Int where 0 <= it <= ticks_per_frame / 2

pub data Shutter { reach: Reach, max_instants: Instants }

// One shape at one instant.
pub data Pose {
  outline: Outline,
  falloff: Falloff,
  mode: Mode = :add,
  opacity: Opacity = full_opacity,
}

pub Pose is HasMode {
  fn mode(self) -> Mode { @mode }
}

// All that a mask is drawn from. It has no frame number, so equal exposures give equal masks.
pub type Exposure = Timeline<Pose>

// Returns none unless the angle is from 0 to 360 degrees, at which the shutter never closes.
pub fn reach_of(degrees: F64) -> Reach? {
  if not (0.0 <= degrees <= 360.0) { return none }
  Reach.of(try (degrees / 360.0 * F64(ticks_per_frame / 2)).round().to_int())
}

fn distance(a: Point, b: Point) -> u32 {
  spec squared = (a.x - b.x).power(2) + (a.y - b.y).power(2)
  claim (result == 0) == (a == b)
  claim result * result <= squared < (result + 1) * (result + 1)

  u32(((a.x - b.x) * (a.x - b.x) + (a.y - b.y) * (a.y - b.y)).isqrt())
}

// The longer of the paths that a spoke's two ends take through three places.
spec fn path_through(a: Spoke, b: Spoke, c: Spoke) -> Int {
  max(
    distance(a.inner, b.inner) + distance(b.inner, c.inner),
    distance(a.outer, b.outer) + distance(b.outer, c.outer),
  )
}

spec fn is_longest_path(length: Int, a: [Spoke], b: [Spoke], c: [Spoke]) -> Bool {
  a.size == b.size
    and b.size == c.size
    and (every i in 0..b.size { path_through(a[i], b[i], c[i]) <= length })
    and (length == 0 or any i in 0..b.size { path_through(a[i], b[i], c[i]) == length })
}

// Whether the keys leave a shape at `place` for as long as the shutter is open.
pub spec fn Shutter.sees_at_rest(self, shape: Shape, frame: Frame, place: [Spoke]) -> Bool {
  shape.rests_at(place, frame, time_of(frame) - @reach, time_of(frame) + @reach)
}

// Returns the longest path that a control point takes while the shutter is open. No point of a
// curve goes farther than its control points do. Keys are on whole frames, so a path can only turn
// at the middle of the exposure.
fn Shutter.travel(self, shape: Shape, frame: Frame) -> Size {
  claim if shape.holds_still() { result == 0 }
  claim every place: Outline {
    if @sees_at_rest(shape, frame, place) { result == 0 }
  }

  claim is_longest_path(
    result,
    shape.outline_at(frame, time_of(frame) - @reach),
    shape.outline_at(frame, time_of(frame)),
    shape.outline_at(frame, time_of(frame) + @reach),
  )

  opening = shape.outline_at(frame, time_of(frame) - @reach)
  middle = shape.outline_at(frame, time_of(frame))
  closing = shape.outline_at(frame, time_of(frame) + @reach)
  var longest: Size = 0
  for i, spoke in middle {
    // So far, it's the longest of the paths before this one.
    invariant every done in 0..i {
      path_through(opening[done], middle[done], closing[done]) <= longest
    }

    invariant longest == 0 or any done in 0..i {
      path_through(opening[done], middle[done], closing[done]) == longest
    }

    inner: Int = distance(opening[i].inner, spoke.inner) + distance(spoke.inner, closing[i].inner)
    outer: Int = distance(opening[i].outer, spoke.outer) + distance(spoke.outer, closing[i].outer)
    longest = max(longest, max(inner, outer))
  }

  longest
}

// One instant for each pixel of travel, or part of one.
fn instants_for(travel: Size, limit: Instants) -> Instants {
  claim result <= limit

  // Below the limit they average at most a pixel apart, and no instant is wasted.
  claim result == limit or travel <= result * units_per_pixel
  claim result == 1 or travel > (result - 1) * units_per_pixel

  travel.ceil_div(units_per_pixel).clamp(1, limit)
}

// Cuts the exposure into `count` equal slices, and returns the middle of one.
pub fn Shutter.instant(self, frame: Frame, index: Size, count: Instants) -> Time {
  require index < count

  claim (result - time_of(frame)).abs() <= @reach
  claim if count == 1 { result == time_of(frame) }

  // It's within a tick of being `index` and a half slices after the shutter opens.
  claim ((result - time_of(frame) + @reach) * count - (2 * index + 1) * @reach).abs() < count

  time_of(frame) + @reach * (2 * index + 1 - count) / count
}

// Only the outline follows the time. The opacity is the frame's, for the whole exposure.
fn pose_at(shape: Shape, frame: Frame, time: Time) -> Pose {
  claim result.outline == shape.outline_at(frame, time), result.falloff == shape.falloff
  claim result.mode == shape.mode, result.opacity == shape.opacity.at(frame)
  claim never panics

  Pose {
    outline: shape.outline_at(frame, time),
    falloff: shape.falloff,
    mode: shape.mode,
    opacity: shape.opacity.at(frame),
  }
}

pub spec fn posed(shape: Shape, place: Outline, frame: Frame) -> Pose {
  Pose {
    outline: place,
    falloff: shape.falloff,
    mode: shape.mode,
    opacity: shape.opacity.at(frame),
  }
}

pub spec fn living(scene: [Shape], frame: Frame) -> [Shape] {
  scene.filter(shape => shape.is_alive(frame))
}

pub spec fn shown(scene: [Shape], frame: Frame) -> [Shape] {
  living(scene, frame).filter(shape => shape.opacity.at(frame) > 0)
}

// A shape that has no travel is taken at the frame's time.
pub spec fn Shutter.pose(self, shape: Shape, frame: Frame, time: Time) -> Pose {
  pose_at(shape, frame, if @travel(shape, frame) == 0 { time_of(frame) } else { time })
}

pub spec fn Shutter.poses(self, scene: [Shape], frame: Frame, time: Time) -> [Pose] {
  scene.map(shape => @pose(shape, frame, time))
}

// Whether an exposure has every living shape at every instant, in the shot's order. That's what a
// mask has to show, and leaving out those at opacity 0 is only a quicker way to draw it.
pub spec fn Shutter.lists(self, scene: [Shape], frame: Frame, listed: Exposure) -> Bool {
  every i in 0..listed.instants {
    listed.at(i) == @poses(living(scene, frame), frame, @instant(frame, i, listed.instants))
  }
}

// With just one instant, even a shape that travels is as good as still.
spec fn Shutter.is_track_of(
  self,
  track: Track<Pose>,
  shape: Shape,
  frame: Frame,
  count: Instants,
) -> Bool {
  if @is_still(shape, frame) or count == 1 {
    return track is :still(pose) and pose == pose_at(shape, frame, time_of(frame))
  }

  track is :moving(course)
    and course == range_list(0, count).map(i => pose_at(shape, frame, @instant(frame, i, count)))
}

fn Shutter.track(self, shape: Shape, frame: Frame, travel: Size, count: Instants) -> Track<Pose> {
  proved require travel == @travel(shape, frame)

  claim @is_track_of(result, shape, frame, count)

  if travel == 0 or count == 1 { return :still(pose_at(shape, frame, time_of(frame))) }
  :moving(List.filled_by(count, i => pose_at(shape, frame, @instant(frame, i, count))))
}

// All the shapes share the fastest one's instants. If each were blurred alone, a seam would show
// between two that touch and move together.
pub fn Shutter.expose(self, scene: [Shape], frame: Frame) -> Exposure {
  spec alive = living(scene, frame)

  claim result.instants <= @max_instants
  claim result.instants == @max_instants
    or every shape in alive { @travel(shape, frame) <= result.instants * units_per_pixel }

  claim result.instants == 1 or any shape in alive {
    @travel(shape, frame) > (result.instants - 1) * units_per_pixel
  }

  // `faded_shapes_change_no_pixel`, in src/rules.stet, covers the other living shapes.
  claim every i in 0..result.instants {
    result.at(i) == @poses(shown(scene, frame), frame, @instant(frame, i, result.instants))
  }

  // No time goes into drawing a shape that can't be seen, or into posing a still one twice.
  claim every i in 0..result.instants {
    every pose in result.at(i) { pose.opacity > 0 }
  }

  claim @has_tracks(result.tracks, shown(scene, frame), frame, result.instants)

  travels = scene.map(shape => if shape.is_alive(frame) { @travel(shape, frame) } else { 0 })
  count = instants_for(travels.max() else 0, @max_instants)

  prove every at, shape in scene {
    travels[at] == if shape.is_alive(frame) { @travel(shape, frame) } else { 0 }
  }

  var tracks = List<Track<Pose>>()
  for at, shape in scene {
    invariant @has_tracks(tracks, shown(scene[..at], frame), frame, count)

    proof shown_shapes_keep_order(scene, frame, at)
    if not shape.is_shown(frame) { continue }
    tracks.push(@track(shape, frame, travels[at], count))
  }

  exposed = Exposure { instants: count, tracks }
  proof tracks_give_poses(self, shown(scene, frame), frame, exposed)
  exposed
}

// Unless it has reached the limit, a frame has an instant for each pixel that any control point
// moves along an axis, between any two times when the shutter is open. Two units are for rounding.
pub proof fn instants_keep_up(
  shutter: Shutter,
  scene: [Shape],
  frame: Frame,
  shape: Shape,
  early: Time,
  late: Time,
) {
  spec count = shutter.expose(scene, frame).instants

  require scene.has(shape), shape.is_alive(frame)
  require time_of(frame) - shutter.reach <= early <= late <= time_of(frame) + shutter.reach

  claim count == shutter.max_instants
    or lies_near(
      shape.outline_at(frame, early),
      shape.outline_at(frame, late),
      count * units_per_pixel + 2,
    )

  travel_misses_nothing(shutter, shape, frame, early, late)
}

// A shape that's at rest is in every instant exactly as it was keyed, whatever the others do.
pub proof fn resting_shape_is_exact(
  shutter: Shutter,
  scene: [Shape],
  frame: Frame,
  shape: Shape,
  place: Outline,
  listed: Exposure,
) {
  require shutter.lists(scene, frame, listed)
  require scene.has(shape), shape.is_alive(frame), shutter.sees_at_rest(shape, frame, place)

  claim every i in 0..listed.instants { listed.at(i).has(posed(shape, place, frame)) }

  prove shape.outline_at(frame, time_of(frame)) == place
  prove shutter.travel(shape, frame) == 0
}

// No instant shows an outline partway through a hold, and no frame shows both of its keys.
pub proof fn hold_is_never_blended(
  shutter: Shutter,
  shape: Shape,
  next: Size,
  frame: Frame,
  time: Time,
) {
  require 1 <= next < shape.keys.size, (time - time_of(frame)).abs() <= shutter.reach

  spec held = shape.keys[next - 1]
  spec after = shape.keys[next]
  spec seen = shutter.pose(shape, frame, time).outline

  require held.motion is :hold

  claim if time_of(held.frame) <= time and frame < after.frame { seen == held.outline }
  claim if frame == after.frame and time <= time_of(frame) { seen == after.outline }
}

// A frame before a hold's jump sees the shape as if the held key were its last, and any later frame
// as if the next key were its first. So the jump adds no travel, and the moves beside it are as
// usual.
pub proof fn hold_hides_its_far_side(
  shutter: Shutter,
  shape: Shape,
  next: Size,
  frame: Frame,
  near: Shape,
  time: Time,
) {
  require 1 <= next < shape.keys.size, (time - time_of(frame)).abs() <= shutter.reach
  require shape.keys[next - 1].motion is :hold, shape.is_near_side(next, frame, near)

  claim shutter.travel(shape, frame) == shutter.travel(near, frame)
  claim shutter.pose(shape, frame, time).outline == shutter.pose(near, frame, time).outline

  shapes.near_side_is_enough(shape, next, frame, near, time_of(frame) - shutter.reach)
  shapes.near_side_is_enough(shape, next, frame, near, time_of(frame))
  shapes.near_side_is_enough(shape, next, frame, near, time_of(frame) + shutter.reach)
  shapes.near_side_is_enough(shape, next, frame, near, time)
}

pub proof fn only_the_living_count(shutter: Shutter, one: [Shape], other: [Shape], frame: Frame) {
  require living(one, frame) == living(other, frame)

  claim shutter.expose(one, frame) == shutter.expose(other, frame)
}

// Whether each shape is alive in neither of two frames, or else is alive and rests at the same
// place and opacity in both, whatever it does between them.
pub spec fn Shutter.sees_same_rest(self, scene: [Shape], one: Frame, other: Frame) -> Bool {
  every shape in scene {
    shape.is_alive(one) == shape.is_alive(other)
      and if shape.is_alive(one) {
        shape.opacity.at(one) == shape.opacity.at(other) and any key in shape.keys {
          @sees_at_rest(shape, one, key.outline) and @sees_at_rest(shape, other, key.outline)
        }
      }
  }
}

pub proof fn same_rest_gives_same_exposure(
  shutter: Shutter,
  scene: [Shape],
  one: Frame,
  other: Frame,
) {
  require shutter.sees_same_rest(scene, one, other)

  claim shutter.expose(scene, one) == shutter.expose(scene, other)
  claim shutter.expose(scene, one).instants == 1

  (first, second) = (shutter.expose(scene, one), shutter.expose(scene, other))
  same_lives_give_same_shapes(scene, one, other)
  prove every shape in living(scene, one) {
    shutter.is_still(shape, one)
      and shutter.is_still(shape, other)
      and pose_at(shape, one, time_of(one)) == pose_at(shape, other, time_of(other))
  } by {
    prove scene.has(shape) and shape.is_alive(one)
    prove shape.opacity.at(one) == shape.opacity.at(other)
  }

  prove first.instants == 1 and second.instants == 1
  prove every at, shape in shown(scene, one) { first.tracks[at] == second.tracks[at] } by {
    prove living(scene, one).has(shape)
    prove first.tracks[at] == :still(pose_at(shape, one, time_of(one)))
    prove second.tracks[at] == :still(pose_at(shape, other, time_of(other)))
  }
}
