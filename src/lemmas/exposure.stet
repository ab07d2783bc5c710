// Which shapes go in the backdrop, and why three looks at a shape measure all of its travel.
part of exposure

pub spec fn Shutter.is_still(self, shape: Shape, frame: Frame) -> Bool {
  @travel(shape, frame) == 0
}

pub spec fn Shutter.backdrop_poses(self, scene: [Shape], frame: Frame) -> [Pose] {
  last = scene.last() else return []
  earlier = @backdrop_poses(scene[..scene.size - 1], frame)
  if @is_still(last, frame) { return earlier + [pose_at(last, frame, time_of(frame))] }
  if last.mode is :cut { [] } else { earlier }
}

pub spec fn Shutter.instant_poses(self, scene: [Shape], frame: Frame, time: Time) -> [Pose] {
  last = scene.last() else return []
  earlier = @instant_poses(scene[..scene.size - 1], frame, time)
  if @is_still(last, frame) {
    if last.mode is :cut { earlier + [pose_at(last, frame, time_of(frame))] } else { earlier }
  } else {
    if last.mode is :cut {
      @poses(scene, frame, time)
    } else {
      earlier + [pose_at(last, frame, time)]
    }
  }
}

spec fn Shutter.is_moving_cut(self, shape: Shape, frame: Frame) -> Bool {
  shape.is_alive(frame) and shape.mode is :cut and not @is_still(shape, frame)
}

// Whether `start` is just after the last moving cut, or is 0 if there's none.
spec fn Shutter.follows_moving_cuts(self, scene: [Shape], frame: Frame, start: Int) -> Bool {
  0 <= start <= scene.size
    and (start == 0 or @is_moving_cut(scene[start - 1], frame))
    and every at in start..scene.size { not @is_moving_cut(scene[at], frame) }
}

// What `expose` has built once it has dealt with the first `done` shapes.
spec fn Shutter.backdrop_so_far(
  self,
  scene: [Shape],
  frame: Frame,
  start: Int,
  done: Int,
) -> [Pose] {
  opaque

  require 0 <= done <= scene.size

  if done < start { [] } else { @backdrop_poses(living(scene[..done], frame), frame) }
}

spec fn Shutter.instant_so_far(
  self,
  scene: [Shape],
  frame: Frame,
  start: Int,
  done: Int,
  time: Time,
) -> [Pose] {
  opaque

  require 0 <= done <= scene.size

  alive = living(scene[..done], frame)
  if done < start { @poses(alive, frame, time) } else { @instant_poses(alive, frame, time) }
}

proof fn one_more_shape(shutter: Shutter, scene: [Shape], frame: Frame, start: Int, at: Int) {
  require 0 <= at < scene.size, shutter.follows_moving_cuts(scene, frame, start)

  spec shape = scene[at]
  spec is_in_backdrop = shape.is_alive(frame) and shutter.is_still(shape, frame) and at >= start
  spec is_in_instants = shape.is_alive(frame) and (shape.mode is :cut or not is_in_backdrop)

  claim shutter.backdrop_so_far(scene, frame, start, at + 1)
    == shutter.backdrop_so_far(scene, frame, start, at)
      + if is_in_backdrop { [pose_at(shape, frame, time_of(frame))] } else { [] }
  claim every time: Time {
    shutter.instant_so_far(scene, frame, start, at + 1, time)
      == shutter.instant_so_far(scene, frame, start, at, time)
        + if is_in_instants { [shutter.pose(shape, frame, time)] } else { [] }
  }

  (earlier, alive) = (living(scene[..at], frame), living(scene[..at + 1], frame))
  prove alive == earlier + if shape.is_alive(frame) { [shape] } else { [] }
  prove if shape.is_alive(frame) { alive.last() == shape and alive[..alive.size - 1] == earlier }
}

proof fn still_shapes_are_backdrop(shutter: Shutter, scene: [Shape], frame: Frame, time: Time) {
  require every shape in scene { shutter.is_still(shape, frame) }

  spec backdrop = shutter.backdrop_poses(scene, frame)

  claim backdrop.size == scene.size
    and every i, pose in backdrop { pose == pose_at(scene[i], frame, time_of(frame)) }
  claim every pose in shutter.instant_poses(scene, frame, time) { pose.mode is :cut }

  if scene.size > 0 {
    still_shapes_are_backdrop(shutter, scene[..scene.size - 1], frame, time)
  }
}

proof fn same_lives_give_same_shapes(scene: [Shape], one: Frame, other: Frame) {
  require every shape in scene { shape.is_alive(one) == shape.is_alive(other) }

  claim living(scene, one) == living(scene, other)

  if scene.size > 0 {
    same_lives_give_same_shapes(scene[..scene.size - 1], one, other)
  }
}

proof fn same_poses_are_dealt_alike(shutter: Shutter, scene: [Shape], one: Frame, other: Frame) {
  require every shape in scene {
    shutter.is_still(shape, one)
      and shutter.is_still(shape, other)
      and pose_at(shape, one, time_of(one)) == pose_at(shape, other, time_of(other))
  }

  claim shutter.backdrop_poses(scene, one) == shutter.backdrop_poses(scene, other)
  claim shutter.instant_poses(scene, one, time_of(one))
    == shutter.instant_poses(scene, other, time_of(other))

  if scene.size > 0 {
    same_poses_are_dealt_alike(shutter, scene[..scene.size - 1], one, other)
  }
}

proof fn distance_covers_each_axis(a: Point, b: Point) { claim a.is_near(b, distance(a, b)) }

proof fn path_covers_stops(
  length: Int,
  a: [Spoke],
  b: [Spoke],
  c: [Spoke],
  one: [Spoke],
  other: [Spoke],
) {
  require is_longest_path(length, a, b, c)
  require lies_on_the_way(one, a, b) or lies_on_the_way(one, b, c)
  require lies_on_the_way(other, a, b) or lies_on_the_way(other, b, c)

  claim lies_near(one, other, length + 2)

  prove every i in 0..b.size { one[i].inner.is_near(other[i].inner, length + 2) } by {
    distance_covers_each_axis(a[i].inner, b[i].inner)
    distance_covers_each_axis(b[i].inner, c[i].inner)
  }
}

proof fn stays_on_path(shape: Shape, frame: Frame, reach: Reach, time: Time) {
  spec now = time_of(frame)

  require now - reach <= time <= now + reach

  claim lies_on_the_way(
    shape.outline_at(frame, time),
    shape.outline_at(frame, now - reach),
    shape.outline_at(frame, now),
  )
    or lies_on_the_way(
      shape.outline_at(frame, time),
      shape.outline_at(frame, now),
      shape.outline_at(frame, now + reach),
    )

  if time <= now {
    shapes.never_turns_within_a_frame(shape, frame, frame - 1, now - reach, time, now)
  } else {
    shapes.never_turns_within_a_frame(shape, frame, frame, now, time, now + reach)
  }
}

proof fn travel_misses_nothing(
  shutter: Shutter,
  shape: Shape,
  frame: Frame,
  early: Time,
  late: Time,
) {
  spec now = time_of(frame)

  require now - shutter.reach <= early <= late <= now + shutter.reach

  claim lies_near(
    shape.outline_at(frame, early),
    shape.outline_at(frame, late),
    shutter.travel(shape, frame) + 2,
  )

  stays_on_path(shape, frame, shutter.reach, early)
  stays_on_path(shape, frame, shutter.reach, late)
  path_covers_stops(
    shutter.travel(shape, frame),
    shape.outline_at(frame, now - shutter.reach),
    shape.outline_at(frame, now),
    shape.outline_at(frame, now + shutter.reach),
    shape.outline_at(frame, early),
    shape.outline_at(frame, late),
  )
}
