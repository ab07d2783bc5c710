// Which shapes go in the backdrop, and why three looks at a shape measure all of its travel.
part of exposure

pub spec fn Shutter.is_still(self, shape: Shape, frame: Frame) -> Bool {
  @travel(shape, frame) == 0
}

pub spec fn Shutter.backdrop_poses(self, scene: [Shape], frame: Frame) -> [Pose] {
  last = scene.last() else return []
  earlier = @backdrop_poses(scene[..scene.size - 1], frame)
  if @is_still(last, frame) { return earlier + [pose_at(last, frame, time_of(frame))] }
  if last.mode is :cut { [] } else { earlier }
}

pub spec fn Shutter.instant_poses(self, scene: [Shape], frame: Frame, time: Time) -> [Pose] {
  last = scene.last() else return []
  earlier = @instant_poses(scene[..scene.size - 1], frame, time)
  if @is_still(last, frame) {
    if last.mode is :cut { earlier + [pose_at(last, frame, time_of(frame))] } else { earlier }
  } else {
    if last.mode is :cut {
      @poses(scene, frame, time)
    } else {
      earlier + [pose_at(last, frame, time)]
    }
  }
}

proof fn distance_covers_each_axis(a: Point, b: Point) { claim a.is_near(b, distance(a, b)) }

proof fn path_covers_stops(
  length: Int,
  a: [Spoke],
  b: [Spoke],
  c: [Spoke],
  one: [Spoke],
  other: [Spoke],
) {
  require is_longest_path(length, a, b, c)
  require lies_on_the_way(one, a, b) or lies_on_the_way(one, b, c)
  require lies_on_the_way(other, a, b) or lies_on_the_way(other, b, c)

  claim lies_near(one, other, length + 2)

  prove every i in 0..b.size { one[i].inner.is_near(other[i].inner, length + 2) } by {
    distance_covers_each_axis(a[i].inner, b[i].inner)
    distance_covers_each_axis(b[i].inner, c[i].inner)
  }
}

proof fn stays_on_path(shape: Shape, frame: Frame, reach: Reach, time: Time) {
  spec now = time_of(frame)

  require now - reach <= time <= now + reach

  claim lies_on_the_way(
    shape.outline_at(time),
    shape.outline_at(now - reach),
    shape.outline_at(now),
  ) or lies_on_the_way(shape.outline_at(time), shape.outline_at(now), shape.outline_at(now + reach))

  if time <= now {
    shapes.never_turns_within_a_frame(shape, frame - 1, now - reach, time, now)
  } else {
    shapes.never_turns_within_a_frame(shape, frame, now, time, now + reach)
  }
}

proof fn travel_misses_nothing(
  shutter: Shutter,
  shape: Shape,
  frame: Frame,
  early: Time,
  late: Time,
) {
  spec now = time_of(frame)

  require now - shutter.reach <= early <= late <= now + shutter.reach

  claim lies_near(shape.outline_at(early), shape.outline_at(late), shutter.travel(shape, frame) + 2)

  stays_on_path(shape, frame, shutter.reach, early)
  stays_on_path(shape, frame, shutter.reach, late)
  path_covers_stops(
    shutter.travel(shape, frame),
    shape.outline_at(now - shutter.reach),
    shape.outline_at(now),
    shape.outline_at(now + shutter.reach),
    shape.outline_at(early),
    shape.outline_at(late),
  )
}
