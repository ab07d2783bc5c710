// Why three looks at a shape measure all of its travel.
part of exposure

pub spec fn Shutter.is_still(self, shape: Shape, frame: Frame) -> Bool {
  @travel(shape, frame) == 0
}

// Whether each shape has a pose for every instant, or just one if it's still.
spec fn Shutter.has_tracks(
  self,
  tracks: [Track<Pose>],
  scene: [Shape],
  frame: Frame,
  count: Instants,
) -> Bool {
  tracks.size == scene.size
    and every at, shape in scene { @is_track_of(tracks[at], shape, frame, count) }
}

proof fn tracks_give_poses(shutter: Shutter, scene: [Shape], frame: Frame, exposed: Exposure) {
  require shutter.has_tracks(exposed.tracks, scene, frame, exposed.instants)

  claim every i in 0..exposed.instants {
    exposed.at(i) == shutter.poses(scene, frame, shutter.instant(frame, i, exposed.instants))
  }
}

proof fn shown_shapes_keep_order(scene: [Shape], frame: Frame, at: Int) {
  require 0 <= at < scene.size

  claim shown(scene[..at + 1], frame)
    == shown(scene[..at], frame) + if scene[at].is_shown(frame) { [scene[at]] } else { [] }
}

proof fn same_lives_give_same_shapes(scene: [Shape], one: Frame, other: Frame) {
  require every shape in scene {
    shape.is_alive(one) == shape.is_alive(other) and shape.is_shown(one) == shape.is_shown(other)
  }

  claim living(scene, one) == living(scene, other), shown(scene, one) == shown(scene, other)

  if scene.size > 0 {
    same_lives_give_same_shapes(scene[..scene.size - 1], one, other)
    shown_shapes_keep_order(scene, one, scene.size - 1)
    shown_shapes_keep_order(scene, other, scene.size - 1)
  }
}

proof fn distance_covers_each_axis(a: Point, b: Point) { claim a.is_near(b, distance(a, b)) }

proof fn path_covers_stops(
  length: Int,
  a: [Spoke],
  b: [Spoke],
  c: [Spoke],
  one: [Spoke],
  other: [Spoke],
) {
  require is_longest_path(length, a, b, c)
  require lies_on_the_way(one, a, b) or lies_on_the_way(one, b, c)
  require lies_on_the_way(other, a, b) or lies_on_the_way(other, b, c)

  claim lies_near(one, other, length + 2)

  prove every i in 0..b.size { one[i].inner.is_near(other[i].inner, length + 2) } by {
    distance_covers_each_axis(a[i].inner, b[i].inner)
  }
}

proof fn stays_on_path(shape: Shape, frame: Frame, reach: Reach, time: Time) {
  spec now = time_of(frame)

  require now - reach <= time <= now + reach

  claim lies_on_the_way(
    shape.outline_at(frame, time),
    shape.outline_at(frame, now - reach),
    shape.outline_at(frame, now),
  )
    or lies_on_the_way(
      shape.outline_at(frame, time),
      shape.outline_at(frame, now),
      shape.outline_at(frame, now + reach),
    )

  if time <= now {
    shapes.never_turns_within_a_frame(shape, frame, frame - 1, now - reach, time, now)
  } else {
    shapes.never_turns_within_a_frame(shape, frame, frame, now, time, now + reach)
  }
}

proof fn travel_misses_nothing(
  shutter: Shutter,
  shape: Shape,
  frame: Frame,
  early: Time,
  late: Time,
) {
  spec now = time_of(frame)

  require now - shutter.reach <= early <= late <= now + shutter.reach

  claim lies_near(
    shape.outline_at(frame, early),
    shape.outline_at(frame, late),
    shutter.travel(shape, frame) + 2,
  )

  stays_on_path(shape, frame, shutter.reach, early)
  stays_on_path(shape, frame, shutter.reach, late)
  path_covers_stops(
    shutter.travel(shape, frame),
    shape.outline_at(frame, now - shutter.reach),
    shape.outline_at(frame, now),
    shape.outline_at(frame, now + shutter.reach),
    shape.outline_at(frame, early),
    shape.outline_at(frame, late),
  )
}
