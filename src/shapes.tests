import ./fixtures { keyed, square }

fn sliding() -> Shape {
  keyed([
    (10, square(0.0, 0.0, 4.0)),
    (14, square(32.0, -8.0, 4.0, feather: 4.0)),
    (15, square(0.0, 0.0, 8.0)),
  ])
}

test "both curves move steadily from each key to the next" {
  expect sliding().outline_at(11, time_of(11)) == square(8.0, -2.0, 4.0, feather: 1.0)
  expect sliding().outline_at(14, time_of(14)) == square(32.0, -8.0, 4.0, feather: 4.0)
  expect sliding().outline_at(14, time_of(14) + ticks_per_frame / 2)
    == square(16.0, -4.0, 6.0, feather: 2.0)
}

test "a shape waits at its first and last keys" {
  expect sliding().outline_at(0, -ticks_per_frame) == square(0.0, 0.0, 4.0)
  expect sliding().outline_at(max_frame, time_of(max_frame)) == square(0.0, 0.0, 8.0)
}

test "an eased move starts and stops gently" {
  shape = Shape { keys: sliding().keys.map(key => KeyFrame { ..key, motion: :ease }) }
  lefts = [10, 11, 12, 13, 14].map(frame => shape.outline_at(frame, time_of(frame))[0].inner.x)
  expect lefts == [0, 5, 16, 27, 32].map(pixels => pixels * 256)
}

test "a hold ends between two frames, even where their shutters meet" {
  shape = Shape { keys: sliding().keys.map(key => KeyFrame { ..key, motion: :hold }) }
  (frame, shown) = each((9, 0), (10, 0), (11, 0), (13, 0), (14, 1), (15, 2), (16, 2))
  time = time_of(frame) + each(-ticks_per_frame / 2, -1, 0, 1, ticks_per_frame / 2)
  expect shape.outline_at(frame, time) == shape.keys[shown].outline
}

test "the longest move over the longest time" {
  shape = keyed([(1, square(-100_000.0, 0.0, 0.0)), (max_frame, square(100_000.0, 0.0, 0.0))])
  expect shape.outline_at(5_000_000, time_of(5_000_000)) == square(0.0, 0.0, 0.0)
}
