import ./fixtures { point, square }

const sample = `{"width": 16, "height": 9, "shutter_angle": 90, "shapes": [`
  + `{"name": "box", "falloff": "smooth", "keys": [`
  + `{"frame": 7, "inner": [[1,1], [3,1], [3,3], [1,3]], "outer": [[0,0], [4,0], [4,4], [0,4]]},`
  + `{"frame": 2, "motion": "ease",`
  + ` "inner": [[5,5], [6,5], [6,6], [5,6]], "outer": [[5,5], [6,5], [6,6], [5,6]]}]}]}`

fn with_fields(fields: Str) -> Text { sample.replace(`"name": "box"`, fields) }

// A shot of one shape. Each key is a frame and its number of points.
fn with_keys(keys: [(Int, Int)], fields: Str) -> Text {
  written = keys.map(((frame, points)) => {
    curve = "[{List.filled(points, "[0,0]").join(", ")}]"
    "\{\"frame\": {frame}, \"inner\": {curve}, \"outer\": {curve}}"
  })

  "\{\"width\": 1, \"height\": 1, \"shapes\": [\{{fields}, \"keys\": [{written.join(", ")}]}]}"
}

fn complaint(source: Str) -> Text {
  _ = parse(source) catch e { return e.message() }
  "accepted"
}

test "a shot is read, with its keys put in order" {
  keys: List<KeyFrame> = [
    KeyFrame { frame: 2, outline: square(5.0, 5.0, 1.0), motion: :ease },
    KeyFrame { frame: 7, outline: square(1.0, 1.0, 2.0, feather: 1.0) },
  ]
  expect parse(sample)
    == Shot { width: 16, height: 9, reach: 1 << 17, scene: [Shape { keys, falloff: :smooth }] }
}

test "any point is read to the nearest 1/256 of a pixel" (at: Point) {
  off = each(-0.49, 0.0, 0.49)
  knot = "[{(F64(at.x) + off) / 256.0}, {(F64(at.y) - off) / 256.0}]"
  expect parse(sample.replace("[4,4]", knot)).scene[0].keys[1].outline[6].outer == at
}

test "handles are offsets from their point" {
  expect read_curve([[1.0, 2.0, 0.0, -1.0, 0.5, 1.0], [9.0, 2.0, 0.0, 3.0, -2.0, -3.0]], "") == [
    point(1.0, 2.0),
    point(1.5, 3.0),
    point(9.0, 5.0),
    point(9.0, 2.0),
    point(7.0, -1.0),
    point(1.0, 1.0),
  ]
}

test "a mistake is reported with its place" {
  (right, wrong, message) = each(
    ("16", "0", "width: must be 1 to 65535"),
    ("16", "65536", "width: must be 1 to 65535"),
    ("90", "361", "shutter_angle: must be 0 to 360"),
    ("7", "-7", "shapes[0].keys[0].frame: must be 0 to 9999999"),
    ("7", "2", "shapes[0]: has two keys at frame 2"),
    (
      "falloff",
      "fallof",
      "shapes[0].fallof: line 1: fallof isn't allowed here. Did you mean falloff?",
    ),
    ("[4,0], ", "", "shapes[0].keys[0]: has 4 inner points but 3 outer ones"),
    ("[6,5], ", "", "shapes[0]: has different numbers of points at frames 2 and 7"),
    ("[1,1], [3,1], [3,3], ", "", "shapes[0].keys[0].inner: needs at least two points"),
    ("[4,4]", "[4,4,1]", "shapes[0].keys[0].outer[2]: {BadKnot.wrong_size.reason}"),
    ("[4,4]", "[4,1e300]", "shapes[0].keys[0].outer[2]: {BadKnot.too_far.reason}"),
    ("[4,4]", "[4,4,0,0,99997,0]", "shapes[0].keys[0].outer[2]: {BadKnot.too_far.reason}"),
    ("[4,4]", "[100000,-100000]", "accepted"),
  )
  expect complaint(sample.replace(right, wrong)) == message
}

test "either end of a life can be left open" {
  (fields, first, last): (Str, Frame?, Frame?) = each(
    (`"first": 0`, some(0), none),
    (`"last": 9999999`, none, some(9_999_999)),
    (`"first": 3, "last": 3`, some(3), some(3)),
  )
  expect parse(with_fields(fields)).scene == [Shape { ..parse(sample).scene[0], first, last }]
}

test "a mistake in a life is reported with its place" {
  (fields, message) = each(
    (`"first": 4, "last": 3`, "shapes[0]: has its first frame, 4, after its last, 3"),
    (`"first": -1`, "shapes[0].first: must be 0 to 9999999"),
    (`"last": 10000000`, "shapes[0].last: must be 0 to 9999999"),
    (`"last": 2.5`, "shapes[0].last: must be a whole number"),
    (`"first": null`, "shapes[0].first: is null"),
    (`"name": null`, "accepted"),
  )
  expect complaint(with_fields(fields)) == message
}

test "an opacity is a number, or keys in any order" {
  half = fade.full_opacity / 2
  expect parse(with_fields(`"opacity": 0.5`)).scene[0].opacity == :steady(half)
  listed = `"opacity": [{"frame": 5, "value": 1}, {"frame": 1, "value": 0}]`
  expect parse(with_fields(listed)).scene[0].opacity
    == :keyed([FadeKey { frame: 1, value: 0 }, FadeKey { frame: 5, value: 2 * half }])
}

test "a mistake in an opacity is reported with its place" {
  (opacity, message) = each(
    (`1.00000000001`, ": must be 0 to 1"),
    (`-1e-300`, ": must be 0 to 1"),
    (`"half"`, ": must be a number"),
    (`null`, ": is null"),
    (`[]`, ": needs at least one key"),
    (`[{"frame": 3, "value": 0}, {"frame": 1, "value": 1.5}]`, "[1].value: must be 0 to 1"),
    (`[{"frame": 10000000, "value": 0}]`, "[0].frame: must be 0 to 9999999"),
    (`[{"frame": 1.5, "value": 0}]`, "[0].frame: must be a whole number"),
    (`[{"frame": 1}]`, "[0].value: is needed"),
    (
      `[{"frame": 1, "value": 0, "motion": "ease"}]`,
      "[0].motion: line 1: the name at column 98 isn't allowed here",
    ),
    (
      `[{"frame": 3, "value": 0}, {"frame": 1, "value": 1}, {"frame": 3, "value": 0}]`,
      ": has two keys at frame 3",
    ),
  )
  expect complaint(with_fields("\"opacity\": {opacity}")) == "shapes[0].opacity{message}"
}

test "a mode is add or cut" {
  expect parse(with_fields(`"mode": "add"`)) == parse(sample)
  expect parse(with_fields(`"mode": "cut"`)).scene[0].mode == :cut
  expect complaint(with_fields(`"mode": "subtract"`)) == "shapes[0].mode: must be add or cut"
}

test "a motion is linear, ease or hold" {
  motion = each(Motion.all)
  expect parse(sample.replace("ease", motion.name)).scene[0].keys[0].motion == motion
  expect complaint(sample.replace("ease", "step"))
    == "shapes[0].keys[1].motion: must be linear, ease or hold"
}

test "a hold's two keys need the same number of points" {
  expect complaint(sample.replace("ease", "hold").replace("[6,5], ", ""))
    == "shapes[0]: has different numbers of points at frames 2 and 7"
}

test "a shape needs a key" {
  expect complaint(`{"width": 1, "height": 1, "shapes": [{"keys": []}]}`)
    == "shapes[0]: needs at least one key"
}

test "of a shape's mistakes, those in its keys come first, and then its life's" {
  (keys, message): (List<(Int, Int)>, Str) = each(
    ([], ": needs at least one key"),
    ([(1, 2), (1, 3), (5, 1), (2, 0)], ".keys[2].inner: needs at least two points"),
    ([(3, 2), (3, 2), (1, 2), (2, 3)], ": has different numbers of points at frames 1 and 2"),
    ([(3, 3), (2, 2), (1, 2), (2, 2)], ": has two keys at frame 2"),
    ([(1, 2), (2, 3), (2, 2)], ": has different numbers of points at frames 1 and 2"),
    ([(1, 2), (2, 2), (2, 3)], ": has two keys at frame 2"),
    ([(1, 2), (4, 3), (2, 2)], ": has different numbers of points at frames 2 and 4"),
    ([(1, 2), (2, 2)], ": has its first frame, 4, after its last, 3"),
  )
  expect complaint(with_keys(keys, `"opacity": 2, "first": 4, "last": 3`)) == "shapes[0]{message}"
}

test "of an opacity's mistakes, a value comes before two keys at one frame" {
  listed = `[{"frame": 1, "value": 0}, {"frame": 1, "value": 0}, {"frame": 2, "value": 2}]`
  expect complaint(with_fields("\"opacity\": {listed}"))
    == "shapes[0].opacity[2].value: must be 0 to 1"
}

test "a file that's cut short is refused" {
  expect parse(sample.bytes[..each(0..sample.size)]) fails Invalid { .. }
}
