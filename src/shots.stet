// Reads a shot file, whose format README.md describes. Every number's range is checked here.
import json { Json }
import ./exposure { Reach }
import ./fade { Fade, FadeKey, FadeKeys, Opacity }
import ./outline { Outline, Point, Spoke }
import ./shapes { Falloff, Frame, KeyFrame, Mode, Motion, Shape }

must not panic

type Side = Int where 1 <= it <= 65_535

pub data Shot { width: u16, height: u16, reach: Reach, scene: List<Shape> }

// `place` is a path into the file, such as shapes[0].keys[2]. It's empty for the file as a whole.
pub data Invalid { place: Text, reason: Text }

pub fn Invalid.message(self) -> Text {
  if @place.is_empty() { @reason } else { "{@place}: {@reason}" }
}

data WrittenShot {
  width: Side,
  height: Side,
  shutter_angle: F64 = 180.0,
  shapes: List<WrittenShape>,
}

data WrittenShape {
  name: Text??,  // This may be null, but a frame may not.
  falloff: Falloff = :linear,
  mode: Mode = :add,
  opacity: WrittenFade = :steady(1.0),
  first: Frame?,
  last: Frame?,
  keys: List<WrittenKey>,
}

data WrittenKey { frame: Frame, motion: Motion = :linear, inner: List<Knot>, outer: List<Knot> }
data WrittenFadeKey { frame: Frame, value: F64 }
type WrittenFade = steady(F64) | keyed(List<WrittenFadeKey>)

// A point on a curve, and perhaps the offsets from it to its incoming and outgoing handles.
type Knot = List<F64>

WrittenShot is Json
WrittenShape is Json { null_is_none = false }
WrittenFade is Json { tag = :untagged }

pub fn parse(source: [u8]) -> Shot fails Invalid {
  written = json.decode_strict<WrittenShot>(source, accepts_non_finite: false) catch e {
    fail Invalid { place: e.path, reason: "{e.reason}" }
  }

  reach = exposure.reach_of(written.shutter_angle)
    else fail Invalid { place: "shutter_angle", reason: "must be 0 to 360" }

  var scene = List<Shape>()
  for i, shape in written.shapes { scene.push(read_shape(shape, "shapes[{i}]")) }
  Shot { width: u16(written.width), height: u16(written.height), reach, scene }
}

// Only the first mistake is reported, so the order of these checks is part of the answer.
fn read_shape(written: WrittenShape, place: Str) -> Shape {
  keys = read_keys(written.keys, place)
  check_life(written.first, written.last, place)
  Shape {
    keys,
    falloff: written.falloff,
    mode: written.mode,
    opacity: read_fade(written.opacity, "{place}.opacity"),
    first: written.first,
    last: written.last,
  }
}

fn read_keys(written: [WrittenKey], place: Str) -> List<KeyFrame> {
  var keys = List<KeyFrame>()
  for i, key in written {
    drawn = read_outline(key, "{place}.keys[{i}]")
    keys.push(KeyFrame { frame: key.frame, outline: drawn, motion: key.motion })
  }

  put_in_order(
    edit keys,
    place,
    key => key.frame,
    (earlier, later) => {
      if earlier.outline.size != later.outline.size {
        fail Invalid {
          place,
          reason: "has different numbers of points at frames {earlier.frame} and {later.frame}",
        }
      }
    },
  )

  keys
}

// Sorts the keys of an outline or an opacity, and refuses them if there are none, or two at one
// frame. `check_pair` may refuse two neighbors too, and the earliest pair's mistake is reported.
inline fn put_in_order<K>(
  edit keys: List<K>,
  place: Str,
  frame_of: fn(K) -> Frame,
  check_pair: fn(K, K) fails Invalid,
) {
  if keys.is_empty() { fail Invalid { place, reason: "needs at least one key" } }
  keys.sort_by(key => frame_of(key))
  for i in 1..keys.size {
    frame = frame_of(keys[i])
    if frame_of(keys[i - 1]) == frame {
      fail Invalid { place, reason: "has two keys at frame {frame}" }
    }

    check_pair(keys[i - 1], keys[i])
  }
}

fn check_life(first: Frame?, last: Frame?, place: Str) {
  if first is some(start) and last is some(end) and start > end {
    fail Invalid { place, reason: "has its first frame, {start}, after its last, {end}" }
  }
}

fn read_fade(written: WrittenFade, place: Str) -> Fade {
  match written {
    :steady(share) => :steady(read_opacity(share, place))
    :keyed(listed) => :keyed(read_fade_keys(listed, place))
  }
}

fn read_fade_keys(written: [WrittenFadeKey], place: Str) -> FadeKeys {
  var keys = List<FadeKey>()
  for i, key in written {
    value = read_opacity(key.value, "{place}[{i}].value")
    keys.push(FadeKey { frame: key.frame, value })
  }

  put_in_order(edit keys, place, key => key.frame, (_, _) => {})
  keys
}

fn read_opacity(share: F64, place: Str) -> Opacity {
  fade.opacity_of(share) else fail Invalid { place, reason: "must be 0 to 1" }
}

fn read_outline(key: WrittenKey, place: Str) -> Outline {
  inner = read_curve(key.inner, "{place}.inner")
  outer = read_curve(key.outer, "{place}.outer")
  if inner.size != outer.size {
    fail Invalid {
      place,
      reason: "has {key.inner.size} inner points but {key.outer.size} outer ones",
    }
  }

  List.filled_by(inner.size, i => Spoke { inner: inner[i], outer: outer[i] })
}

// Returns a curve's control points, three for each segment.
fn read_curve(knots: [Knot], place: Str) -> List<Point> {
  if knots.size < 2 { fail Invalid { place, reason: "needs at least two points" } }
  var vertices = List<Vertex>(), controls = List<Point>()
  for i, knot in knots {
    vertices.push(read_knot(knot) catch problem {
      fail Invalid { place: "{place}[{i}]", reason: problem.reason }
    })
  }

  for i, vertex in vertices {
    controls.extend([vertex.at, vertex.outgoing, vertices[(i + 1) % vertices.size].incoming])
  }

  controls
}

data Vertex { incoming: Point, at: Point, outgoing: Point }

table BadKnot | reason: Str {
  wrong_size  | "must be [x, y] or [x, y, in_x, in_y, out_x, out_y]"
  too_far     | "must be from -100000 to 100000 on each axis, and so must its handles"
}

fn read_knot(knot: [F64]) -> Vertex {
  match knot {
    [x, y] => {
      at = point_at(x, y)
      Vertex { incoming: at, at, outgoing: at }
    }
    [x, y, in_x, in_y, out_x, out_y] => Vertex {
      incoming: point_at(x + in_x, y + in_y),
      at: point_at(x, y),
      outgoing: point_at(x + out_x, y + out_y),
    }
    else => fail BadKnot.wrong_size
  }
}

fn point_at(x: F64, y: F64) -> Point { Point.from_pixels(x, y) else fail BadKnot.too_far }
