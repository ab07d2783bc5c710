// A shape's opacity, and how it changes from frame to frame.
import ./shapes { Frame }

// Opacity is a whole number, and is fine enough that rounding it moves no level visibly.
pub const full_opacity = 1 << 30
pub type Opacity = Int where 0 <= it <= full_opacity

pub data FadeKey { frame: Frame, value: Opacity }

pub type FadeKeys = List<FadeKey>
  where it.size > 0, every i in 1..it.size { it[i - 1].frame < it[i].frame }

pub type Fade = steady(Opacity) | keyed(FadeKeys)

// Returns none unless the share is from 0 to 1.
pub fn opacity_of(share: F64) -> Opacity? {
  if not (0.0 <= share <= 1.0) { return none }
  Opacity.of(try (share * F64(full_opacity)).round().to_int())
}

pub fn Fade.at(self, frame: Frame) -> Opacity {
  claim never panics
  claim if self is :steady(value) { result == value }
  claim if self is :keyed(keys) { follows(keys, frame, result) }

  match self {
    :steady(value) => value
    :keyed(keys) => {
      passed = keys.partition_point(key => key.frame <= frame)
      if passed == 0 { return keys[0].value }
      from = keys[passed - 1]
      to = keys.get(passed) else return from.value
      from.toward(to, frame)
    }
  }
}

// An opacity holds before its first key and after its last, and changes steadily between them.
spec fn follows(keys: FadeKeys, frame: Frame, value: Int) -> Bool {
  (first, last) = (keys[0], keys[keys.size - 1])
  (frame > first.frame or value == first.value)
    and (frame < last.frame or value == last.value)
    and every i in 1..keys.size {
      if keys[i - 1].frame <= frame < keys[i].frame {
        is_on_line(keys[i - 1], keys[i], frame, value)
      }
    }
}

// Whether a value is between two keys', and less than a unit from their weighted mean.
spec fn is_on_line(from: FadeKey, to: FadeKey, frame: Frame, value: Int) -> Bool {
  opaque
  (passed, left) = (frame - from.frame, to.frame - frame)
  min(from.value, to.value) <= value <= max(from.value, to.value)
    and (value * (passed + left) - from.value * left - to.value * passed).abs() < passed + left
}

fn FadeKey.toward(self, next: FadeKey, frame: Frame) -> Opacity {
  require @frame <= frame < next.frame

  claim is_on_line(self, next, frame, result)
  claim if frame == @frame { result == @value }

  @value + (next.value - @value) * (frame - @frame) / (next.frame - @frame)
}

pub fn Fade.named_frames(self) -> List<Frame> {
  match self {
    :steady(_) => []
    :keyed(keys) => keys.map(key => key.frame)
  }
}

test "an opacity changes steadily between its keys, and holds beyond them" {
  eighth = full_opacity / 8
  keys = [(2, 1), (5, 7), (7, 3)].map(((frame, n)) => FadeKey { frame, value: n * eighth })
  fading = Fade.keyed(keys)
  expect List.filled_by(10, frame => fading.at(frame))
    == [1, 1, 1, 3, 5, 7, 5, 3, 3, 3].map(n => n * eighth)
}

test "the longest fade" {
  keys = [FadeKey { frame: 1, value: full_opacity }, FadeKey { frame: 9_999_999, value: 0 }]
  expect Fade.keyed(keys).at(5_000_000) == full_opacity / 2
}
