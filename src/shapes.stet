// Shapes as the artist keyed them, and where they are between the keys.
part lemmas/shapes

import ./fade { Fade, full_opacity }
import ./outline {
  Outline, Progress, Share, Spoke, blend, lies_along, lies_between, lies_on_the_way, whole_way,
}

// Seven digits are enough for frames that are numbered by the time of day.
const max_frame = 9_999_999
pub type Frame = Int where 0 <= it <= max_frame

// Time is counted in ticks from frame 0. A shutter can reach past the first and last frames.
pub const ticks_per_frame = 1 << 20
pub type Time = Int where -ticks_per_frame <= it <= (max_frame + 1) * ticks_per_frame

// How a shape gets from a key to the next: at a steady speed, starting and stopping gently, or by
// staying put until that key's frame.
pub type Motion = linear | ease | hold

// How opacity drops across the feather: as a straight ramp, or as an S with no crease at its ends.
pub type Falloff = linear | smooth

// Whether a shape adds to those that are listed before it, or cuts a hole in them.
pub type Mode = add | cut

pub data KeyFrame { frame: Frame, outline: Outline, motion: Motion = :linear }

pub data Shape {
  keys: List<KeyFrame>,
  falloff: Falloff = :linear,
  mode: Mode = :add,
  opacity: Fade = :steady(full_opacity),
  first: Frame? = none,  // The ends of the shape's life. One that's missing is open.
  last: Frame? = none,
}
  where keys.size > 0,
    every i in 1..keys.size { keys[i - 1].frame < keys[i].frame },
    every key in keys { key.outline.size == keys[0].outline.size }

pub fn time_of(frame: Frame) -> Time { frame * ticks_per_frame }

// Whether some shutter is open at this time for this frame.
pub spec fn is_in_frame(time: Int, frame: Frame) -> Bool {
  (time - time_of(frame)).abs() <= ticks_per_frame / 2
}

pub fn Shape.is_alive(self, frame: Frame) -> Bool {
  claim result == not (@first is some(born) and frame < born or @last is some(end) and frame > end)

  (@first else frame) <= frame <= (@last else frame)
}

pub fn Shape.is_shown(self, frame: Frame) -> Bool { @is_alive(frame) and @opacity.at(frame) > 0 }

pub fn Shape.named_frames(self) -> List<Frame> {
  @keys.map(key => key.frame) + @opacity.named_frames() + [@first, @last].filter_map(end => end)
}

pub spec fn Shape.holds_still(self) -> Bool {
  every key in @keys { key.outline == @keys[0].outline }
}

// Whether the keys leave the shape at `place` in a frame, from `start` to `end`. A key has a say at
// any time that's after the key before it, and before the key after it, but none across a hold.
pub spec fn Shape.rests_at(self, place: [Spoke], frame: Frame, start: Int, end: Int) -> Bool {
  every i, key in @keys {
    is_ahead = i > 0
      and (end <= time_of(@keys[i - 1].frame)
        or (@keys[i - 1].motion is :hold and frame < key.frame))
    is_behind = i + 1 < @keys.size
      and (time_of(@keys[i + 1].frame) <= start
        or (key.motion is :hold and @keys[i + 1].frame <= frame))
    is_ahead or is_behind or key.outline == place
  }
}

// A shape rests before its first key, after its last, and between any two keys that are equal and
// have no different one between them. A hold at either end of those stretches the rest to its jump.
pub proof fn usual_rests_are_covered(
  shape: Shape,
  from: Size,
  to: Size,
  frame: Frame,
  start: Int,
  end: Int,
) {
  spec keys = shape.keys

  require from <= to < keys.size
  require every i in from..=to { keys[i].outline == keys[from].outline }
  require from == 0
    or time_of(keys[from].frame) <= start
    or (keys[from - 1].motion is :hold and keys[from].frame <= frame and is_in_frame(start, frame))
  require to == keys.size - 1
    or end <= time_of(keys[to].frame)
    or (keys[to].motion is :hold and frame < keys[to + 1].frame and is_in_frame(end, frame))

  claim shape.rests_at(keys[from].outline, frame, start, end)
}

// Whether `near` has just the keys on a frame's own side of the jump to the key at `next`.
pub spec fn Shape.is_near_side(self, next: Size, frame: Frame, near: Shape) -> Bool {
  require next < @keys.size

  near.keys == if frame < @keys[next].frame { @keys[..next] } else { @keys[next..] }
}

// The share of its way that a shape has gone after `passed` of the `span` ticks between two keys.
// With t for their ratio, that's t itself, 3t^2 - 2t^3, or nothing until t is 1.
spec fn Motion.share_after(self, passed: Int, span: Int) -> Share {
  opaque

  claim if passed == span and span > 0 { result.part == result.whole and result.whole > 0 }

  match self {
    :linear => Share { part: passed, whole: span }
    :ease => Share { part: passed * passed * (3 * span - 2 * passed), whole: span * span * span }
    :hold => Share { part: if passed < span { 0 } else { 1 }, whole: 1 }
  }
}

spec fn KeyFrame.share_at(self, next: KeyFrame, time: Time) -> Share {
  @motion.share_after(time - time_of(@frame), time_of(next.frame) - time_of(@frame))
}

// Returns the outline that a frame sees at a time in its exposure. Before its first key and after
// its last, a shape stays where that key has it.
//
// A hold ends between two frames, so that neither shows both of its keys. The time alone can't say
// which side of that we're on, since at 360 degrees one frame's shutter closes as the next's opens.
pub fn Shape.outline_at(self, frame: Frame, time: Time) -> Outline {
  claim result.size == @keys[0].outline.size
  claim every key in @keys {
    if frame == key.frame and time == time_of(frame) { result == key.outline }
  }

  claim every i in 1..@keys.size {
    if time_of(@keys[i - 1].frame) <= time < time_of(@keys[i].frame) {
      lies_between(result, @keys[i - 1].outline, @keys[i].outline)
    }
  }

  // Between two keys, it has gone as far as the first one's motion says.
  claim every i in 1..@keys.size {
    (from, to) = (@keys[i - 1], @keys[i])
    if from.motion is not :hold and time_of(from.frame) <= time < time_of(to.frame) {
      lies_along(result, from.outline, to.outline, from.share_at(to, time))
    }
  }

  // In a hold, the frame alone says which of the two keys it's at.
  claim every i in 1..@keys.size {
    (from, to) = (@keys[i - 1], @keys[i])
    if from.motion is :hold and time_of(from.frame) <= time < time_of(to.frame) {
      result == if frame < to.frame { from.outline } else { to.outline }
    }
  }

  claim if @holds_still() { result == @keys[0].outline }
  claim if is_in_frame(time, frame) and time <= time_of(@keys[0].frame) {
    result == @keys[0].outline
  }

  claim if @keys.last() is some(key) and time >= time_of(key.frame) { result == key.outline }
  claim every place: Outline {
    if is_in_frame(time, frame) and @rests_at(place, frame, time, time) { result == place }
  }

  passed = @keys.partition_point(key => time_of(key.frame) <= time)
  if passed == 0 { return @keys[0].outline }
  from = @keys[passed - 1]
  to = @keys.get(passed) else return from.outline

  // No other two keys have this time between them.
  prove every i in 1..@keys.size {
    if time_of(@keys[i - 1].frame) <= time < time_of(@keys[i].frame) { i == passed }
  }

  if from.motion is :hold and frame >= to.frame { return to.outline }
  from.toward(to, time)
}

fn KeyFrame.toward(self, next: KeyFrame, time: Time) -> Outline {
  require time_of(@frame) <= time < time_of(next.frame), @outline.size == next.outline.size

  claim lies_between(result, @outline, next.outline)
  claim lies_along(result, @outline, next.outline, @share_at(next, time))
  claim if time == time_of(@frame) or @motion is :hold or @outline == next.outline {
    result == @outline
  }

  share = elapsed(@frame, next.frame, time)
  proof pace_is_close(@motion, share, time - time_of(@frame), time_of(next.frame) - time_of(@frame))
  blend(@outline, next.outline, @motion.pace(share))
}

// Returns the share of the time between two frames that has passed.
fn elapsed(from: Frame, to: Frame, time: Time) -> Progress {
  require time_of(from) <= time < time_of(to)

  claim is_rounded_down(result, time - time_of(from), time_of(to) - time_of(from))

  (time - time_of(from)) * (whole_way / ticks_per_frame) / (to - from)
}

// Turns a share of the time into a share of the distance.
fn Motion.pace(self, share: Progress) -> Progress {
  claim if self is :ease {
    0 <= eased(share, whole_way) - result * whole_way * whole_way <= 4 * whole_way * whole_way
  } else {
    result == if self is :hold { 0 } else { share }
  }

  spec square = share * share / whole_way
  spec rest = share * share - square * whole_way
  prove 0 <= rest < whole_way
  prove 0 <= rest * (3 * whole_way - 2 * share) <= 3 * whole_way * whole_way
  match self {
    :linear => share
    :ease => share * share / whole_way * (3 * whole_way - 2 * share) / whole_way
    :hold => 0
  }
}
