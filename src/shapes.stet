// Shapes as the artist keyed them, and where they are between the keys.
import ./outline { Outline, Progress, blend, lies_between, whole_way }

// Seven digits are enough for frames that are numbered by the time of day.
const max_frame = 9_999_999
pub type Frame = Int where 0 <= it <= max_frame

// Time is counted in ticks from frame 0. A shutter can reach past the first and last frames.
pub const ticks_per_frame = 1 << 20
pub type Time = Int where -ticks_per_frame <= it <= (max_frame + 1) * ticks_per_frame

// How a shape gets from a key to the next: at a steady speed, or starting and stopping gently.
pub type Motion = linear | ease

// How opacity drops across the feather: as a straight ramp, or as an S with no crease at its ends.
pub type Falloff = linear | smooth

pub data KeyFrame { frame: Frame, outline: Outline, motion: Motion = :linear }

pub data Shape { keys: List<KeyFrame>, falloff: Falloff = :linear }
  where keys.size > 0,
    every i in 1..keys.size { keys[i - 1].frame < keys[i].frame },
    every key in keys { key.outline.size == keys[0].outline.size }

pub fn time_of(frame: Frame) -> Time { frame * ticks_per_frame }

pub spec fn Shape.holds_still(self) -> Bool {
  every key in @keys { key.outline == @keys[0].outline }
}

// Before its first key and after its last, a shape stays where that key has it.
pub fn Shape.outline_at(self, time: Time) -> Outline {
  claim result.size == @keys[0].outline.size
  claim every key in @keys {
    if time == time_of(key.frame) { result == key.outline }
  }

  claim every i in 1..@keys.size {
    if time_of(@keys[i - 1].frame) <= time < time_of(@keys[i].frame) {
      lies_between(result, @keys[i - 1].outline, @keys[i].outline)
    }
  }

  claim if @holds_still() { result == @keys[0].outline }

  passed = @keys.partition_point(key => time_of(key.frame) <= time)
  if passed == 0 { return @keys[0].outline }
  from = @keys[passed - 1]
  to = @keys.get(passed) else return from.outline
  blend(from.outline, to.outline, from.motion.pace(elapsed(from.frame, to.frame, time)))
}

// Returns the share of the time between two frames that has passed.
fn elapsed(from: Frame, to: Frame, time: Time) -> Progress {
  require time_of(from) <= time < time_of(to)

  (time - time_of(from)) * (whole_way / ticks_per_frame) / (to - from)
}

// Turns a share of the time into a share of the distance.
fn Motion.pace(self, share: Progress) -> Progress {
  match self {
    :linear => share
    :ease => share * share / whole_way * (3 * whole_way - 2 * share) / whole_way
  }
}
