// What the backdrop and the steps show at an instant, and when a step draws nothing.
part of steps

// What a step makes of a level.
spec fn Step.over(self, below: Int, instant: Int, band: Band, sample: Sample) -> Int {
  match self {
    :paint(patch) => max(below, patch.shows(band, sample))
    :add_moving(moving) => max(below, added(at_instant(moving, instant), sample))
    :cut_moving(moving) => min(below, left_by_all(at_instant(moving, instant), sample))
    :cut_still(shapes) => min(below, left_by_all(shapes, sample))
  }
}

pub spec fn replayed(steps: [Step], instant: Int, band: Band, sample: Sample) -> Int {
  claim 0 <= result <= opaque

  last = steps.last() else return 0
  last.over(replayed(steps[..steps.size - 1], instant, band, sample), instant, band, sample)
}

// Whether the backdrop and the steps together give what the groups do, at every instant.
pub spec fn make_up(groups: [Group], backdrop: Layer, steps: [Step], band: Band) -> Bool {
  opaque
  every instant: Int {
    every sample: Sample {
      if band.has(sample) {
        max(backdrop.shows(band, sample), replayed(steps, instant, band, sample))
          == piled(groups, instant, sample)
      }
    }
  }
}

// Whether a backdrop and its steps show what earlier ones did, with one more group over that.
spec fn is_shared_out(
  group: Group,
  earlier: Layer,
  done: [Step],
  backdrop: Layer,
  steps: [Step],
  band: Band,
) -> Bool {
  opaque
  every instant: Int {
    every sample: Sample {
      if band.has(sample) {
        below = max(earlier.shows(band, sample), replayed(done, instant, band, sample))
        max(backdrop.shows(band, sample), replayed(steps, instant, band, sample))
          == group.over(below, instant, sample)
      }
    }
  }
}

// Whether `steps` draw what the ones in `done` do, with one more after them.
spec fn is_followed_by(done: [Step], step: Step, steps: [Step], band: Band) -> Bool {
  every instant: Int {
    every sample: Sample {
      if band.has(sample) {
        replayed(steps, instant, band, sample)
          == step.over(replayed(done, instant, band, sample), instant, band, sample)
      }
    }
  }
}

// Whether a patch and what's left of a layer show what the whole layer did.
spec fn is_lifted(patch: Patch, left: Layer, whole: Layer, band: Band) -> Bool {
  every sample: Sample {
    if band.has(sample) {
      max(patch.shows(band, sample), left.shows(band, sample)) == whole.shows(band, sample)
    }
  }
}

spec fn leave_alone(shapes: [Mesh], band: Band) -> Bool {
  every sample: Sample {
    if band.has(sample) {
      added(shapes, sample) == 0 and left_by_all(shapes, sample) == opaque
    }
  }
}

proof fn missed_shapes_change_nothing(shapes: [Mesh], band: Band) {
  require every shape in shapes { shape.misses(band) }

  claim leave_alone(shapes, band)

  if shapes.size > 0 {
    missed_shapes_change_nothing(shapes[..shapes.size - 1], band)
    picture.missed_shape_is_clear(shapes[shapes.size - 1], band)
  }
}

proof fn only_cuts_draw_nothing(steps: [Step], instant: Int, band: Band, sample: Sample) {
  require band.has(sample)
  require every step in steps {
    step is not :paint(_)
      and if step is :add_moving(moving) { leave_alone(at_instant(moving, instant), band) }
  }

  claim replayed(steps, instant, band, sample) == 0

  if steps.size > 0 {
    only_cuts_draw_nothing(steps[..steps.size - 1], instant, band, sample)
  }
}
