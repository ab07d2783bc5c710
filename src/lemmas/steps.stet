// What the steps draw at an instant, and when that's nothing.
part of steps

spec fn Step.over(self, below: Int, instant: Int, band: Band, sample: Sample) -> Int {
  patched = max(min(below, left_by_all(@still_cuts, sample)), @patch.shows(band, sample))
  applied(@mode, at_instant(@moving, instant), patched, sample)
}

pub spec fn replayed(steps: [Step], instant: Int, band: Band, sample: Sample) -> Int {
  claim 0 <= result <= opaque

  last = steps.last() else return 0
  last.over(replayed(steps[..steps.size - 1], instant, band, sample), instant, band, sample)
}

// Whether the backdrop and the steps together give what the groups do, at every instant.
pub spec fn make_up(groups: [Group], backdrop: Layer, steps: [Step], band: Band) -> Bool {
  opaque
  every instant: Int {
    every sample: Sample {
      if band.has(sample) {
        max(backdrop.shows(band, sample), replayed(steps, instant, band, sample))
          == piled(groups, instant, sample)
      }
    }
  }
}

spec fn leave_alone(shapes: [Mesh], band: Band) -> Bool {
  every sample: Sample {
    if band.has(sample) {
      added(shapes, sample) == 0 and left_by_all(shapes, sample) == opaque
    }
  }
}

proof fn missed_shapes_change_nothing(shapes: [Mesh], band: Band) {
  require every shape in shapes { shape.misses(band) }

  claim leave_alone(shapes, band)

  if shapes.size > 0 {
    missed_shapes_change_nothing(shapes[..shapes.size - 1], band)
    picture.missed_shape_is_clear(shapes[shapes.size - 1], band)
  }
}

spec fn is_split(group: Group, earlier: Layer, backdrop: Layer, patch: Patch, band: Band) -> Bool {
  opaque
  every sample: Sample {
    if band.has(sample) {
      kept = backdrop.shows(band, sample)
      max(kept, patch.shows(band, sample))
          == applied(group.mode, group.still, earlier.shows(band, sample), sample)
        and (group.mode is :add
          or every shapes in group.moving { kept <= left_by_all(shapes, sample) })
    }
  }
}

spec fn Step.is_idle(self, band: Band) -> Bool {
  opaque
  @patch.is_blank()
    and leave_alone(@still_cuts, band)
    and every shapes in @moving { leave_alone(shapes, band) }
}

// A cut lowers the stronger of two levels just as it lowers each.
proof fn one_more_group(
  groups: [Group],
  at: Int,
  earlier: Layer,
  backdrop: Layer,
  done: [Step],
  step: Step,
  steps: [Step],
  band: Band,
) {
  require 0 <= at < groups.size, make_up(groups[..at], earlier, done, band)

  spec group = groups[at]

  require is_split(group, earlier, backdrop, step.patch, band)
  require step.mode == group.mode, step.moving == group.moving
  require step.still_cuts == if group.mode is :cut and done.size > 0 { group.still[..] } else { [] }
  require steps == done + [step] or (steps == done and step.is_idle(band))

  claim make_up(groups[..at + 1], backdrop, steps, band)
}

proof fn only_cuts_draw_nothing(steps: [Step], instant: Int, band: Band, sample: Sample) {
  require band.has(sample)
  require every step in steps {
    step.patch.is_blank()
      and (step.mode is :cut or leave_alone(at_instant(step.moving, instant), band))
  }

  claim replayed(steps, instant, band, sample) == 0

  if steps.size > 0 {
    only_cuts_draw_nothing(steps[..steps.size - 1], instant, band, sample)
  }
}
