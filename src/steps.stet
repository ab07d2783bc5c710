// Draws a band's still shapes once, on a backdrop, and keeps the rest as steps to take at each
// instant. A sample shows the stronger of the backdrop and what the steps draw.
part lemmas/steps

import ./brush { Brush }
import ./groups { Group, applied, at_instant, piled }
import ./layer { Band, Layer, Patch, Sample, opaque }
import ./mesh { Mesh }
import ./picture { added, left_by_all, shape_opacity }
import ./pixel_set { PixelSet, Run }
import ./shapes { Mode }

// What's left to draw of a group.
pub type Step {
  still_cuts: [Mesh],  // These take from the earlier steps. The patch has already been cut.
  patch: Patch,        // Pixels that were lifted off the backdrop.
  mode: Mode,
  moving: [List<Mesh>],
}

// The backdrop shows at every instant, so it can't keep anything that a moving cut may take.
pub fn draw_backdrop(
  groups: [Group],
  band: Band,
  edit brush: Brush,
  edit onto: Layer,
) -> List<Step> {
  proved require onto.is_clear()

  claim make_up(groups, onto, result, band)

  last_moving_cut = groups.find_last_where(group => group.has_moving_cuts()) else 0
  var steps = List<Step>(), is_clear = true
  for at, group in groups {
    invariant make_up(groups[..at], onto, steps, band), not is_clear or onto.is_clear()

    spec earlier = onto
    spec done = steps
    if group.mode is :add and any_meets(group.still, band) { is_clear = false }
    patch = if is_clear {
      Patch()
    } else {
      draw_still(group, at < last_moving_cut, band, edit brush, edit onto)
    }

    still_cuts = if group.mode is :cut and not steps.is_empty() { group.still[..] } else { [] }
    step = Step { still_cuts, patch, mode: group.mode, moving: group.moving }
    prove is_split(group, earlier, onto, step.patch, band)
    spec taken = step
    if step.meets(band) { steps.push(step) }
    proof one_more_group(groups, at, earlier, onto, done, taken, steps, band)
  }

  steps
}

// Draws a group's still shapes, and returns what it has lifted off for the moving ones.
fn draw_still(
  group: Group,
  is_cut_later: Bool,
  band: Band,
  edit brush: Brush,
  edit onto: Layer,
) -> Patch {
  claim is_split(group, old onto, onto, result, band)

  var patch = Patch()
  match group.mode {
    :add => {
      brush.add(group.still, band, edit onto)

      // Solid pixels are quick to paint at each instant, and spare the feathers that they hide.
      if is_cut_later and ever_meets(group.moving, band) {
        patch.lift_solid(edit onto, 0, band.size())
      }
    }
    :cut => {
      brush.cut(group.still, band, edit onto)
      patch.lift_columns(edit onto, band, swept_columns(group.moving, band))
    }
  }

  patch
}

// The columns that some moving shapes may reach at any instant.
fn swept_columns(moving: [List<Mesh>], band: Band) -> PixelSet {
  claim every shapes in moving {
    every sample: Sample {
      if band.has(sample) and not result.holds(sample.column) {
        left_by_all(shapes, sample) == opaque
      }
    }
  }

  var swept = PixelSet(band.width)
  for shapes in moving { mark_columns(shapes, band, edit swept) }

  swept
}

inline fn mark_columns(shapes: [Mesh], band: Band, edit swept: PixelSet) {
  claim every column: Int {
    if (old swept).holds(column) { swept.holds(column) }
  }

  claim every sample: Sample {
    if band.has(sample) and not swept.holds(sample.column) { left_by_all(shapes, sample) == opaque }
  }

  for shape in shapes {
    if shape.columns(band) is some(Run { start, end }) { swept.add_run(start, end) }
  }
}

fn any_meets(shapes: [Mesh], band: Band) -> Bool {
  claim result or leave_alone(shapes, band)

  proof if every shape in shapes { shape.misses(band) } {
    missed_shapes_change_nothing(shapes, band)
  }

  shapes.any(shape => shape.meets(band))
}

fn ever_meets(moving: [List<Mesh>], band: Band) -> Bool {
  claim result or every shapes in moving { leave_alone(shapes, band) }

  moving.any(shapes => any_meets(shapes, band))
}

fn Step.meets(self, band: Band) -> Bool {
  claim result or @is_idle(band)

  not @patch.is_empty() or any_meets(@still_cuts, band) or ever_meets(@moving, band)
}

// If this is false, the instant has nothing to add to the backdrop.
pub fn may_add(steps: [Step], instant: Size, band: Band) -> Bool {
  claim every sample: Sample {
    if band.has(sample) and not result { replayed(steps, instant, band, sample) == 0 }
  } by {
    only_cuts_draw_nothing(steps, instant, band, sample)
  }

  steps.any(step => {
    not step.patch.is_empty() or (step.mode is :add and any_meets(step.moving[instant], band))
  })
}

pub fn draw_instant(steps: [Step], instant: Size, band: Band, edit brush: Brush, edit onto: Layer) {
  proved require onto.is_clear()

  claim every sample: Sample {
    if band.has(sample) {
      onto.shows(band, sample) == replayed(steps, instant, band, sample)
    }
  }

  for at, step in steps {
    invariant every sample: Sample {
      if band.has(sample) {
        onto.shows(band, sample) == replayed(steps[..at], instant, band, sample)
      }
    }

    brush.cut(step.still_cuts, band, edit onto)
    step.patch.paint(edit onto)
    match step.mode {
      :add => brush.add(step.moving[instant], band, edit onto)
      :cut => brush.cut(step.moving[instant], band, edit onto)
    }
  }
}
