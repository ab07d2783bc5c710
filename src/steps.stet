// Draws a band's still shapes once, on a backdrop, and keeps the rest as steps to take at each
// instant. A sample shows the stronger of the backdrop and what the steps draw.
import ./brush { Brush }
import ./groups { Group }
import ./layer { Band, Layer, Patch }
import ./mesh { Mesh }
import ./pixel_set { PixelSet }
import ./shapes { Mode }

// What's left to draw of a group.
pub type Step {
  still_cuts: [Mesh],  // These take from the earlier steps. The patch has already been cut.
  patch: Patch,        // Pixels that were lifted off the backdrop.
  mode: Mode,
  moving: [List<Mesh>],
}

// The backdrop shows at every instant, so it can't keep anything that a moving cut may take.
pub fn draw_backdrop(
  groups: [Group],
  band: Band,
  edit brush: Brush,
  edit onto: Layer,
) -> List<Step> {
  last_moving_cut = groups.find_last_where(group => group.has_moving_cuts()) else 0
  var steps = List<Step>(), is_clear = true
  for at, group in groups {
    if group.mode is :add and any_meets(group.still, band) { is_clear = false }
    patch = if is_clear {
      Patch()
    } else {
      draw_still(group, at < last_moving_cut, band, edit brush, edit onto)
    }

    still_cuts = if group.mode is :cut and not steps.is_empty() { group.still[..] } else { [] }
    step = Step { still_cuts, patch, mode: group.mode, moving: group.moving }
    if step.meets(band) { steps.push(step) }
  }

  steps
}

// Draws a group's still shapes, and returns what it has lifted off for the moving ones.
fn draw_still(
  group: Group,
  is_cut_later: Bool,
  band: Band,
  edit brush: Brush,
  edit onto: Layer,
) -> Patch {
  var patch = Patch()
  match group.mode {
    :add => {
      brush.add(group.still, band, edit onto)

      // Solid pixels are quick to paint at each instant, and spare the feathers that they hide.
      if is_cut_later and ever_meets(group.moving, band) {
        patch.lift_solid(edit onto, 0, band.size())
      }
    }
    :cut => {
      brush.cut(group.still, band, edit onto)
      patch.lift_columns(edit onto, band, swept_columns(group.moving, band))
    }
  }

  patch
}

// The columns that some moving shapes may reach at any instant.
fn swept_columns(moving: [List<Mesh>], band: Band) -> PixelSet {
  var swept = PixelSet(band.width)
  for shapes in moving {
    for shape in shapes {
      if shape.columns(band) is some((start, end)) { swept.add_run(start, end) }
    }
  }

  swept
}

fn any_meets(shapes: [Mesh], band: Band) -> Bool { shapes.any(shape => shape.meets(band)) }

fn ever_meets(moving: [List<Mesh>], band: Band) -> Bool {
  moving.any(shapes => any_meets(shapes, band))
}

fn Step.meets(self, band: Band) -> Bool {
  not @patch.is_empty() or any_meets(@still_cuts, band) or ever_meets(@moving, band)
}

// If this is false, the instant has nothing to add to the backdrop.
pub fn may_add(steps: [Step], instant: Size, band: Band) -> Bool {
  steps.any(step => {
    not step.patch.is_empty() or (step.mode is :add and any_meets(step.moving[instant], band))
  })
}

pub fn draw_instant(steps: [Step], instant: Size, band: Band, edit brush: Brush, edit onto: Layer) {
  for step in steps {
    brush.cut(step.still_cuts, band, edit onto)
    step.patch.paint(edit onto)
    match step.mode {
      :add => brush.add(step.moving[instant], band, edit onto)
      :cut => brush.cut(step.moving[instant], band, edit onto)
    }
  }
}
