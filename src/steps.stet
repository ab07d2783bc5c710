// Splits the drawing of a band in two, so that its still shapes aren't drawn again at each instant.
//
// - The backdrop is a layer that's drawn once, and shows at every instant.
// - The steps are taken afresh at each instant, on a clear layer.
//
// A sample shows the stronger of those two layers. The shapes come in groups, which are neighbors
// in the shot's list that all add or all cut, and each group is shared out like this:
//
//           | Its still shapes                           | Its moving shapes
//     adds  | are added to the backdrop                  | are a step
//     cuts  | are cut from the backdrop, and are a step  | are a step
//
// A step can't take anything from the backdrop. So the columns that a moving cut sweeps are lifted
// off it as a patch, and the step before that cut paints the patch back.
part lemmas/steps

import ./brush { Brush }
import ./groups { Group, at_instant, piled }
import ./layer { Band, Layer, Patch, Sample, opaque }
import ./mesh { Mesh }
import ./picture { added, left_by_all, shape_opacity }
import ./pixel_set { PixelSet, Run }

// Moving shapes are listed as they are at each instant.
pub type Step =
  | paint(Patch)
  | add_moving([List<Mesh>])
  | cut_moving([List<Mesh>])
  | cut_still([Mesh])

// Draws the backdrop, and returns the steps that are left to take.
pub fn split(
  groups: [Group],
  band: Band,
  edit brush: Brush,
  edit backdrop: Backdrop,
) -> List<Step> {
  proved require backdrop.layer.is_clear()

  claim make_up(groups, backdrop.layer, result, band)

  var steps = List<Step>()
  for at, group in groups {
    invariant make_up(groups[..at], backdrop.layer, steps, band)

    match group.mode {
      :add => split_adds(group, band, edit brush, edit backdrop, edit steps)
      :cut => split_cuts(group, band, edit brush, edit backdrop, edit steps)
    }
  }

  steps
}

fn split_adds(
  group: Group,
  band: Band,
  edit brush: Brush,
  edit backdrop: Backdrop,
  edit steps: List<Step>,
) {
  from group

  proved require group.mode is :add

  claim is_shared_out(group, old backdrop.layer, old steps, backdrop.layer, steps, band)

  backdrop.add(group.still, band, edit brush)

  // This is only for speed. A feather isn't shaded where its layer is already solid, so painting
  // the backdrop's solid pixels first spares any moving feather that they hide. It's wasted work
  // where they hide none, so shots that have no moving cut after these adds don't pay for it.
  if group.is_cut_later and ever_meets(group.moving, band) {
    keep(:paint(backdrop.lift_solid(band)), band, edit steps)
  }

  keep(:add_moving(group.moving), band, edit steps)
}

fn split_cuts(
  group: Group,
  band: Band,
  edit brush: Brush,
  edit backdrop: Backdrop,
  edit steps: List<Step>,
) {
  from group

  proved require group.mode is :cut

  claim is_shared_out(group, old backdrop.layer, old steps, backdrop.layer, steps, band)

  backdrop.cut(group.still, band, edit brush)
  keep(:cut_still(group.still), band, edit steps)
  keep(:paint(backdrop.lift_swept(group.moving, band)), band, edit steps)
  keep(:cut_moving(group.moving), band, edit steps)
}

// Leaves the step out if it would change nothing in this band. The steps start on a clear layer,
// so a cut that came first would have nothing to take.
fn keep(take step: Step, band: Band, edit steps: List<Step>) {
  claim is_followed_by(old steps, old step, steps, band)

  is_needed = match step {
    :paint(patch) => not patch.is_empty()
    :add_moving(moving) => ever_meets(moving, band)
    :cut_moving(moving) => not steps.is_empty() and ever_meets(moving, band)
    :cut_still(shapes) => not steps.is_empty() and any_meets(shapes, band)
  }

  if is_needed { steps.push(step) }
}

// If this is false, the instant has nothing to add to the backdrop.
pub fn may_add(steps: [Step], instant: Size, band: Band) -> Bool {
  claim every sample: Sample {
    if band.has(sample) and not result { replayed(steps, instant, band, sample) == 0 }
  } by {
    only_cuts_draw_nothing(steps, instant, band, sample)
  }

  steps.any(step => match step {
    :paint(_) => true
    :add_moving(moving) => any_meets(moving[instant], band)
    :cut_moving(_) | :cut_still(_) => false
  })
}

pub fn draw_instant(steps: [Step], instant: Size, band: Band, edit brush: Brush, edit onto: Layer) {
  proved require onto.is_clear()

  claim every sample: Sample {
    if band.has(sample) {
      onto.shows(band, sample) == replayed(steps, instant, band, sample)
    }
  }

  for at, step in steps {
    invariant every sample: Sample {
      if band.has(sample) {
        onto.shows(band, sample) == replayed(steps[..at], instant, band, sample)
      }
    }

    match step {
      :paint(patch) => patch.paint(edit onto)
      :add_moving(moving) => brush.add(moving[instant], band, edit onto)
      :cut_moving(moving) => brush.cut(moving[instant], band, edit onto)
      :cut_still(shapes) => brush.cut(shapes, band, edit onto)
    }
  }
}

// Until an add has reached the band, a cut has nothing to take and there's nothing to lift. So
// `is_blank` saves drawing those cuts, and finding what they sweep.
pub type Backdrop { pub readonly layer: Layer, is_blank: Bool }
  claim if @is_blank { @layer.is_clear() }

pub fn Backdrop.new(size: Size) -> Backdrop {
  claim result.layer.is_clear()

  Backdrop { layer: Layer(size), is_blank: true }
}

pub fn Backdrop.clear(edit self) {
  claim @layer.is_clear()

  @layer.clear()
  @is_blank = true
}

fn Backdrop.add(edit self, shapes: [Mesh], band: Band, edit brush: Brush) {
  claim every sample: Sample {
    if band.has(sample) {
      @layer.shows(band, sample) == max((old @layer).shows(band, sample), added(shapes, sample))
    }
  }

  if not any_meets(shapes, band) { return }
  @is_blank = false
  brush.add(shapes, band, edit @layer)
}

fn Backdrop.cut(edit self, shapes: [Mesh], band: Band, edit brush: Brush) {
  claim every sample: Sample {
    if band.has(sample) {
      @layer.shows(band, sample)
        == min((old @layer).shows(band, sample), left_by_all(shapes, sample))
    }
  }

  if not @is_blank { brush.cut(shapes, band, edit @layer) }
}

fn Backdrop.lift_solid(edit self, band: Band) -> Patch {
  claim is_lifted(result, @layer, old @layer, band)

  var patch = Patch()
  if not @is_blank { patch.lift_solid(edit @layer, 0, band.size()) }
  patch
}

fn Backdrop.lift_swept(edit self, cuts: [List<Mesh>], band: Band) -> Patch {
  claim is_lifted(result, @layer, old @layer, band)

  // The cuts would take nothing from what's left.
  claim every shapes in cuts {
    every sample: Sample {
      if band.has(sample) { @layer.shows(band, sample) <= left_by_all(shapes, sample) }
    }
  }

  var patch = Patch()
  if not @is_blank {
    patch.lift_columns(edit @layer, band, swept_columns(cuts, band))
  }

  patch
}

// The columns that some moving shapes may reach at any instant.
fn swept_columns(moving: [List<Mesh>], band: Band) -> PixelSet {
  claim every shapes in moving {
    every sample: Sample {
      if band.has(sample) and not result.holds(sample.column) {
        left_by_all(shapes, sample) == opaque
      }
    }
  }

  var swept = PixelSet(band.width)
  for shapes in moving { mark_columns(shapes, band, edit swept) }

  swept
}

inline fn mark_columns(shapes: [Mesh], band: Band, edit swept: PixelSet) {
  claim every column: Int {
    if (old swept).holds(column) { swept.holds(column) }
  }

  claim every sample: Sample {
    if band.has(sample) and not swept.holds(sample.column) { left_by_all(shapes, sample) == opaque }
  }

  for shape in shapes {
    if shape.columns(band) is some(Run { start, end }) { swept.add_run(start, end) }
  }
}

fn any_meets(shapes: [Mesh], band: Band) -> Bool {
  claim result or leave_alone(shapes, band)

  proof if every shape in shapes { shape.misses(band) } {
    missed_shapes_change_nothing(shapes, band)
  }

  shapes.any(shape => shape.meets(band))
}

fn ever_meets(moving: [List<Mesh>], band: Band) -> Bool {
  claim result or every shapes in moving { leave_alone(shapes, band) }

  moving.any(shapes => any_meets(shapes, band))
}
