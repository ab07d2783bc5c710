// Draws a frame's mask a band of rows at a time, so that the samples in use stay in the cache.
part lemmas/render

import ./exposure { Exposure, Instants }
import ./fade { full_opacity }
import ./feather
import ./fill { Filler }
import ./film { Film }
import ./groups { Group, groups_of }
import ./layer { Band, Layer, Patch, Sample, opaque }
import ./mesh { Mesh, Meshes }
import ./pixel_set { PixelSet }
import ./shapes { Mode }
import ./picture { is_in_core, is_row_of, stacked, strongest_of }

const band_rows = 16

// What bands are drawn on. Each band leaves it blank for the next.
type Scratch { filler: Filler, spare: Layer, backdrop: Layer, instant: Layer, sums: Film }
  claim @filler.is_blank(), @sums.is_blank()
  claim @spare.is_clear(), @backdrop.is_clear(), @instant.is_clear()

// Calls `add_row` with each row of the mask, from the top.
pub fn each_row<E>(exposed: Exposure, width: u16, height: u16, add_row: fn([u16]) fails E) {
  meshes = Meshes.of(exposed)
  size = Band { width, top: 0, bottom: band_rows }.size()

  // Making a layer is a twentieth of the work of a simple frame, so one that isn't needed is empty.
  is_all_plain = meshes.shapes.all(track => track[0].mode is :add and track.all(is_plain))
  var scratch = Scratch {
    filler: Filler(size),
    spare: Layer(if is_all_plain { 0 } else { size }),
    backdrop: Layer(size),
    instant: Layer(size),
    sums: Film(size),
  }

  grouped = groups_of(meshes)
  var mask = List.filled(size, u16(0))
  for top in 0..Int(height) by band_rows {
    bottom = min(top + band_rows, height)
    band = Band { width, top: u16(top), bottom: u16(bottom) }
    scratch.render(grouped, exposed.instants, band, edit mask)
    for row in top..bottom { add_row(mask[band.pixel(0, row)..band.pixel(width, row)]) }
  }
}

// What's left to draw of a group at each instant, once the backdrop has been drawn.
type Step {
  still_cuts: [Mesh],  // These take from the earlier steps. The patch has already been cut.
  patch: Patch,
  mode: Mode,
  moving: [List<Mesh>],
}

fn Scratch.render(edit self, grouped: [Group], instants: Instants, band: Band, edit levels: [u16]) {
  require band.size() <= levels.size

  steps = draw_backdrop(grouped, band, edit @filler, edit @spare, edit @backdrop)
  for i in 0..instants {
    if not steps.any(step => step.adds(i, band)) { continue }
    draw_instant(steps, i, band, edit @filler, edit @spare, edit @instant)
    @sums.add(@instant, @backdrop)
    @instant.clear()
  }

  @sums.develop(@backdrop, instants, edit levels)
  @backdrop.clear()
}

// Draws each still shape once. The backdrop shows at every instant, so what a moving cut may take
// from it is lifted off, and left for the instants to paint and cut.
fn draw_backdrop(
  grouped: [Group],
  band: Band,
  edit filler: Filler,
  edit spare: Layer,
  edit onto: Layer,
) -> List<Step> {
  last_moving_cut = grouped.find_last_where(group => group.has_moving_cuts()) else 0
  var steps = List<Step>(), is_clear = true
  for at, group in grouped {
    var patch = Patch()
    match group.mode {
      :add => {
        add(group.still, band, edit filler, edit spare, edit onto)
        if any_meets(group.still, band) { is_clear = false }

        // Solid pixels are quick to paint at each instant, and spare the feathers that they hide.
        if at < last_moving_cut
            and not is_clear
            and group.moving.any(shapes => any_meets(shapes, band)) {
          patch.lift_solid(edit onto, 0, band.size())
        }
      }
      :cut if not is_clear => {
        cut(group.still, band, edit filler, edit spare, edit onto)
        patch = lift_swept(group, band, edit onto)
      }
      :cut => {}
    }

    still_cuts = if group.mode is :cut and not steps.is_empty() { group.still[..] } else { [] }
    step = Step { still_cuts, patch, mode: group.mode, moving: group.moving }
    if step.meets(band) { steps.push(step) }
  }

  steps
}

fn any_meets(shapes: [Mesh], band: Band) -> Bool { shapes.any(shape => shape.meets(band)) }

// Lifts the columns that a group's moving shapes may reach at any instant.
fn lift_swept(group: Group, band: Band, edit from: Layer) -> Patch {
  var swept = PixelSet(band.width), patch = Patch()
  for shapes in group.moving {
    for shape in shapes {
      if shape.columns(band) is some((start, end)) { swept.add_run(start, end) }
    }
  }

  for (start, end) in swept.runs() {
    for row in Int(band.top)..band.bottom {
      patch.lift(edit from, band.pixel(start, row), band.pixel(end, row))
    }
  }

  patch
}

// Whether a step has anything to draw in a band, at any instant.
fn Step.meets(self, band: Band) -> Bool {
  not @patch.is_empty()
    or any_meets(@still_cuts, band)
    or @moving.any(shapes => any_meets(shapes, band))
}

// Whether a step may raise any sample of a band.
fn Step.adds(self, instant: Size, band: Band) -> Bool {
  not @patch.is_empty() or (@mode is :add and any_meets(@moving[instant], band))
}

fn draw_instant(
  steps: [Step],
  instant: Size,
  band: Band,
  edit filler: Filler,
  edit spare: Layer,
  edit onto: Layer,
) {
  for step in steps {
    cut(step.still_cuts, band, edit filler, edit spare, edit onto)
    step.patch.paint(edit onto)
    match step.mode {
      :add => add(step.moving[instant], band, edit filler, edit spare, edit onto)
      :cut => cut(step.moving[instant], band, edit filler, edit spare, edit onto)
    }
  }
}

// A plain add can be painted straight onto a layer, along with its plain neighbors.
fn is_plain(shape: Mesh) -> Bool { shape.opacity == full_opacity }

// A shape that isn't plain is first drawn alone, on `spare`.
fn add(meshes: [Mesh], band: Band, edit filler: Filler, edit spare: Layer, edit onto: Layer) {
  var done: Size = 0
  for at, shape in meshes {
    if is_plain(shape) { continue }
    paint(meshes[done..at], band, edit filler, edit onto)
    done = at + 1
    if not shape.meets(band) { continue }
    paint(meshes[at..done], band, edit filler, edit spare)
    onto.add(spare, shape.opacity)
    spare.clear()
  }

  paint(meshes[done..], band, edit filler, edit onto)
}

fn cut(meshes: [Mesh], band: Band, edit filler: Filler, edit spare: Layer, edit onto: Layer) {
  for at, shape in meshes {
    if not shape.meets(band) { continue }
    paint(meshes[at..at + 1], band, edit filler, edit spare)
    onto.cut(spare, shape.opacity)
    spare.clear()
  }
}

// Paints shapes as if they were plain. The cores come first, so that no time goes into shading a
// feather that one of them hides.
fn paint(meshes: [Mesh], band: Band, edit filler: Filler, edit onto: Layer) {
  proved require filler.is_blank()

  claim filler.is_blank()
  claim every sample: Sample {
    if band.has(sample) {
      onto.shows(band, sample) == max((old onto).shows(band, sample), strongest_of(meshes, sample))
    }
  } by {
    picture.strongest_is_one_of_them(meshes, sample)
  }

  for at, shape in meshes {
    invariant every sample: Sample {
      if band.has(sample) {
        onto.shows(band, sample)
          == if any i in 0..at { is_in_core(meshes[i], sample) } {
            opaque
          } else {
            (old onto).shows(band, sample)
          }
      }
    }

    proof if shape.misses(band) { picture.missed_shape_is_clear(shape, band) }
    if shape.meets(band) { filler.fill(shape, band, edit onto) }
  }

  spec cores = onto
  for at, shape in meshes {
    invariant every sample: Sample {
      if band.has(sample) {
        onto.shows(band, sample)
          == max(cores.shows(band, sample), strongest_of(meshes[..at], sample))
      }
    }

    feather.shade(shape, band, edit onto)
  }
}
