// Draws a frame's mask a band of rows at a time, so that the samples in use stay in the cache.
part lemmas/render

import ./exposure { Exposure }
import ./fade { full_opacity }
import ./feather
import ./fill { Filler }
import ./film { Film }
import ./layer { Band, Layer, Sample, opaque }
import ./mesh { Mesh, Meshes }
import ./picture { is_in_core, is_row_of, stacked, strongest_of }

const band_rows = 16

// What bands are drawn on. Each band leaves it blank for the next.
type Scratch { filler: Filler, spare: Layer, backdrop: Layer, instant: Layer, sums: Film }
  claim @filler.is_blank(), @sums.is_blank()
  claim @spare.is_clear(), @backdrop.is_clear(), @instant.is_clear()

// Calls `add_row` with each row of the mask, from the top.
pub fn each_row<E>(exposed: Exposure, width: u16, height: u16, add_row: fn([u16]) fails E) {
  meshes = Meshes.of(exposed)
  size = Band { width, top: 0, bottom: band_rows }.size()

  // Making a layer is a twentieth of the work of a simple frame, so one that isn't needed is empty.
  is_all_plain =
    meshes.backdrop.all(is_plain) and meshes.instants.all(moving => moving.all(is_plain))
  var scratch = Scratch {
    filler: Filler(size),
    spare: Layer(if is_all_plain { 0 } else { size }),
    backdrop: Layer(size),
    instant: Layer(size),
    sums: Film(size),
  }

  var mask = List.filled(size, u16(0))
  for top in 0..Int(height) by band_rows {
    bottom = min(top + band_rows, height)
    band = Band { width, top: u16(top), bottom: u16(bottom) }
    scratch.render(meshes, band, edit mask)
    for row in top..bottom { add_row(mask[band.pixel(0, row)..band.pixel(width, row)]) }
  }
}

fn Scratch.render(edit self, meshes: Meshes, band: Band, edit levels: [u16]) {
  require band.size() <= levels.size

  claim has_band(levels, meshes, band)

  draw(meshes.backdrop, band, edit @filler, edit @spare, edit @backdrop)
  proof nothing_is_added(@sums, @backdrop, meshes, band)
  for done, moving in meshes.instants {
    // The film and the backdrop hold each pixel's total over the instants so far.
    invariant has_added(@sums, @backdrop, meshes, done, band)

    if not moving.any(shape => shape.mode is :add and shape.meets(band)) {
      proof missed_instant_adds_nothing(@sums, @backdrop, meshes, done, band)
      continue
    }

    draw(moving, band, edit @filler, edit @spare, edit @instant)
    spec earlier = @sums
    @sums.add(@instant, @backdrop)
    proof one_more_instant(earlier, @sums, @instant, @backdrop, meshes, done, band)
    @instant.clear()
  }

  spec exposed = @sums
  @sums.develop(@backdrop, meshes.instants.size, edit levels)
  proof film_gives_band(exposed, @backdrop, meshes, band, levels)
  @backdrop.clear()
}

// A plain shape can be painted straight onto a layer, in any order with its plain neighbors.
fn is_plain(shape: Mesh) -> Bool { shape.mode is :add and shape.opacity == full_opacity }

// Takes the shapes in order. One that isn't plain is first drawn alone, on `spare`.
fn draw(meshes: [Mesh], band: Band, edit filler: Filler, edit spare: Layer, edit onto: Layer) {
  proved require filler.is_blank(), spare.is_clear(), onto.is_clear()

  claim filler.is_blank(), spare.is_clear(), is_drawn(onto, meshes, band)

  var done: Size = 0
  for at, shape in meshes {
    invariant done <= at, every i in done..at { is_plain(meshes[i]) }
    invariant filler.is_blank(), spare.is_clear(), is_drawn(onto, meshes[..done], band)

    if is_plain(shape) { continue }
    paint(meshes[done..at], band, edit filler, edit onto)
    proof plain_shapes_stack_as_one(meshes, done, at)
    prove is_drawn(onto, meshes[..at], band)
    done = at + 1
    proof if shape.misses(band) { picture.missed_shape_is_clear(shape, band) }
    if not shape.meets(band) { continue }
    paint(meshes[at..done], band, edit filler, edit spare)
    prove every sample: Sample {
      if band.has(sample) {
        spare.shows(band, sample) == picture.shape_opacity(shape, sample)
      }
    }

    match shape.mode {
      :add => onto.add(spare, shape.opacity)
      :cut => onto.cut(spare, shape.opacity)
    }

    spare.clear()
  }

  paint(meshes[done..], band, edit filler, edit onto)
  proof plain_shapes_stack_as_one(meshes, done, meshes.size)
}

// Paints shapes as if they were plain. The cores come first, so that no time goes into shading a
// feather that one of them hides.
fn paint(meshes: [Mesh], band: Band, edit filler: Filler, edit onto: Layer) {
  proved require filler.is_blank()

  claim filler.is_blank()
  claim every sample: Sample {
    if band.has(sample) {
      onto.shows(band, sample) == max((old onto).shows(band, sample), strongest_of(meshes, sample))
    }
  } by {
    picture.strongest_is_one_of_them(meshes, sample)
  }

  for at, shape in meshes {
    invariant every sample: Sample {
      if band.has(sample) {
        onto.shows(band, sample)
          == if any i in 0..at { is_in_core(meshes[i], sample) } {
            opaque
          } else {
            (old onto).shows(band, sample)
          }
      }
    }

    proof if shape.misses(band) { picture.missed_shape_is_clear(shape, band) }
    if shape.meets(band) { filler.fill(shape, band, edit onto) }
  }

  spec cores = onto
  for at, shape in meshes {
    invariant every sample: Sample {
      if band.has(sample) {
        onto.shows(band, sample)
          == max(cores.shows(band, sample), strongest_of(meshes[..at], sample))
      }
    }

    feather.shade(shape, band, edit onto)
  }
}
