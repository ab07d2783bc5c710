// Draws a frame's mask a band of rows at a time, so that the samples in use stay in the cache.
import ./exposure { Exposure }
import ./feather
import ./fill { Filler }
import ./film { Film }
import ./layer { Band, Layer, Sample, opaque }
import ./mesh { Mesh }
import ./picture { feather_opacity, is_in_core, strongest_of }

const band_rows = 16

// Calls `add_row` with each row of the mask, from the top.
pub fn each_row<E>(exposed: Exposure, width: u16, height: u16, add_row: fn([u16]) fails E) {
  resting = exposed.backdrop.map(pose => Mesh.of(pose))
  instants = exposed.instants.map(poses => poses.map(pose => Mesh.of(pose)))
  size = Band { width, top: 0, bottom: band_rows }.size()
  var filler = Filler(size), backdrop = Layer(size), instant = Layer(size), sums = Film(size)
  var mask = List.filled(size, u16(0))
  for top in 0..Int(height) by band_rows {
    bottom = min(top + band_rows, height)
    band = Band { width, top: u16(top), bottom: u16(bottom) }
    draw(resting, band, edit filler, edit backdrop)
    for meshes in instants {
      if not meshes.any(shape => shape.meets(band)) { continue }
      draw(meshes, band, edit filler, edit instant)
      sums.add(instant, backdrop)
      instant.clear()
    }

    sums.develop(backdrop, instants.size, edit mask)
    backdrop.clear()
    for row in top..bottom { add_row(mask[band.pixel(0, row)..band.pixel(width, row)]) }
  }
}

// The cores come first, so that no time goes into shading a feather that one of them hides.
fn draw(meshes: [Mesh], band: Band, edit filler: Filler, edit onto: Layer) {
  proved require filler.is_blank(), onto.is_clear()

  claim filler.is_blank()
  claim every sample: Sample {
    if band.has(sample) { onto.shows(band, sample) == strongest_of(meshes, sample) }
  } by {
    picture.strongest_is_one_of_them(meshes, sample)
  }

  for at, shape in meshes {
    invariant filler.is_blank()
    invariant every sample: Sample {
      if band.has(sample) {
        onto.shows(band, sample)
          == if any i in 0..at { is_in_core(meshes[i], sample) } { opaque } else { 0 }
      }
    }

    proof if shape.misses(band) { picture.missed_shape_is_clear(shape, band) }
    if shape.meets(band) { filler.fill(shape, band, edit onto) }
  }

  spec cores = onto
  for at, shape in meshes {
    invariant every sample: Sample {
      if band.has(sample) {
        onto.shows(band, sample)
          == max(cores.shows(band, sample), strongest_of(meshes[..at], sample))
      }
    }

    feather.shade(shape, band, edit onto)
  }
}
