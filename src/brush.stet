// Adds shapes to a layer, or cuts them from it.
import ./fade { full_opacity }
import ./feather
import ./fill { Filler }
import ./layer { Band, Layer, Sample, opaque }
import ./mesh { Mesh, Meshes }
import ./picture { added, is_in_core, left_by_all, shape_opacity, strongest_of }

// A shape that can't be painted straight onto a layer is first drawn alone, on `spare`.
pub type Brush { filler: Filler, spare: Layer }
  claim @filler.is_blank(), @spare.is_clear()

// Making a layer is a twentieth of the work of a simple frame, so one that isn't needed is empty.
pub fn Brush.new(size: Size, meshes: Meshes) -> Brush {
  is_all_plain = meshes.shapes.all(track => track[0].mode is :add and track.all(is_plain))
  Brush { filler: Filler(size), spare: Layer(if is_all_plain { 0 } else { size }) }
}

// A plain add can be painted straight onto a layer, along with its plain neighbors.
fn is_plain(shape: Mesh) -> Bool { shape.opacity == full_opacity }

pub fn Brush.add(edit self, meshes: [Mesh], band: Band, edit onto: Layer) {
  claim every sample: Sample {
    if band.has(sample) {
      onto.shows(band, sample) == max((old onto).shows(band, sample), added(meshes, sample))
    }
  }

  var done: Size = 0
  for at, shape in meshes {
    invariant done <= at, every i in done..at { is_plain(meshes[i]) }
    invariant every sample: Sample {
      if band.has(sample) {
        onto.shows(band, sample)
          == max((old onto).shows(band, sample), added(meshes[..done], sample))
      }
    }

    if is_plain(shape) { continue }
    paint(meshes[done..at], band, edit @filler, edit onto)
    proof picture.full_shapes_add_as_one(meshes, done, at)
    prove every sample: Sample {
      if band.has(sample) {
        onto.shows(band, sample) == max((old onto).shows(band, sample), added(meshes[..at], sample))
      }
    }

    done = at + 1
    proof if shape.misses(band) { picture.missed_shape_is_clear(shape, band) }
    if not shape.meets(band) { continue }
    paint(meshes[at..done], band, edit @filler, edit @spare)
    prove every sample: Sample {
      if band.has(sample) { @spare.shows(band, sample) == shape_opacity(shape, sample) }
    }

    onto.add(@spare, shape.opacity)
    @spare.clear()
  }

  paint(meshes[done..], band, edit @filler, edit onto)
  proof picture.full_shapes_add_as_one(meshes, done, meshes.size)
}

pub fn Brush.cut(edit self, meshes: [Mesh], band: Band, edit from: Layer) {
  claim every sample: Sample {
    if band.has(sample) {
      from.shows(band, sample) == min((old from).shows(band, sample), left_by_all(meshes, sample))
    }
  }

  for at, shape in meshes {
    invariant every sample: Sample {
      if band.has(sample) {
        from.shows(band, sample)
          == min((old from).shows(band, sample), left_by_all(meshes[..at], sample))
      }
    }

    proof if shape.misses(band) { picture.missed_shape_is_clear(shape, band) }
    if not shape.meets(band) { continue }
    paint(meshes[at..at + 1], band, edit @filler, edit @spare)
    prove every sample: Sample {
      if band.has(sample) { @spare.shows(band, sample) == shape_opacity(shape, sample) }
    }

    from.cut(@spare, shape.opacity)
    @spare.clear()
  }
}

// Paints shapes as if they were plain. The cores come first, so that no time goes into shading a
// feather that one of them hides.
fn paint(meshes: [Mesh], band: Band, edit filler: Filler, edit onto: Layer) {
  proved require filler.is_blank()

  claim filler.is_blank()
  claim every sample: Sample {
    if band.has(sample) {
      onto.shows(band, sample) == max((old onto).shows(band, sample), strongest_of(meshes, sample))
    }
  } by {
    picture.strongest_is_one_of_them(meshes, sample)
  }

  for at, shape in meshes {
    invariant every sample: Sample {
      if band.has(sample) {
        onto.shows(band, sample)
          == if any i in 0..at { is_in_core(meshes[i], sample) } {
            opaque
          } else {
            (old onto).shows(band, sample)
          }
      }
    }

    proof if shape.misses(band) { picture.missed_shape_is_clear(shape, band) }
    if shape.meets(band) { filler.fill(shape, band, edit onto) }
  }

  spec cores = onto
  for at, shape in meshes {
    invariant every sample: Sample {
      if band.has(sample) {
        onto.shows(band, sample)
          == max(cores.shows(band, sample), strongest_of(meshes[..at], sample))
      }
    }

    feather.shade(shape, band, edit onto)
  }
}
