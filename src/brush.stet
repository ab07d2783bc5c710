// Adds shapes to a layer, or cuts them from it.
import ./fade { full_opacity }
import ./feather
import ./fill { Filler }
import ./layer { Band, Layer, Sample, opaque }
import ./mesh { Mesh }
import ./picture { added, is_in_core, left_by_all, shape_opacity, strongest_of }

// Adds at full opacity are painted straight onto a layer. Any other shape is first drawn alone, on
// a spare one. Making a layer is a twentieth of the work of a simple frame, so the spare is only
// made once a shape needs it.
pub type Brush { filler: Filler, size: Size, spare: Layer? }
  claim @filler.is_blank(), if @spare is some(layer) { layer.is_clear() }

pub fn Brush.new(size: Size) -> Brush { Brush { filler: Filler(size), size, spare: none } }

pub fn Brush.add(edit self, meshes: [Mesh], band: Band, edit onto: Layer) {
  claim every sample: Sample {
    if band.has(sample) {
      onto.shows(band, sample) == max((old onto).shows(band, sample), added(meshes, sample))
    }
  }

  var done: Size = 0
  for at, shape in meshes {
    invariant done <= at, every i in done..at { meshes[i].opacity == full_opacity }
    invariant every sample: Sample {
      if band.has(sample) {
        onto.shows(band, sample)
          == max((old onto).shows(band, sample), added(meshes[..done], sample))
      }
    }

    if shape.opacity == full_opacity { continue }
    paint(meshes[done..at], band, edit @filler, edit onto)
    proof picture.full_shapes_add_as_one(meshes, done, at)
    prove every sample: Sample {
      if band.has(sample) {
        onto.shows(band, sample) == max((old onto).shows(band, sample), added(meshes[..at], sample))
      }
    }

    done = at + 1
    proof if shape.misses(band) { picture.missed_shape_is_clear(shape, band) }
    if not shape.meets(band) { continue }
    alone = @draw_alone(meshes[at..done], band)
    onto.add(alone, shape.opacity)
    @put_back(alone)
  }

  paint(meshes[done..], band, edit @filler, edit onto)
  proof picture.full_shapes_add_as_one(meshes, done, meshes.size)
}

pub fn Brush.cut(edit self, meshes: [Mesh], band: Band, edit from: Layer) {
  claim every sample: Sample {
    if band.has(sample) {
      from.shows(band, sample) == min((old from).shows(band, sample), left_by_all(meshes, sample))
    }
  }

  for at, shape in meshes {
    invariant every sample: Sample {
      if band.has(sample) {
        from.shows(band, sample)
          == min((old from).shows(band, sample), left_by_all(meshes[..at], sample))
      }
    }

    proof if shape.misses(band) { picture.missed_shape_is_clear(shape, band) }
    if not shape.meets(band) { continue }
    alone = @draw_alone(meshes[at..at + 1], band)
    from.cut(alone, shape.opacity)
    @put_back(alone)
  }
}

// Lends out the spare layer, with some shapes painted on it.
fn Brush.draw_alone(edit self, meshes: [Mesh], band: Band) -> Layer {
  claim every sample: Sample {
    if band.has(sample) { result.shows(band, sample) == strongest_of(meshes, sample) }
  }

  var alone = @spare.take() else Layer(@size)
  paint(meshes, band, edit @filler, edit alone)
  alone
}

fn Brush.put_back(edit self, take spare: Layer) {
  spare.clear()
  @spare = spare
}

// Paints shapes at full opacity, whatever their own. The cores come first, so that no time goes
// into shading a feather that one of them hides.
fn paint(meshes: [Mesh], band: Band, edit filler: Filler, edit onto: Layer) {
  proved require filler.is_blank()

  claim filler.is_blank()
  claim every sample: Sample {
    if band.has(sample) {
      onto.shows(band, sample) == max((old onto).shows(band, sample), strongest_of(meshes, sample))
    }
  } by {
    picture.strongest_is_one_of_them(meshes, sample)
  }

  for at, shape in meshes {
    invariant every sample: Sample {
      if band.has(sample) {
        onto.shows(band, sample)
          == if any i in 0..at { is_in_core(meshes[i], sample) } {
            opaque
          } else {
            (old onto).shows(band, sample)
          }
      }
    }

    proof if shape.misses(band) { picture.missed_shape_is_clear(shape, band) }
    if shape.meets(band) { filler.fill(shape, band, edit onto) }
  }

  spec cores = onto
  for at, shape in meshes {
    invariant every sample: Sample {
      if band.has(sample) {
        onto.shows(band, sample)
          == max(cores.shows(band, sample), strongest_of(meshes[..at], sample))
      }
    }

    feather.shade(shape, band, edit onto)
  }
}
