// What a patch shows, and what it is to lift pixels off a layer.
part of layer

spec fn Piece.at(self, pixel: Int, k: Int) -> Int {
  opaque

  claim 0 <= result <= opaque

  if not (0 <= k < samples_per_pixel) { return 0 }
  match self {
    :solid(run) => if run.start <= pixel < run.end { opaque } else { 0 }
    :flat(run, samples) => if run.start <= pixel < run.end { samples[k] } else { 0 }
    :varied(start, pixels) => if 0 <= pixel - start < pixels.size {
      pixels[pixel - start][k]
    } else {
      0
    }
  }
}

spec fn strongest_piece(pieces: [Piece], pixel: Int, k: Int) -> Int {
  claim 0 <= result <= opaque

  last = pieces.last() else return 0
  max(strongest_piece(pieces[..pieces.size - 1], pixel, k), last.at(pixel, k))
}

pub spec fn Patch.at(self, pixel: Int, k: Int) -> Int {
  opaque

  claim 0 <= result <= opaque

  strongest_piece(@pieces, pixel, k)
}

pub spec fn Patch.shows(self, band: Band, sample: Sample) -> Int {
  @at(band.row_start(sample.row) + sample.column, sample.k)
}

pub spec fn Patch.is_blank(self) -> Bool {
  every pixel: Int {
    every k in 0..samples_per_pixel { @at(pixel, k) == 0 }
  }
}

// Whether pixels have only gone from a layer to a patch, with nothing lost or gained.
pub spec fn Patch.has_lifted(self, from: Layer, earlier: Patch, whole: Layer) -> Bool {
  every pixel: Int {
    every k in 0..samples_per_pixel {
      from.at(pixel, k) <= whole.at(pixel, k)
        and max(@at(pixel, k), from.at(pixel, k)) == max(earlier.at(pixel, k), whole.at(pixel, k))
    }
  }
}

spec fn Layer.is_wiped(self, earlier: Layer, start: Int, end: Int) -> Bool {
  @solid == earlier.solid
    and @painted == earlier.painted
    and @samples.size == earlier.samples.size
    and every pixel, samples in @samples {
      every k in 0..samples_per_pixel {
        samples[k] == if start <= pixel < end { 0 } else { earlier.samples[pixel][k] }
      }
    }
}
