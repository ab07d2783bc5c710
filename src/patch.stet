// Pixels that are lifted off one layer, to be painted on others without drawing their shapes again.
part of layer

// A see-through core is the same from pixel to pixel, and is quicker to paint if it's kept as one.
// Pieces are cut this short, so that few of its pixels share one with an edge.
const piece_pixels = 256

type Piece = solid(Run) | flat(Run, Samples) | varied(start: Size, List<Samples>)

inline fn Piece.of(start: Size, pixels: [Samples]) -> Piece {
  claim every pixel: Int {
    every k in 0..samples_per_pixel {
      result.at(pixel, k)
        == if 0 <= pixel - start < pixels.size { pixels[pixel - start][k] } else { 0 }
    }
  }

  first = pixels[0]
  if not pixels.all(samples => samples == first) { return :varied(start, pixels) }
  :flat(Run { start, end: start + pixels.size }, first)
}

inline fn Piece.paint(self, edit onto: Layer) {
  claim every pixel: Int {
    every k in 0..samples_per_pixel {
      onto.at(pixel, k) == max((old onto).at(pixel, k), @at(pixel, k))
    }
  }

  match self {
    :solid(run) => onto.paint_solid(run.start, run.end)
    :flat(run, samples) => onto.paint(run.start, run.end, _ => samples)
    :varied(start, pixels) => onto.paint(start, start + pixels.size, i => pixels[i])
  }
}

pub type Patch { pieces: List<Piece> }

pub fn Patch.new() -> Patch {
  claim result.is_blank()

  Patch { pieces: [] }
}

pub fn Patch.is_empty(self) -> Bool {
  claim if result { @is_blank() }

  @pieces.is_empty()
}

inline fn Patch.keep(edit self, take piece: Piece) {
  claim every pixel: Int {
    every k in 0..samples_per_pixel {
      @at(pixel, k) == max((old self).at(pixel, k), (old piece).at(pixel, k))
    }
  }

  @pieces.push(piece)
}

// Moves some of a band's columns to the patch, and leaves them clear on the layer.
pub fn Patch.lift_columns(edit self, edit from: Layer, band: Band, columns: PixelSet) {
  claim @has_lifted(from, old self, old from)
  claim every sample: Sample {
    if band.has(sample) and columns.holds(sample.column) { from.shows(band, sample) == 0 }
  }

  for Run { start, end } in columns.runs() {
    invariant @has_lifted(from, old self, old from)
    invariant every sample: Sample {
      if band.has(sample) and columns.holds(sample.column) and sample.column < _rest.done {
        from.shows(band, sample) == 0
      }
    }

    for row in Int(band.top)..band.bottom {
      invariant every sample: Sample {
        if band.has(sample)
            and columns.holds(sample.column)
            and sample.column < (if sample.row < row { end } else { start }) {
          from.shows(band, sample) == 0
        }
      }

      @lift(edit from, band.pixel(start, row), band.pixel(end, row))
    }
  }
}

// Moves a run of pixels to the patch, and leaves it clear on the layer.
fn Patch.lift(edit self, edit from: Layer, start: Size, end: Size) {
  claim @has_lifted(from, old self, old from)
  claim every pixel: Int {
    every k in 0..samples_per_pixel {
      if start <= pixel < end { from.at(pixel, k) == 0 }
    }
  }

  @lift_solid(edit from, start, end)
  runs = from.painted.runs_within(start, end)
  spec unwiped = from
  for i, run in runs {
    invariant every pixel, samples in from.samples {
      (unwiped.painted.holds(pixel) and not is_in_any(runs[..i], pixel))
        or every k in 0..samples_per_pixel { samples[k] == 0 }
    }

    @lift_paint(edit from, run)
  }

  from.painted.remove_run(start, end)
}

simd fn Patch.lift_paint(edit self, edit from: Layer, run: Run) {
  claim @has_lifted(from, old self, old from), from.is_wiped(old from, run.start, run.end)

  var at = run.start
  while at < run.end {
    invariant run.start <= at <= max(run.start, run.end), from.is_wiped(old from, run.start, at)
    invariant every pixel: Int {
      every k in 0..samples_per_pixel {
        lifted = if run.start <= pixel < min(at, from.samples.size) {
          (old from.samples)[pixel][k]
        } else {
          0
        }

        @at(pixel, k) == max((old self).at(pixel, k), lifted)
      }
    }

    stop = min(at + piece_pixels, run.end)
    @keep(Piece.of(at, from.samples[at..stop]))
    from.samples[at..stop].fill([0; samples_per_pixel])
    at = stop
  }
}

// Moves just the run's solid pixels. The layer keeps any paint that was under them.
pub fn Patch.lift_solid(edit self, edit from: Layer, start: Size, end: Size) {
  claim @has_lifted(from, old self, old from)
  claim every pixel in start..end { not from.solid.holds(pixel) }

  runs = from.solid.runs_within(start, end)
  for i, run in runs {
    invariant every pixel: Int {
      every k in 0..samples_per_pixel {
        @at(pixel, k) == if is_in_any(runs[..i], pixel) { opaque } else { (old self).at(pixel, k) }
      }
    }

    @keep(:solid(run))
  }

  from.solid.remove_run(start, end)
}

pub simd fn Patch.paint(self, edit onto: Layer) {
  claim every pixel: Int {
    every k in 0..samples_per_pixel {
      onto.at(pixel, k) == max((old onto).at(pixel, k), @at(pixel, k))
    }
  }

  for i, piece in @pieces {
    invariant every pixel: Int {
      every k in 0..samples_per_pixel {
        onto.at(pixel, k) == max((old onto).at(pixel, k), strongest_piece(@pieces[..i], pixel, k))
      }
    }

    piece.paint(edit onto)
  }
}
