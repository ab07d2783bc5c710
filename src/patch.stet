// Pixels that are lifted off one layer, to be painted on others without drawing their shapes again.
part of layer

// A see-through core is the same from pixel to pixel, and is quicker to paint if it's kept as one.
// Pieces are cut this short, so that few of its pixels share one with an edge.
const piece_pixels = 256

type Piece = solid(Run) | flat(Run, Samples) | varied(start: Size, List<Samples>)

inline fn Piece.of(start: Size, pixels: [Samples]) -> Piece {
  first = pixels[0]
  if not pixels.all(samples => samples == first) { return :varied(start, pixels) }
  :flat(Run { start, end: start + pixels.size }, first)
}

inline fn Piece.paint(self, edit onto: Layer) {
  match self {
    :solid(run) => onto.paint_solid(run.start, run.end)
    :flat(run, samples) => onto.paint(run.start, run.end, _ => samples)
    :varied(start, pixels) => onto.paint(start, start + pixels.size, i => pixels[i])
  }
}

pub type Patch { pieces: List<Piece> }

pub fn Patch.new() -> Patch { Patch { pieces: [] } }

pub fn Patch.is_empty(self) -> Bool { @pieces.is_empty() }

// Moves some of a band's columns to the patch, and leaves them clear on the layer.
pub fn Patch.lift_columns(edit self, edit from: Layer, band: Band, columns: PixelSet) {
  for (start, end) in columns.runs() {
    for row in Int(band.top)..band.bottom {
      @lift(edit from, band.pixel(start, row), band.pixel(end, row))
    }
  }
}

// Moves a run of pixels to the patch, and leaves it clear on the layer.
simd fn Patch.lift(edit self, edit from: Layer, start: Size, end: Size) {
  @lift_solid(edit from, start, end)
  for run in from.painted.runs_within(start, end) {
    var at = run.start
    while at < run.end {
      stop = min(at + piece_pixels, run.end)
      @pieces.push(Piece.of(at, from.samples[at..stop]))
      from.samples[at..stop].fill([0; samples_per_pixel])
      at = stop
    }
  }

  from.painted.remove_run(start, end)
}

// Moves just the run's solid pixels. The layer keeps any paint that was under them.
pub fn Patch.lift_solid(edit self, edit from: Layer, start: Size, end: Size) {
  for run in from.solid.runs_within(start, end) { @pieces.push(:solid(run)) }
  from.solid.remove_run(start, end)
}

pub simd fn Patch.paint(self, edit onto: Layer) {
  for piece in @pieces { piece.paint(edit onto) }
}
