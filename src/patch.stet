// Pixels that are lifted off one layer, to be painted on others without drawing their shapes again.
part of layer

data Strip { start: Size, samples: List<Samples> }

pub type Patch { solid: List<Run> = [], strips: List<Strip> = [] }

pub fn Patch.new() -> Patch { Patch {} }

pub fn Patch.is_empty(self) -> Bool { @solid.is_empty() and @strips.is_empty() }

// Moves a run of pixels to the patch, and leaves it clear on the layer.
pub fn Patch.lift(edit self, edit from: Layer, start: Size, end: Size) {
  @lift_solid(edit from, start, end)
  for run in from.painted.runs_within(start, end) {
    @strips.push(Strip { start: run.start, samples: copy from.samples[run.start..run.end] })
    from.samples[run.start..run.end].fill([0; samples_per_pixel])
  }

  from.painted.remove_run(start, end)
}

// Moves just the run's solid pixels. The layer keeps any paint that was under them.
pub fn Patch.lift_solid(edit self, edit from: Layer, start: Size, end: Size) {
  @solid.append(from.solid.runs_within(start, end))
  from.solid.remove_run(start, end)
}

pub simd fn Patch.paint(self, edit onto: Layer) {
  for run in @solid { onto.paint_solid(run.start, run.end) }
  for strip in @strips {
    onto.paint(strip.start, strip.start + strip.samples.size, i => strip.samples[i])
  }
}
