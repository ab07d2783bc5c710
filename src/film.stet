// Adds up the layers of a frame's instants, and averages them. The sums are whole numbers, so equal
// layers average to exactly what one of them gives, however many there are.
import ./exposure { Instants }
import ./layer { Layer, Samples, opaque, samples_per_pixel }
import ./pixel_set { PixelSet }

const opaque_pixel = Int(opaque) * samples_per_pixel

pub type Film {
  // How far each pixel's samples rose above the backdrop's, over the instants when it wasn't solid.
  gains: List<u32>,
  // How many more times each pixel was solid than the one before it.
  solid_steps: List<i16>,
  // The pixels that may have a total or a step.
  marked: PixelSet,
}

pub fn Film.new(size: Size) -> Film {
  Film {
    gains: List.filled(size, u32(0)),
    solid_steps: List.filled(size, i16(0)),
    marked: PixelSet(size),
  }
}

// `backdrop` has the shapes that are the same at every instant.
pub simd fn Film.add(edit self, instant: Layer, backdrop: Layer) {
  for (start, end) in instant.solid.runs() {
    @solid_steps[start] += 1
    @solid_steps[end] -= 1
    @marked.add(start)
    @marked.add(end)
  }

  for (start, end) in instant.painted.runs() {
    @marked.add_run(start, end)
    for pixel in start..end {
      if instant.solid.has(pixel) { continue }
      behind = backdrop.samples[pixel]
      @gains[pixel] += total_of(layer.strongest(instant.samples[pixel], behind)) - total_of(behind)
    }
  }
}

// Writes each pixel's average to `mask`, and leaves the film blank.
pub simd fn Film.develop(edit self, backdrop: Layer, instants: Instants, edit mask: [u16]) {
  for (start, end) in backdrop.painted.runs() { @marked.add_run(start, end) }
  var times_solid = 0, done: Size = 0
  for (start, end) in @marked.runs() {
    mask[done..start].fill(average(times_solid * opaque_pixel, instants))
    for pixel in start..end {
      times_solid += replace(edit @solid_steps[pixel], 0)
      gain = replace(edit @gains[pixel], 0)
      soft = (instants - times_solid) * total_of(backdrop.samples[pixel]) + gain
      mask[pixel] = average(times_solid * opaque_pixel + soft, instants)
    }

    done = end
  }

  mask[done..].fill(0)
  for (start, end) in backdrop.solid.runs() { mask[start..end].fill(opaque) }
  @marked.clear()
}

inline fn total_of(samples: Samples) -> u32 {
  var total: u32 = 0
  for k in 0..samples_per_pixel { total += samples[k] }
  total
}

fn average(total: Size, instants: Instants) -> u16 {
  require total <= opaque_pixel * instants

  // The result is the nearest level to the true mean.
  claim 2 * (result * samples_per_pixel * instants - total).abs() <= samples_per_pixel * instants

  count = samples_per_pixel * instants
  u16(u32(total + count / 2) / u32(count))
}

// A pixel that doesn't change gets the same level however many instants something else calls for.
pub proof fn extra_instants_change_nothing(total: Size, instants: Instants) {
  require total <= opaque_pixel

  claim average(total * instants, instants) == average(total, 1)
}
