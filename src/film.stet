// Adds up the layers of a frame's instants, and averages them. The sums are whole numbers, so equal
// layers average to exactly what one of them gives, however many there are.
part lemmas/film

import ./exposure { Instants }
import ./layer { Layer, Samples, opaque, samples_per_pixel }
import ./picture { mean }
import ./pixel_set { PixelSet, Run }

const opaque_pixel = Int(opaque) * samples_per_pixel

pub type Film {
  // How far each pixel's samples rose above the backdrop's, over the instants when it wasn't solid.
  gains: List<u32>,
  // How many more times each pixel was solid than the one before it.
  solid_deltas: List<i16>,
  // The pixels that may have a total or a delta.
  marked: PixelSet,
}
  claim @gains.size == @solid_deltas.size, @solid_deltas.sum() == 0
  claim is_blank_outside(@marked, @gains), is_blank_outside(@marked, @solid_deltas)

spec fn is_blank_outside(marked: PixelSet, values: [Int]) -> Bool {
  every pixel, value in values { value == 0 or marked.holds(pixel) }
}

// How far a pixel's samples have risen above the backdrop's, over all the instants so far.
pub spec fn Film.rise(self, backdrop: Layer, pixel: Int) -> Int {
  opaque
  if not (0 <= pixel < @gains.size) or backdrop.solid.holds(pixel) { return 0 }
  sum_before(@solid_deltas, pixel + 1) * (opaque_pixel - backdrop.total(pixel)) + @gains[pixel]
}

pub spec fn Film.is_blank(self) -> Bool { @marked.is_empty() }

// A pixel's total at one instant, where each sample is the stronger of the two layers'.
pub spec fn combined_total(instant: Layer, backdrop: Layer, pixel: Int) -> Int {
  opaque
  range_list(0, samples_per_pixel).sum(k => max(instant.at(pixel, k), backdrop.at(pixel, k)))
}

// What a pixel develops to.
pub spec fn Film.level(self, backdrop: Layer, instants: Instants, pixel: Int) -> Int {
  mean(instants * backdrop.total(pixel) + @rise(backdrop, pixel), instants)
}

pub fn Film.new(size: Size) -> Film {
  claim result.is_blank()

  Film {
    gains: List.filled(size, u32(0)),
    solid_deltas: List.filled(size, i16(0)),
    marked: PixelSet(size),
  }
}

// `backdrop` has the shapes that are the same at every instant.
pub simd fn Film.add(edit self, instant: Layer, backdrop: Layer) {
  claim every pixel: Int {
    @rise(backdrop, pixel) - (old self).rise(backdrop, pixel)
      == combined_total(instant, backdrop, pixel) - backdrop.total(pixel)
  } by {
    combined_total_by_cases(instant, backdrop, pixel)
  }

  @count_solid(instant.solid)
  @add_gains(instant, backdrop)
}

inline fn Film.count_solid(edit self, solid: PixelSet) {
  claim @gains == old @gains
  claim every pixel: Int {
    sum_before(@solid_deltas, pixel + 1)
      == sum_before(old @solid_deltas, pixel + 1) + Int(solid.holds(pixel))
  }

  for Run { start, end } in solid.runs() {
    invariant every pixel: Int {
      sum_before(@solid_deltas, pixel + 1)
        == sum_before(old @solid_deltas, pixel + 1) + Int(pixel < _rest.done and solid.holds(pixel))
    }

    proof sums_follow_a_delta(@solid_deltas, start, 1)
    @solid_deltas[start] += 1
    proof sums_follow_a_delta(@solid_deltas, end, -1)
    @solid_deltas[end] -= 1
    @marked.add(start)
    @marked.add(end)
  }
}

inline fn Film.add_gains(edit self, instant: Layer, backdrop: Layer) {
  claim @solid_deltas == old @solid_deltas
  claim every pixel: Int {
    item(@gains, pixel) == item(old @gains, pixel) + gain_at(instant, backdrop, pixel)
  }

  for Run { start, end } in instant.painted.runs() {
    @marked.add_run(start, end)
    for pixel in start..end {
      invariant every other: Int {
        item(@gains, other)
          == item(old @gains, other)
            + if other < pixel { gain_at(instant, backdrop, other) } else { 0 }
      }

      if instant.solid.has(pixel) { continue }
      @gains[pixel] += total_of(excess(instant.samples[pixel], backdrop.samples[pixel]))
    }
  }
}

// Writes each pixel's average to `mask`, and leaves the film blank.
pub simd fn Film.develop(edit self, backdrop: Layer, instants: Instants, edit mask: [u16]) {
  require mask.size == @gains.size

  claim @is_blank()
  claim every pixel, level in mask { level == (old self).level(backdrop, instants, pixel) }

  @marked.add_all(backdrop.painted)
  spec exposed = self
  prove every pixel: Int {
    exposed.rise(backdrop, pixel) == (old self).rise(backdrop, pixel)
  }

  var times_solid = 0, done: Size = 0
  for Run { start, end } in @marked.runs() {
    invariant _rest.set == @marked, _rest.done == done, done <= mask.size
    invariant times_solid == sum_before(exposed.solid_deltas, done)
    invariant is_wiped_to(done, @gains, exposed.gains),
      is_wiped_to(done, @solid_deltas, exposed.solid_deltas)
    invariant every pixel in 0..done {
      backdrop.solid.holds(pixel) or mask[pixel] == exposed.level(backdrop, instants, pixel)
    }

    proof unmarked_run_is_even(exposed, backdrop, instants, done, start)
    mask[done..start].fill(average(times_solid * opaque_pixel, instants))
    for pixel in start..end {
      invariant times_solid == sum_before(exposed.solid_deltas, pixel), pixel <= mask.size
      invariant is_wiped_to(pixel, @gains, exposed.gains),
        is_wiped_to(pixel, @solid_deltas, exposed.solid_deltas)
      invariant every other in 0..pixel {
        backdrop.solid.holds(other) or mask[other] == exposed.level(backdrop, instants, other)
      }

      times_solid += replace(edit @solid_deltas[pixel], 0)
      gain = replace(edit @gains[pixel], 0)
      soft = (instants - times_solid) * total_of(backdrop.samples[pixel]) + gain
      proof level_by_parts(exposed, backdrop, instants, pixel)
      mask[pixel] = average(times_solid * opaque_pixel + soft, instants)
    }

    done = end
  }

  proof unmarked_run_is_even(exposed, backdrop, instants, done, mask.size)
  prove times_solid == 0 and mean(0, instants) == 0
  mask[done..].fill(0)
  fill_solid(backdrop.solid, edit mask)
  prove every pixel, level in mask { level == exposed.level(backdrop, instants, pixel) } by {
    solid_backdrop_is_opaque(exposed, backdrop, instants, pixel)
  }

  @marked.clear()
}

inline fn fill_solid(solid: PixelSet, edit mask: [u16]) {
  claim every pixel, level in mask {
    level == if solid.holds(pixel) { opaque } else { (old mask)[pixel] }
  }

  for Run { start, end } in solid.runs() {
    invariant every pixel, level in mask {
      level == if pixel < _rest.done and solid.holds(pixel) { opaque } else { (old mask)[pixel] }
    }

    mask[start..end].fill(opaque)
  }
}

inline fn excess(front: Samples, behind: Samples) -> Samples {
  claim result.sum() == layer.strongest(front, behind).sum() - behind.sum()

  var rises = front
  for k in 0..samples_per_pixel { rises[k] = max(front[k], behind[k]) - behind[k] }
  rises
}

inline fn total_of(samples: Samples) -> u32 {
  claim result == samples.sum()

  var total: u32 = 0
  for k in 0..samples_per_pixel { total += samples[k] }
  total
}

fn average(total: Size, instants: Instants) -> u16 {
  require total <= opaque_pixel * instants

  // The result is the nearest level to the true mean.
  claim 2 * (result * samples_per_pixel * instants - total).abs() <= samples_per_pixel * instants
  claim result == mean(total, instants)

  count = samples_per_pixel * instants
  u16(u32(total + count / 2) / u32(count))
}

// A pixel that doesn't change gets the same level however many instants something else calls for.
// Unlike the claims about rests, this covers one where several still shapes overlap as another
// moves.
pub proof fn extra_instants_change_nothing(total: Size, instants: Instants) {
  require total <= opaque_pixel

  claim average(total * instants, instants) == average(total, 1)
}
