// Why the film's gains and deltas add up to each pixel's total.
part of film

spec fn item(values: [Int], at: Int) -> Int { values.get(at) else 0 }

spec fn sum_before(deltas: [Int], end: Int) -> Int {
  claim if end >= deltas.size { result == deltas.sum() }
  claim if 0 <= end <= deltas.size { result == deltas[..end].sum() }

  if end <= 0 { 0 } else { sum_before(deltas, end - 1) + item(deltas, end - 1) }
}

proof fn sums_follow_a_delta(deltas: [Int], at: Int, delta: Int) {
  claim if 0 <= at < deltas.size {
    every end: Int {
      sum_before(deltas.with_item_at(at, deltas[at] + delta), end)
        == sum_before(deltas, end) + if at < end { delta } else { 0 }
    }
  }
}

spec fn is_wiped_to(end: Int, values: [Int], earlier: [Int]) -> Bool {
  values.size == earlier.size and every i, value in values {
    value == if i < end { 0 } else { earlier[i] }
  }
}

spec fn gain_at(instant: Layer, backdrop: Layer, pixel: Int) -> Int {
  if instant.solid.holds(pixel) or not instant.painted.holds(pixel) { return 0 }
  front = instant.samples.get(pixel) else [u16(0); samples_per_pixel]
  behind = backdrop.samples.get(pixel) else [u16(0); samples_per_pixel]
  layer.strongest(front, behind).sum() - behind.sum()
}

proof fn total_by_cases(backdrop: Layer, pixel: Int) {
  claim backdrop.total(pixel)
    == if backdrop.solid.holds(pixel) {
      opaque_pixel
    } else if 0 <= pixel < backdrop.samples.size {
      backdrop.samples[pixel].sum()
    } else {
      0
    }

  claim backdrop.solid.holds(pixel) or backdrop.painted.holds(pixel) or backdrop.total(pixel) == 0
}

proof fn combined_total_by_cases(instant: Layer, backdrop: Layer, pixel: Int) {
  claim combined_total(instant, backdrop, pixel)
    == if instant.solid.holds(pixel) or backdrop.solid.holds(pixel) {
      opaque_pixel
    } else {
      backdrop.total(pixel) + gain_at(instant, backdrop, pixel)
    }

  claim if backdrop.solid.holds(pixel) { backdrop.total(pixel) == opaque_pixel }

  total_by_cases(backdrop, pixel)
}

proof fn unmarked_run_is_even(
  film: Film,
  backdrop: Layer,
  instants: Instants,
  start: Int,
  end: Int,
) {
  require 0 <= start <= end
  require every pixel in start..end {
    not film.marked.holds(pixel) and not backdrop.painted.holds(pixel)
  }

  spec times_solid = sum_before(film.solid_deltas, start)

  claim sum_before(film.solid_deltas, end) == times_solid
  claim every pixel in start..end {
    backdrop.solid.holds(pixel)
      or film.level(backdrop, instants, pixel) == mean(times_solid * opaque_pixel, instants)
  } by {
    total_by_cases(backdrop, pixel)
  }

  prove every pixel in start..end + 1 { sum_before(film.solid_deltas, pixel) == times_solid }
}

proof fn level_by_parts(film: Film, backdrop: Layer, instants: Instants, pixel: Int) {
  require 0 <= pixel < film.gains.size, pixel < backdrop.samples.size

  spec times_solid = sum_before(film.solid_deltas, pixel + 1)
  spec soft = (instants - times_solid) * backdrop.samples[pixel].sum() + film.gains[pixel]

  claim backdrop.solid.holds(pixel)
    or film.level(backdrop, instants, pixel) == mean(times_solid * opaque_pixel + soft, instants)

  total_by_cases(backdrop, pixel)
}

proof fn solid_backdrop_is_opaque(film: Film, backdrop: Layer, instants: Instants, pixel: Int) {
  claim if backdrop.solid.holds(pixel) { film.level(backdrop, instants, pixel) == opaque }

  total_by_cases(backdrop, pixel)
}
