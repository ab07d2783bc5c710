// How a fact about each sample carries through to its pixel's level.
part of picture

proof fn feather_is_capped(shape: Mesh, panels: Int, sample: Sample, cap: u16) {
  require is_capped(shape, sample, cap), 0 <= panels <= shape.spokes.size

  claim feather_opacity(shape, panels, sample) <= cap

  if panels > 0 { feather_is_capped(shape, panels - 1, sample, cap) }
}

proof fn strongest_is_capped(group: [Mesh], sample: Sample, cap: u16) {
  require every shape in group { is_capped(shape, sample, cap) }

  claim strongest_of(group, sample) <= cap

  prove every shape in group { shape_opacity(shape, sample) <= cap } by {
    feather_is_capped(shape, shape.spokes.size, sample, cap)
  }
}

proof fn strongest_of_both(moving: [Mesh], backdrop: [Mesh], sample: Sample) {
  claim strongest_of(backdrop + moving, sample) == opacity_at(moving, backdrop, sample)

  if moving.size > 0 {
    strongest_of_both(moving[..moving.size - 1], backdrop, sample)
  }
}

proof fn instant_is_capped(moving: [Mesh], backdrop: [Mesh], column: Int, row: Int, cap: u16) {
  require every shape in backdrop + moving {
    every k in 0..samples_per_pixel { is_capped(shape, Sample { column, row, k }, cap) }
  }

  claim 0 <= instant_total(moving, backdrop, column, row) <= samples_per_pixel * cap

  prove every k in 0..samples_per_pixel {
    opacity_at(moving, backdrop, Sample { column, row, k }) <= cap
  } by {
    strongest_of_both(moving, backdrop, Sample { column, row, k })
    strongest_is_capped(backdrop + moving, Sample { column, row, k }, cap)
  }

  sum_bounds(
    range_list(0, samples_per_pixel),
    k => opacity_at(moving, backdrop, Sample { column, row, k }),
    0,
    cap,
  )
}

proof fn instant_is_solid(moving: [Mesh], backdrop: [Mesh], column: Int, row: Int) {
  require every k in 0..samples_per_pixel {
    any shape in backdrop + moving { is_in_core(shape, Sample { column, row, k }) }
  }

  claim instant_total(moving, backdrop, column, row) == samples_per_pixel * opaque

  prove every k in 0..samples_per_pixel {
    opacity_at(moving, backdrop, Sample { column, row, k }) == opaque
  } by {
    strongest_of_both(moving, backdrop, Sample { column, row, k })
    strongest_is_one_of_them(backdrop + moving, Sample { column, row, k })
  }
}

proof fn mean_is_between(sum: Int, instants: Instants, low: Int, high: Int) {
  require low * instants <= sum <= high * instants

  claim (low + 8).floor_div(16) <= mean(sum, instants) <= (high + 8).floor_div(16)
}

proof fn level_is_between(meshes: Meshes, column: Int, row: Int, low: Int, high: Int) {
  require every moving in meshes.instants {
    low <= instant_total(moving, meshes.backdrop, column, row) <= high
  }

  claim (low + 8).floor_div(16) <= level(meshes, column, row) <= (high + 8).floor_div(16)

  mean_is_between(total(meshes, meshes.instants.size, column, row), meshes.instants.size, low, high)
}

proof fn lone_shape_sets_instant(
  moving: [Mesh],
  backdrop: [Mesh],
  shape: Mesh,
  column: Int,
  row: Int,
) {
  require backdrop.has(shape)
  require every other in backdrop + moving {
    other == shape
      or every k in 0..samples_per_pixel { shape_opacity(other, Sample { column, row, k }) == 0 }
  }

  claim instant_total(moving, backdrop, column, row) == own_total(shape, column, row)

  prove every k in 0..samples_per_pixel {
    opacity_at(moving, backdrop, Sample { column, row, k })
      == shape_opacity(shape, Sample { column, row, k })
  } by {
    strongest_of_both(moving, backdrop, Sample { column, row, k })
    strongest_is_one_of_them(backdrop + moving, Sample { column, row, k })
  }
}

proof fn lone_shape_sets_level(meshes: Meshes, shape: Mesh, column: Int, row: Int) {
  require meshes.backdrop.has(shape), is_alone_at(meshes, shape, column, row)

  spec own = own_total(shape, column, row)

  claim level(meshes, column, row) == (own + 8).floor_div(16)

  prove every moving in meshes.instants {
    instant_total(moving, meshes.backdrop, column, row) == own
  } by {
    lone_shape_sets_instant(moving, meshes.backdrop, shape, column, row)
  }

  level_is_between(meshes, column, row, own, own)
}

// A triangle's edges only wind around a sample that it covers.
proof fn triangle_is_unwound(triangle: Triangle, sample: Sample) {
  spec a = triangle[0].at
  spec b = triangle[1].at
  spec c = triangle[2].at

  require not covers(triangle, sample)

  claim crossing(a, b, sample) + crossing(b, c, sample) + crossing(c, a, sample) == 0

  (x, y) = (sample.x(), sample.y())
  (u, v, w) = (area(b, c, x, y), area(c, a, x, y), area(a, b, x, y))
  turns_cancel(a.y - y, b.y - y, c.y - y, u, v, w)
}

// A `crossing`, from the heights of an edge's ends below the sample, and its area with it.
spec fn turn(from: Int, to: Int, side: Int) -> Int {
  if from <= 0 < to and side <= 0 { 1 } else if to <= 0 < from and side >= 0 { -1 } else { 0 }
}

proof fn turns_cancel(a: Int, b: Int, c: Int, u: Int, v: Int, w: Int) {
  require u * a + v * b + w * c == 0
  require u + v + w == 0 or (min(u, min(v, w)) < 0 and max(u, max(v, w)) > 0)

  claim turn(a, b, w) + turn(b, c, u) + turn(c, a, v) == 0
}

proof fn panel_is_unwound(from: Spoke, to: Spoke, sample: Sample) {
  require not is_in_panel(from, to, sample)

  claim crossing(from.inner, to.inner, sample) + crossing(to.inner, to.outer, sample)
    == crossing(from.inner, from.outer, sample) + crossing(from.outer, to.outer, sample)

  if from.inner != from.outer or to.inner != to.outer {
    [a, b, c, d] = mesh.triangles(from, to)
    triangle_is_unwound(a, sample)
    triangle_is_unwound(b, sample)
    triangle_is_unwound(c, sample)
    triangle_is_unwound(d, sample)
    prove every one: Point {
      every other: Point {
        crossing(one, other, sample) == -crossing(other, one, sample)
      }
    }
  }
}

proof fn strip_is_unwound(shape: Mesh, panels: Int, sample: Sample) {
  require 1 <= panels <= shape.spokes.size, not is_in_feather(shape, sample)

  spec first = shape.spokes[0]
  spec end = spoke_after(shape.spokes, panels - 1)

  claim winding(shape, panels, sample) + crossing(end.inner, end.outer, sample)
    == crossing(first.inner, first.outer, sample) + outer_winding(shape, panels, sample)

  panel_is_unwound(shape.spokes[panels - 1], end, sample)
  if panels > 1 { strip_is_unwound(shape, panels - 1, sample) }
}
