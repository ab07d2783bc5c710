// How a fact about each sample carries through to its pixel's level.
part of picture

proof fn feather_is_capped(shape: Mesh, panels: Int, sample: Sample, cap: u16) {
  require is_capped(shape, sample, cap), 0 <= panels <= shape.spokes.size

  claim feather_opacity(shape, panels, sample) <= cap

  if panels > 0 { feather_is_capped(shape, panels - 1, sample, cap) }
}

proof fn shapes_are_capped(shapes: [Mesh], sample: Sample, cap: u16) {
  require every shape in shapes { shape.mode is :cut or is_capped(shape, sample, cap) }

  claim stacked(shapes, sample) <= cap

  prove every shape in shapes { shape.mode is :cut or shape_opacity(shape, sample) <= cap } by {
    if shape.mode is :add { feather_is_capped(shape, shape.spokes.size, sample, cap) }
  }
}

proof fn unreached_sample_is_clear(shape: Mesh, sample: Sample) {
  require not reaches(shape, sample)

  claim shape_opacity(shape, sample) == 0

  feather_is_capped(shape, shape.spokes.size, sample, 0)
}

proof fn solid_core_stays_solid(shapes: [Mesh], at: Int, sample: Sample) {
  require 0 <= at < shapes.size, is_solid_at(shapes, at, sample)

  claim stacked(shapes, sample) == opaque

  if at < shapes.size - 1 {
    solid_core_stays_solid(shapes[..shapes.size - 1], at, sample)
    last = shapes[shapes.size - 1]
    if last.mode is :cut { unreached_sample_is_clear(last, sample) }
  }
}

proof fn faded_shapes_add_nothing(
  shutter: Shutter,
  scene: [Shape],
  frame: Frame,
  time: Time,
  listed: [Mesh],
  drawn: [Mesh],
  sample: Sample,
) {
  spec visible = scene.filter(shape => shape.opacity.at(frame) > 0)

  require are_meshes_of(listed, shutter.poses(scene, frame, time))
  require are_meshes_of(drawn, shutter.poses(visible, frame, time))

  claim stacked(drawn, sample) == stacked(listed, sample)

  if scene.last() is some(last) {
    (rest, earlier) = (scene[..scene.size - 1], listed[..listed.size - 1])
    top = listed[listed.size - 1]
    if top.opacity > 0 {
      faded_shapes_add_nothing(shutter, rest, frame, time, earlier, drawn[..drawn.size - 1], sample)
    } else {
      faded_shapes_add_nothing(shutter, rest, frame, time, earlier, drawn, sample)
    }
  }
}

proof fn instant_is_capped(shapes: [Mesh], column: Int, row: Int, cap: u16) {
  require every shape in shapes {
    shape.mode is :cut
      or every k in 0..samples_per_pixel { is_capped(shape, Sample { column, row, k }, cap) }
  }

  claim 0 <= instant_total(shapes, column, row) <= samples_per_pixel * cap

  prove every k in 0..samples_per_pixel { stacked(shapes, Sample { column, row, k }) <= cap } by {
    shapes_are_capped(shapes, Sample { column, row, k }, cap)
  }

  sum_bounds(
    range_list(0, samples_per_pixel),
    k => stacked(shapes, Sample { column, row, k }),
    0,
    cap,
  )
}

proof fn instant_is_solid(shapes: [Mesh], column: Int, row: Int) {
  require every k in 0..samples_per_pixel { is_in_solid_core(shapes, Sample { column, row, k }) }

  claim instant_total(shapes, column, row) == samples_per_pixel * opaque

  prove every k in 0..samples_per_pixel {
    stacked(shapes, Sample { column, row, k }) == opaque
  } by {
    sample = Sample { column, row, k }
    prove every at in 0..shapes.size {
      if is_solid_at(shapes, at, sample) { stacked(shapes, sample) == opaque }
    } by {
      solid_core_stays_solid(shapes, at, sample)
    }
  }
}

proof fn mean_is_between(sum: Int, instants: Instants, low: Int, high: Int) {
  require low * instants <= sum <= high * instants

  claim (low + 8).floor_div(16) <= mean(sum, instants) <= (high + 8).floor_div(16)
}

proof fn level_is_between(meshes: Meshes, column: Int, row: Int, low: Int, high: Int) {
  require every i in 0..meshes.instants { low <= instant_total(meshes.at(i), column, row) <= high }

  claim (low + 8).floor_div(16) <= level(meshes, column, row) <= (high + 8).floor_div(16)

  mean_is_between(total(meshes, meshes.instants, column, row), meshes.instants, low, high)
}

proof fn lone_shape_sets_sample(shapes: [Mesh], shape: Mesh, sample: Sample) {
  require every other in shapes { other == shape or shape_opacity(other, sample) == 0 }

  claim stacked(shapes, sample) == if shapes.has(shape) { stacked([shape], sample) } else { 0 }

  if shapes.size > 0 {
    lone_shape_sets_sample(shapes[..shapes.size - 1], shape, sample)
  }
}

proof fn lone_shape_sets_instant(shapes: [Mesh], shape: Mesh, column: Int, row: Int) {
  require shapes.has(shape)
  require every other in shapes {
    other == shape
      or every k in 0..samples_per_pixel { shape_opacity(other, Sample { column, row, k }) == 0 }
  }

  claim instant_total(shapes, column, row) == own_total(shape, column, row)

  prove every k in 0..samples_per_pixel {
    stacked(shapes, Sample { column, row, k }) == stacked([shape], Sample { column, row, k })
  } by {
    lone_shape_sets_sample(shapes, shape, Sample { column, row, k })
  }
}

proof fn lone_shape_sets_level(meshes: Meshes, shape: Mesh, column: Int, row: Int) {
  require every i in 0..meshes.instants { meshes.at(i).has(shape) }
  require is_alone_at(meshes, shape, column, row)

  spec own = own_total(shape, column, row)

  claim level(meshes, column, row) == (own + 8).floor_div(16)

  prove every i in 0..meshes.instants { instant_total(meshes.at(i), column, row) == own } by {
    lone_shape_sets_instant(meshes.at(i), shape, column, row)
  }

  level_is_between(meshes, column, row, own, own)
}

// A triangle's edges only wind around a sample that it covers.
proof fn triangle_is_unwound(triangle: Triangle, sample: Sample) {
  spec a = triangle[0].at
  spec b = triangle[1].at
  spec c = triangle[2].at

  require not covers(triangle, sample)

  claim crossing(a, b, sample) + crossing(b, c, sample) + crossing(c, a, sample) == 0

  (x, y) = (sample.x(), sample.y())
  (u, v, w) = (area(b, c, x, y), area(c, a, x, y), area(a, b, x, y))
  turns_cancel(a.y - y, b.y - y, c.y - y, u, v, w)
}

// A `crossing`, from the heights of an edge's ends below the sample, and its area with it.
spec fn turn(from: Int, to: Int, side: Int) -> Int {
  if from <= 0 < to and side <= 0 { 1 } else if to <= 0 < from and side >= 0 { -1 } else { 0 }
}

proof fn turns_cancel(a: Int, b: Int, c: Int, u: Int, v: Int, w: Int) {
  require u * a + v * b + w * c == 0
  require u + v + w == 0 or (min(u, min(v, w)) < 0 and max(u, max(v, w)) > 0)

  claim turn(a, b, w) + turn(b, c, u) + turn(c, a, v) == 0
}

proof fn panel_is_unwound(from: Spoke, to: Spoke, sample: Sample) {
  require not is_in_panel(from, to, sample)

  claim crossing(from.inner, to.inner, sample) + crossing(to.inner, to.outer, sample)
    == crossing(from.inner, from.outer, sample) + crossing(from.outer, to.outer, sample)

  if from.inner != from.outer or to.inner != to.outer {
    [a, b, c, d] = mesh.triangles(from, to)
    triangle_is_unwound(a, sample)
    triangle_is_unwound(b, sample)
    triangle_is_unwound(c, sample)
    triangle_is_unwound(d, sample)
    prove every one: Point {
      every other: Point {
        crossing(one, other, sample) == -crossing(other, one, sample)
      }
    }
  }
}

proof fn strip_is_unwound(shape: Mesh, panels: Int, sample: Sample) {
  require 1 <= panels <= shape.spokes.size, not is_in_feather(shape, sample)

  spec first = shape.spokes[0]
  spec end = spoke_after(shape.spokes, panels - 1)

  claim winding(shape, panels, sample) + crossing(end.inner, end.outer, sample)
    == crossing(first.inner, first.outer, sample) + outer_winding(shape, panels, sample)

  panel_is_unwound(shape.spokes[panels - 1], end, sample)
  if panels > 1 { strip_is_unwound(shape, panels - 1, sample) }
}
