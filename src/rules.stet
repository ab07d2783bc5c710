// The rules that an artist relies on, stated for the finished picture. src/masks.stet claims that
// each mask is encoded from that picture's levels.
part of picture

// Leaving out the shapes at opacity 0 changes no pixel. So the rules below can be read with `plain`
// as their meshes, where each instant has every living shape in the shot's order.
pub proof fn faded_shapes_change_no_pixel(
  shutter: Shutter,
  scene: [Shape],
  frame: Frame,
  exposed: Exposure,
  listed: Exposure,
  drawn: Meshes,
  plain: Meshes,
  column: Int,
  row: Int,
) {
  require exposed == shutter.expose(scene, frame)
  require shutter.lists(scene, frame, listed), listed.instants == exposed.instants
  require drawn == meshes_of(exposed), plain == meshes_of(listed)

  claim level(drawn, column, row) == level(plain, column, row)

  prove every i in 0..exposed.instants {
    instant_total(drawn.at(i), column, row) == instant_total(plain.at(i), column, row)
  } by {
    prove every k in 0..samples_per_pixel {
      stacked(drawn.at(i), Sample { column, row, k })
        == stacked(plain.at(i), Sample { column, row, k })
    } by {
      faded_shapes_add_nothing(
        shutter,
        exposure.living(scene, frame),
        frame,
        shutter.instant(frame, i, exposed.instants),
        plain.at(i),
        drawn.at(i),
        Sample { column, row, k },
      )
    }
  }
}

// A cut only takes away, and only from the shapes that are listed before it.
pub proof fn cut_only_takes_away(earlier: [Mesh], cut: Mesh, later: [Mesh], sample: Sample) {
  require cut.mode is :cut

  spec left = stacked(earlier + [cut] + later, sample)

  claim stacked(later, sample) <= left <= stacked(earlier + later, sample)

  // Inside its core, at full opacity, nothing of them is left.
  claim if cut.opacity == full_opacity and is_in_core(cut, sample) {
    left == stacked(later, sample)
  }

  // It takes nothing where it doesn't reach, or at no opacity.
  claim if cut.opacity == 0 or not reaches(cut, sample) { left == stacked(earlier + later, sample) }
}

// Whether a sample is outside a shape's core, and no triangle of its feather is above `cap` there.
pub spec fn is_capped(shape: Mesh, sample: Sample, cap: Int) -> Bool {
  not is_in_core(shape, sample) and every at, from in shape.spokes {
    to = spoke_after(shape.spokes, at)
    not is_in_panel(from, to, sample) or every triangle in mesh.triangles(from, to) {
      triangle_opacity(triangle, shape.falloff, sample) <= cap
    }
  }
}

// Outside the adds' cores, a pixel is never more opaque than their strongest single triangle that
// lies over it, however many folds, shapes and instants there are. SPEC.md calls those layers.
pub proof fn folds_never_add_up(meshes: Meshes, column: Int, row: Int, cap: u16) {
  require every i in 0..meshes.instants {
    every shape in meshes.at(i) {
      shape.mode is :cut
        or every k in 0..samples_per_pixel { is_capped(shape, Sample { column, row, k }, cap) }
    }
  }

  claim 0 <= level(meshes, column, row) <= cap

  prove every i in 0..meshes.instants {
    0 <= instant_total(meshes.at(i), column, row) <= samples_per_pixel * cap
  } by {
    instant_is_capped(meshes.at(i), column, row, cap)
  }

  level_is_between(meshes, column, row, 0, samples_per_pixel * cap)
}

// Whether a sample is in the core of an add at full opacity, and no later cut reaches it.
pub spec fn is_solid_at(shapes: [Mesh], at: Int, sample: Sample) -> Bool {
  require 0 <= at < shapes.size

  shapes[at].mode is :add
    and shapes[at].opacity == full_opacity
    and is_in_core(shapes[at], sample)
    and every later in at + 1..shapes.size {
      shapes[later].mode is :add or not reaches(shapes[later], sample)
    }
}

pub spec fn is_in_solid_core(shapes: [Mesh], sample: Sample) -> Bool {
  any at in 0..shapes.size { is_solid_at(shapes, at, sample) }
}

// A pixel that's inside such cores at every instant is solid, even if several have to share it.
pub proof fn cores_are_solid(meshes: Meshes, column: Int, row: Int) {
  require every i in 0..meshes.instants {
    every k in 0..samples_per_pixel { is_in_solid_core(meshes.at(i), Sample { column, row, k }) }
  }

  claim level(meshes, column, row) == 65_535

  prove every i in 0..meshes.instants {
    instant_total(meshes.at(i), column, row) == samples_per_pixel * opaque
  } by {
    instant_is_solid(meshes.at(i), column, row)
  }

  level_is_between(meshes, column, row, samples_per_pixel * opaque, samples_per_pixel * opaque)
}

// Whether a sample lies under some triangle of a panel that has width.
pub spec fn is_in_panel(from: Spoke, to: Spoke, sample: Sample) -> Bool {
  (from.inner != from.outer or to.inner != to.outer)
    and any triangle in mesh.triangles(from, to) { covers(triangle, sample) }
}

pub spec fn is_in_feather(shape: Mesh, sample: Sample) -> Bool {
  any at, from in shape.spokes { is_in_panel(from, spoke_after(shape.spokes, at), sample) }
}

pub spec fn reaches(shape: Mesh, sample: Sample) -> Bool {
  is_in_core(shape, sample) or is_in_feather(shape, sample)
}

// A pixel that no add ever reaches is clear.
pub proof fn outside_is_clear(meshes: Meshes, column: Int, row: Int) {
  require every i in 0..meshes.instants {
    every shape in meshes.at(i) {
      shape.mode is :cut
        or every k in 0..samples_per_pixel { not reaches(shape, Sample { column, row, k }) }
    }
  }

  claim level(meshes, column, row) == 0

  folds_never_add_up(meshes, column, row, 0)
}

// This is `winding`, for the outer curve.
pub spec fn outer_winding(shape: Mesh, edges: Int, sample: Sample) -> Int {
  require 0 <= edges <= shape.spokes.size

  if edges == 0 { return 0 }
  (from, to) = (shape.spokes[edges - 1], spoke_after(shape.spokes, edges - 1))
  outer_winding(shape, edges - 1, sample) + crossing(from.outer, to.outer, sample)
}

// Every sample inside the outer curve is in the core or the feather, however the two curves tangle.
pub proof fn feather_has_no_cracks(shape: Mesh, sample: Sample) {
  require outer_winding(shape, shape.spokes.size, sample) != 0

  claim is_in_core(shape, sample) or is_in_feather(shape, sample)

  if not is_in_feather(shape, sample) { strip_is_unwound(shape, shape.spokes.size, sample) }
}

pub spec fn is_alone_at(meshes: Meshes, shape: Mesh, column: Int, row: Int) -> Bool {
  every i in 0..meshes.instants {
    every other in meshes.at(i) {
      other == shape
        or every k in 0..samples_per_pixel { shape_opacity(other, Sample { column, row, k }) == 0 }
    }
  }
}

// Wherever no other shape reaches, one that's at rest gives each pixel a level that depends on its
// keyed outline and its opacity alone. So that's the same in every frame of its rest, however the
// others move.
pub proof fn resting_shape_never_flickers(
  shutter: Shutter,
  scene: [Shape],
  frame: Frame,
  exposed: Exposure,
  listed: Exposure,
  drawn: Meshes,
  plain: Meshes,
  shape: Shape,
  place: Outline,
  still: Mesh,
  column: Int,
  row: Int,
) {
  require exposed == shutter.expose(scene, frame)
  require shutter.lists(scene, frame, listed), listed.instants == exposed.instants
  require drawn == meshes_of(exposed), plain == meshes_of(listed)
  require scene.has(shape), shape.is_alive(frame), shutter.sees_at_rest(shape, frame, place)
  require still == Mesh.of(exposure.posed(shape, place, frame))
  require is_alone_at(plain, still, column, row)

  claim level(drawn, column, row) == mean(own_total(still, column, row), 1)

  faded_shapes_change_no_pixel(shutter, scene, frame, exposed, listed, drawn, plain, column, row)
  exposure.resting_shape_is_exact(shutter, scene, frame, shape, place, listed)
  lone_shape_sets_level(plain, still, column, row)
}

pub spec fn own_total(shape: Mesh, column: Int, row: Int) -> Int {
  range_list(0, samples_per_pixel).sum(k => stacked([shape], Sample { column, row, k }))
}
