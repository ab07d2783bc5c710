// The rules that an artist relies on, stated for the finished picture. src/main.stet claims that
// each mask is encoded from that picture's levels.
part of picture

// Whether a sample is outside a shape's core, and no layer of its feather is above `cap` there.
pub spec fn is_capped(shape: Mesh, sample: Sample, cap: Int) -> Bool {
  not is_in_core(shape, sample) and every at, from in shape.spokes {
    every triangle in mesh.triangles(from, spoke_after(shape.spokes, at)) {
      layer_opacity(triangle, shape.falloff, sample) <= cap
    }
  }
}

// Outside the cores, a pixel is never more opaque than the strongest single layer that lies over
// it, however many folds, shapes and instants there are. With a cap of 0, the outside is clear.
pub proof fn folds_never_add_up(meshes: Meshes, column: Int, row: Int, cap: u16) {
  require every moving in meshes.instants {
    every shape in meshes.backdrop + moving {
      every k in 0..samples_per_pixel { is_capped(shape, Sample { column, row, k }, cap) }
    }
  }

  claim 0 <= level(meshes, column, row) <= cap

  prove every moving in meshes.instants {
    0 <= instant_total(moving, meshes.backdrop, column, row) <= samples_per_pixel * cap
  } by {
    instant_is_capped(moving, meshes.backdrop, column, row, cap)
  }

  level_is_between(meshes, column, row, 0, samples_per_pixel * cap)
}

// A pixel that's inside the cores at every instant is solid, even if several have to share it.
pub proof fn cores_are_solid(meshes: Meshes, column: Int, row: Int) {
  require every moving in meshes.instants {
    every k in 0..samples_per_pixel {
      any shape in meshes.backdrop + moving { is_in_core(shape, Sample { column, row, k }) }
    }
  }

  claim level(meshes, column, row) == 65_535

  prove every moving in meshes.instants {
    instant_total(moving, meshes.backdrop, column, row) == samples_per_pixel * opaque
  } by {
    instant_is_solid(moving, meshes.backdrop, column, row)
  }

  level_is_between(meshes, column, row, samples_per_pixel * opaque, samples_per_pixel * opaque)
}

pub spec fn is_alone_at(meshes: Meshes, shape: Mesh, column: Int, row: Int) -> Bool {
  every moving in meshes.instants {
    every other in meshes.backdrop + moving {
      other == shape
        or every k in 0..samples_per_pixel { shape_opacity(other, Sample { column, row, k }) == 0 }
    }
  }
}

// Wherever no other shape reaches, one that's at rest gives each pixel a level that depends on its
// keyed outline alone. So that's the same in every frame of its rest, however the others move.
pub proof fn resting_shape_never_flickers(
  shutter: Shutter,
  scene: [Shape],
  frame: Frame,
  exposed: Exposure,
  meshes: Meshes,
  shape: Shape,
  place: Outline,
  still: Mesh,
  column: Int,
  row: Int,
) {
  require exposed == shutter.expose(scene, frame), meshes == Meshes.of(exposed)
  require scene.has(shape), shutter.sees_at_rest(shape, frame, place)
  require still == Mesh.of(Pose { outline: place, falloff: shape.falloff })
  require is_alone_at(meshes, still, column, row)

  claim level(meshes, column, row) == mean(own_total(still, column, row), 1)

  exposure.resting_shape_is_exact(shutter, scene, frame, shape, place)
  lone_shape_sets_level(meshes, still, column, row)
}

pub spec fn own_total(shape: Mesh, column: Int, row: Int) -> Int {
  range_list(0, samples_per_pixel).sum(k => shape_opacity(shape, Sample { column, row, k }))
}
