// What groups give at a sample, and why that's what their shapes give in the shot's order.
part of groups

pub spec fn at_instant(moving: [List<Mesh>], instant: Int) -> [Mesh] {
  if 0 <= instant < moving.size { moving[instant] } else { [] }
}

// What becomes of a level when some shapes are all added to it, or all cut from it.
spec fn applied(mode: Mode, shapes: [Mesh], below: Int, sample: Sample) -> Int {
  match mode {
    :add => max(below, added(shapes, sample))
    :cut => min(below, left_by_all(shapes, sample))
  }
}

pub spec fn Group.over(self, below: Int, instant: Int, sample: Sample) -> Int {
  applied(@mode, at_instant(@moving, instant), applied(@mode, @still, below, sample), sample)
}

pub spec fn piled(groups: [Group], instant: Int, sample: Sample) -> Int {
  claim 0 <= result <= opaque

  last = groups.last() else return 0
  last.over(piled(groups[..groups.size - 1], instant, sample), instant, sample)
}

// Whether some groups give what the first few shapes do.
pub spec fn stand_for(groups: [Group], meshes: Meshes, shapes: Int) -> Bool {
  opaque
  0 <= shapes <= meshes.tracks.size and every i in 0..meshes.instants {
    every sample: Sample {
      piled(groups, i, sample) == stacked(meshes.at(i)[..shapes], sample)
    }
  }
}

spec fn Group.is_joined(self, earlier: Group, track: Track<Mesh>) -> Bool {
  @mode == earlier.mode and @moving.size == earlier.moving.size and match track {
    :still(shape) => @still == earlier.still + [shape] and @moving == earlier.moving
    :moving(course) => @still == earlier.still and every i, shape in course {
      at_instant(@moving, i) == at_instant(earlier.moving, i) + [shape]
    }
  }
}

proof fn joining_stacks_a_track(earlier: [Group], groups: [Group], meshes: Meshes, at: Int) {
  spec end = groups.size - 1

  require 0 <= at < meshes.tracks.size, stand_for(earlier, meshes, at)
  require end >= 0, earlier.size == groups.size, earlier[..end] == groups[..end]
  require groups[end].is_joined(earlier[end], meshes.tracks[at])
  require groups[end].mode == meshes.tracks[at].mode()

  claim stand_for(groups, meshes, at + 1)
}
