// Sorts a frame's shapes into groups, so that the still ones can be drawn once for all its
// instants.
part lemmas/groups

import ./layer { Sample, opaque }
import ./mesh { Mesh, Meshes }
import ./picture { added, left_by_all, stacked }
import ./shapes { Mode }
import ./tracks { Track }

// Neighbors in the shot's list that all add, or all cut, and so can be drawn in any order.
pub data Group {
  mode: Mode,
  still: List<Mesh>,
  moving: List<List<Mesh>>,  // The other shapes, at each instant.
  is_cut_later: Bool,        // Whether a moving cut is listed after its first shape.
}

fn Group.join(edit self, take track: Track<Mesh>) {
  claim @is_joined(old self, old track)

  match take track {
    :still(shape) => @still.push(shape)
    :moving(course) => for i, shape in take course { @moving[i].push(shape) }
  }
}

pub fn groups_of(take meshes: Meshes) -> List<Group> {
  claim stand_for(result, old meshes, old meshes.tracks.size)

  instants = meshes.instants
  last_moving_cut =
    meshes.tracks.find_last_where(track => track is :moving(_) and track.mode() is :cut)
  var groups = List<Group>()
  for at, track in take meshes.tracks {
    invariant stand_for(groups, old meshes, at)

    mode = track.mode()
    if groups.last()?.mode != mode {
      groups.push(Group {
        mode,
        still: [],
        moving: List.filled(instants, List<Mesh>()),
        is_cut_later: last_moving_cut is some(last) and at < last,
      })
    }

    spec earlier = groups
    groups[groups.size - 1].join(track)
    proof joining_stacks_a_track(earlier, groups, old meshes, at)
  }

  groups
}
