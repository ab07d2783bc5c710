// Sorts a frame's shapes into groups, so that the still ones can be drawn once for all its
// instants.
import ./exposure { Instants }
import ./mesh { Mesh, Meshes }
import ./shapes { Mode }

// Neighbors in the shot's list that all add, or all cut, and so can be drawn in any order.
pub data Group {
  mode: Mode,
  still: List<Mesh>,
  moving: List<List<Mesh>>,  // The other shapes, at each instant.
}

pub fn Group.has_moving_cuts(self) -> Bool { @mode is :cut and not @moving[0].is_empty() }

pub fn groups_of(take meshes: Meshes) -> List<Group> {
  instants = meshes.instants
  var groups = List<Group>()
  for track in take meshes.shapes {
    mode = track[0].mode
    if groups.last()?.mode != mode {
      groups.push(Group { mode, still: [], moving: List.filled(instants, List<Mesh>()) })
    }

    edit group = groups[groups.size - 1]
    if track.size == 1 {
      group.still.append(track)
    } else {
      for i, shape in take track { group.moving[i].push(shape) }
    }
  }

  groups
}
