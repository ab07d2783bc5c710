// A frame's shapes over its instants. They're poses in an Exposure, and meshes in Meshes.
import ./exposure { Instants }
import ./shapes { Mode }

pub trait HasMode { mode(self) -> Mode uses nothing }

// One shape in one frame. A still one is kept once, and a moving one as it is at each instant.
pub type Track<T: HasMode> = still(T) | moving(Course<T>)

// A shape can't change its mode as it moves.
pub type Course<T: HasMode> = List<T>
  where it.size > 0, every shape in it { shape.mode() == it[0].mode() }

pub fn Track.mode(self) -> Mode {
  match self {
    :still(shape) => shape.mode()
    :moving(course) => course[0].mode()
  }
}

fn Track.spans(self, instants: Instants) -> Bool {
  match self {
    :still(_) => true
    :moving(course) => course.size == instants
  }
}

// The tracks are in the shot's order.
pub data Timeline<T: HasMode> { instants: Instants, tracks: List<Track<T>> }
  where every track in tracks { track.spans(instants) }

// The shapes at one instant.
pub spec fn Timeline.at(self, instant: Int) -> [T] {
  require 0 <= instant < @instants

  @tracks.map(track => match track {
    :still(shape) => shape
    :moving(course) => course[instant]
  })
}
