// Turns one frame of a shot into the contents of its file.
import ./exposure { Exposure, Instants, Shutter }
import ./mesh { meshes_of }
import ./picture
import ./png
import ./render
import ./shapes { Frame, Shape }
import ./shots { Shot }

// A proof can't follow a value from one core to another in a run that may fail. So a mask carries
// what it was rendered from, and its type says what's in its file. Only `render_mask` makes one.
pub type Mask {
  pub readonly frame: Frame,
  pub readonly instants: Instants,
  pub readonly file: List<u8>,
  pub readonly shot: ProofOnly<Shot>,
  pub readonly shutter: ProofOnly<Shutter>,
}
  claim @file == encode_mask(@shutter.expose(@shot.scene, @frame), @shot.width, @shot.height)

pub fn encode_mask(exposed: Exposure, width: u16, height: u16) -> List<u8> {
  // The encoder gets each row of the picture once, from the top.
  claim png.Encoder.add_row.calls.size == height
  claim before png.Encoder.add_row(_, levels) {
    picture.is_row_of(meshes_of(exposed), width, png.Encoder.add_row.calls.size, levels)
  }

  var encoder = png.Encoder(width)
  render.each_row(exposed, width, height, row => encoder.add_row(row))
  encoder.finish()
}

// Two frames get identical files if each shape is in neither, or rests at the same place and
// opacity in both.
pub proof fn still_frames_are_identical(
  shot: Shot,
  shutter: Shutter,
  one: Frame,
  other: Frame,
  first: Exposure,
  second: Exposure,
) {
  require shutter.sees_same_rest(shot.scene, one, other)
  require first == shutter.expose(shot.scene, one), second == shutter.expose(shot.scene, other)

  claim encode_mask(first, shot.width, shot.height) == encode_mask(second, shot.width, shot.height)

  exposure.same_rest_gives_same_exposure(shutter, shot.scene, one, other)
}

// Outside its life, a shape changes neither a frame's file nor its count of instants.
pub proof fn absent_shape_leaves_no_trace(
  shot: Shot,
  shutter: Shutter,
  frame: Frame,
  at: Size,
  others: List<Shape>,
  whole: Exposure,
  without: Exposure,
) {
  require at < shot.scene.size, not shot.scene[at].is_alive(frame), others == shot.scene.without(at)
  require whole == shutter.expose(shot.scene, frame), without == shutter.expose(others, frame)

  claim encode_mask(whole, shot.width, shot.height) == encode_mask(without, shot.width, shot.height)
  claim whole.instants == without.instants

  exposure.only_the_living_count(shutter, shot.scene, others, frame)
}

pub fn render_mask(shot: Shot, shutter: Shutter, frame: Frame) -> Mask {
  claim result.frame == frame, result.shot == shot, result.shutter == shutter
  claim result.file == encode_mask(shutter.expose(shot.scene, frame), shot.width, shot.height)

  exposed = shutter.expose(shot.scene, frame)
  Mask {
    frame,
    instants: exposed.instants,
    file: encode_mask(exposed, shot.width, shot.height),
    shot: proof_only(shot),
    shutter: proof_only(shutter),
  }
}
