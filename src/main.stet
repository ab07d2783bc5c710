// matte SHOT --out FOLDER
//
// Reads a shot, and writes a mask for each frame. Only this module touches files.
import cli
import cores
import io
import system
import ./exposure { Exposure, Instants, Shutter }
import ./mesh { Meshes }
import ./picture
import ./png
import ./render
import ./shapes { Frame }
import ./shots { Shot }

// Renders keyed outlines as feathered, motion-blurred masks, with a 16-bit PNG for each frame.
data Options {
  shot: cli.File,               // the JSON file with the outlines
  out: cli.File,                // the folder for the masks
  first: Frame?,                // the first frame, if it isn't the first key's
  last: Frame?,                 // the last frame, if it isn't the last key's
  max_instants: Instants = 64,  // the most instants to average in a frame
}

Options is cli.Cli { shot as "SHOT", out as "-o --out FOLDER" }

type Failure =
  | invalid_shot(shots.Invalid)
  | unreadable(io.Error)
  | no_frames(first: Frame, last: Frame)
  | unwritable(io.Error)

data Saved { frame: Frame, instants: Instants }

fn frames_to_render(shot: Shot, options: Options) -> List<Frame> {
  keyed = shot.scene.flat_map(shape => shape.keys.map(key => key.frame))
  first = options.first else keyed.min() else 1
  last = options.last else keyed.max() else first
  if first > last { fail Failure.no_frames(first, last) }
  List.filled_by(last - first + 1, i => first + i)
}

fn file_name(frame: Frame) -> Text { "matte.{frame.zero_pad(4)}.png" }

fn encode_mask(exposed: Exposure, width: u16, height: u16) -> List<u8> {
  // The encoder gets each row of the picture once, from the top.
  claim png.Encoder.add_row.calls.size == height
  claim before png.Encoder.add_row(_, levels) {
    picture.is_row_of(Meshes.of(exposed), width, png.Encoder.add_row.calls.size, levels)
  }

  var encoder = png.Encoder(width)
  render.each_row(exposed, width, height, row => encoder.add_row(row))
  encoder.finish()
}

// Each core renders and saves whole frames, and they're reported in order.
fn save_masks(shot: Shot, shutter: Shutter, frames: [Frame], folder: Path) {
  io.make_folders(folder)
  cores.fold(
    frames,
    :in_order,
    (),
    frame => {
      exposed = shutter.expose(shot.scene, frame)
      io.save("{folder}/{file_name(frame)}", encode_mask(exposed, shot.width, shot.height))
      Saved { frame, instants: exposed.instants.size }
    },
    (edit _, take saved) => {
      io.write_stdout(
        "{file_name(saved.frame)}: {saved.instants.with_noun("instant", "instants")}\n"
      )
    },
  )
}

fn run(options: Options) {
  source = io.read(options.shot.path()) catch e { fail Failure.unreadable(e) }
  shot = shots.parse(source) catch e { fail Failure.invalid_shot(e) }
  frames = frames_to_render(shot, options)
  shutter = Shutter { reach: shot.reach, max_instants: options.max_instants }
  save_masks(shot, shutter, frames, options.out.path()) catch e { fail Failure.unwritable(e) }
}

fn main() -> u8 {
  options = cli.read<Options>("matte") catch e { return cli.report(e) }
  run(options) catch failure {
    return match failure {
      :invalid_shot(e) => io.report(1, "matte: {options.shot}: {system.unquoted_line(e.message())}")
      :unreadable(e) => io.report(2, "matte: {e}")
      :no_frames(first, last) =>
        io.report(2, "matte: the first frame, {first}, is after the last, {last}")
      :unwritable(e) => io.report(3, "matte: {e}")
    }
  }

  0
}
