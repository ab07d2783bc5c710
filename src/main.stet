// matte SHOT --out FOLDER
//
// Reads a shot, and writes a mask for each frame. Only this module touches files.
import cli
import cores
import io
import system
import ./exposure { Instants, Shutter }
import ./masks { Mask, encode_mask, render_mask }
import ./shapes { Frame }
import ./shots { Shot }

// Renders keyed outlines as feathered, motion-blurred masks, with a 16-bit PNG for each frame.
data Options {
  shot: cli.File,               // the JSON file with the outlines
  out: cli.File,                // the folder for the masks
  first: Frame?,                // the first frame, if it isn't the shot's earliest
  last: Frame?,                 // the last frame, if it isn't the shot's latest
  max_instants: Instants = 64,  // the most instants to average in a frame
}

Options is cli.Cli { shot as "SHOT", out as "-o --out FOLDER" }

type Failure =
  | invalid_shot(shots.Invalid)
  | unreadable(io.Error)
  | no_frames(first: Frame, last: Frame)
  | unwritable(io.Error)

// Nothing but `save_mask` writes a file, and it only does so all at once.
claim never uses files except [files.read, io.make_folders, io.save]
claim never uses io.save except [save_mask]

fn frames_to_render(shot: Shot, options: Options) -> List<Frame> {
  claim if succeeds {
    result.size > 0 and every i, frame in result { frame == result[0] + i }
  }

  claim if succeeds and options.first is not none { result.first() == options.first }
  claim if succeeds and options.last is not none { result.last() == options.last }

  named = shot.scene.flat_map(shape => shape.named_frames())
  first = options.first else named.min() else 1
  last = options.last else named.max() else first
  if first > last { fail Failure.no_frames(first, last) }
  List.filled_by(last - first + 1, i => first + i)
}

fn file_name(frame: Frame) -> Text { "matte.{frame.zero_pad(4)}.png" }

fn save_mask(mask: Mask, folder: Path) {
  claim if succeeds { io.save returned _ }

  // The file is the picture of the frame that it's named for, however the run goes on.
  claim before io.save(_, file, durable) {
    shot = mask.shot
    durable
      and file == encode_mask(mask.shutter.expose(shot.scene, mask.frame), shot.width, shot.height)
  }

  io.save("{folder}/{file_name(mask.frame)}", mask.file)
}

// Each core renders whole frames. They're saved in order, so a run that stops leaves no hole.
fn save_masks(shot: Shot, shutter: Shutter, frames: [Frame], folder: Path) {
  claim if succeeds {
    every frame in frames {
      save_mask(mask: render_mask(shot, shutter, frame)) returned _
    }
  }

  claim if succeeds { save_mask.calls.size == frames.size }

  io.make_folders(folder)
  cores.fold(
    frames,
    :in_order,
    (),
    frame => render_mask(shot, shutter, frame),
    (edit _, take mask) => {
      save_mask(mask, folder)
      io.write_stdout("{file_name(mask.frame)}: {mask.instants.with_noun("instant", "instants")}\n")
    },
  )
}

fn run(options: Options) {
  // Every mask is made from the shot that was read, with its shutter and the user's limit.
  claim shots.parse.calls.size <= 1
  claim before render_mask(shot, shutter, _) {
    (any shots.parse(_) returned parsed { parsed == shot })
      and shutter.reach == shot.reach
      and shutter.max_instants == options.max_instants
  }

  // It only succeeds once the frames that were chosen have all been saved.
  claim if succeeds {
    any frames_to_render(_, asked) returned chosen {
      asked.first == options.first
        and asked.last == options.last
        and save_masks(frames: chosen) returned _
    }
  }

  source = io.read(options.shot.path()) catch e { fail Failure.unreadable(e) }
  shot = shots.parse(source) catch e { fail Failure.invalid_shot(e) }
  frames = frames_to_render(shot, options)
  shutter = Shutter { reach: shot.reach, max_instants: options.max_instants }
  save_masks(shot, shutter, frames, options.out.path()) catch e { fail Failure.unwritable(e) }
}

fn main() -> u8 {
  options = cli.read<Options>("matte") catch e { return cli.report(e) }
  run(options) catch failure {
    return match failure {
      :invalid_shot(e) => io.report(1, "matte: {options.shot}: {system.unquoted_line(e.message())}")
      :unreadable(e) => io.report(2, "matte: {e}")
      :no_frames(first, last) =>
        io.report(2, "matte: the first frame, {first}, is after the last, {last}")
      :unwritable(e) => io.report(3, "matte: {e}")
    }
  }

  0
}
