# matte

`matte` is a command for effects artists who cut actors out of footage. You trace a shape at a few key frames, as an inner and an outer curve, and it renders a soft mask for every frame. The mask is solid in the *core*, which is inside the inner curve, and fades to clear across the *feather*, which lies between the two. Where a shape moves, the frame is blurred by averaging several *instants* of its exposure.

Each mask is a 16-bit grayscale PNG, in which 0 is clear and 65,535 is solid.

## Rendering a shot

A shot is a JSON file. This one is examples/sail.json, where a triangle with a soft top and a hard base slides to the right.

```json
{
  "width": 640, "height": 360, "shutter_angle": 180,
  "shapes": [{
    "name": "sail", "falloff": "smooth",
    "keys": [
      {"frame": 1, "motion": "ease",
       "inner": [[120, 100], [200, 300], [40, 300]], "outer": [[120, 20], [200, 300], [40, 300]]},
      {"frame": 12,
       "inner": [[520, 100], [600, 300], [440, 300]], "outer": [[520, 20], [600, 300], [440, 300]]}
    ]
  }]
}
```

From the project's folder, build the program and render the shot:

```sh
stet build -o tmp/matte
tmp/matte examples/sail.json -o tmp/masks
```

The second command writes twelve masks in tmp/masks, and prints a line as it saves each:

```text
matte.0001.png: 1 instant
matte.0002.png: 9 instants
matte.0003.png: 17 instants
matte.0004.png: 22 instants
matte.0005.png: 26 instants
matte.0006.png: 28 instants
matte.0007.png: 28 instants
matte.0008.png: 26 instants
matte.0009.png: 22 instants
matte.0010.png: 17 instants
matte.0011.png: 9 instants
matte.0012.png: 1 instant
```

It renders from the earliest frame that the shot names anywhere to the latest, unless you give `--first` or `--last`. A frame has at most 64 instants, unless you give `--max-instants`, which can be as high as 4,096. So adding `--first 3 --last 5 --max-instants 8` makes a quick preview. For a larger shot with curves, try examples/wave.json.

Masks are saved in order. So you can resume a stopped run with `--first`, from the frame after the last one that it printed.

The command exits with 1 for a mistake in the shot, 2 for a wrong option or a shot that can't be read, and 3 if its output can't be written.

## Writing a shot

| Field | Meaning |
|-|-|
| `width`, `height` | The mask's size in pixels, up to 65,535. |
| `shutter_angle` | From 0, for no blur, to 360, for a whole frame's. The default is 180. The shutter is centered on the frame. |
| `name` | An optional label, for your own use. |
| `falloff` | `linear`, the default, or `smooth`, which is an S-curve. |
| `mode` | `add`, the default, or `cut`, which makes a hole in the shapes listed before it. |
| `opacity` | From 0 to 1, which is the default, or keys such as `[{"frame": 1, "value": 0}, {"frame": 5, "value": 1}]`. It changes steadily between them, and holds before the first and after the last. A frame uses its own opacity for the whole exposure. |
| `first`, `last` | The ends of a shape's life, both included. Leave one out to leave that end open. In a frame of its life the shape is blurred as usual, even by keys outside it. |
| `frame` | A whole number from 0 to 9,999,999. A shape holds still before its first key and after its last. |
| `motion` | How to get to the next key: `linear`, the default, `ease`, which starts and stops gently, or `hold`, which stays put until that key's frame. One shape may mix them. |
| `inner`, `outer` | Closed Bézier curves, whose points pair up in order, so start both at the same place and run them the same way. The mask is solid inside the inner one, and fades to clear at the outer one. All of a shape's curves need the same number of points, and at least two. |

A point is `[x, y]` for a corner, or `[x, y, in_x, in_y, out_x, out_y]` with the offsets to its two handles. They're in pixels from the top left corner, with y running down, and may be as far as ±100,000.

NOTES.md has the finer rules.

### Overlaps

Where a feather folds over itself, its strongest layer wins.

A shape's strength at a spot is what it gives alone, times its opacity. At each instant a spot starts clear, and takes the shapes in the order listed. An add raises it to the shape's strength, if it's lower. A cut lowers it to 1 minus the strength, if it's higher. So a later add can fill a hole, and neither adds nor cuts double up where they overlap.

Where two shapes meet, overlap them a little. A hard seam isn't always watertight: if one side has an extra point, rounding can leave a few pixels on it at 94%.

An inner curve may cross itself. Count the turns that it makes around a spot, one way as plus and the other as minus. The spot is in the core unless they come to zero. So a limb that bends back over the body stays solid, and the gap that it encloses stays clear. But if the limb is twisted, so that its two sides cross, it leaves a hole where it lies over the shape's own core, with no warning. Draw such a limb as its own shape.

### Blur

A frame averages one instant for each pixel that its fastest point or handle travels while the shutter is open, up to the limit. Every living shape counts, even a cut or one at opacity 0. The frame at either end of a pause is blurred too, if its shutter sees part of the move beside it.

Each instant takes 16 samples in a pixel. The instants are evenly spaced in time, so where a shape starts or stops they can be 2 to 4 pixels apart, which stripes the blur of a very thin one.

### Holds

Use `hold` for stop-motion, cartoons and freeze frames. With a hold key at frame 1 and the next key at frame 4, frames 1 to 3 have the first outline and frame 4 has the second. The jump falls between frames 3 and 4, so at any shutter angle it leaves no blur or double image, and adds no instants. A move that leads up to the hold key, or leaves the next one, is blurred as usual. Only the outline is held, and not the opacity. On a shape's last key, `hold` changes nothing.

## Time and memory

Frames are rendered side by side, one on each core. On four cores, 24 frames of 20 moving shapes at 3840 × 2160, with about 30 instants in each, take some 5 seconds. Making half of them cuts takes up to about 1.5 times as long, and making all of them see-through about 3 times.

- **One small, fast shape slows down every moving one,** since they all share its instants. A 20-pixel dot that crosses the picture can make a slow, widely feathered shape take 40 times as long.
- **A still shape is drawn once a frame,** wherever it's listed. The exception is a still cut, which is drawn at each instant in the rows that it shares with a moving shape listed before it.
- **A moving cut costs about what it would as an add, unless it sweeps a long way** over still shapes. A 20-pixel post that crosses twenty see-through squares costs little extra at 130 pixels a frame. At 2,000 it takes twice as long as the add, and 4.5 times as long if it's also allowed 1,000 instants.
- **A shape at opacity 0 costs next to nothing,** though its travel still counts toward the instants.
- **Memory isn't bounded.** It grows with the moving shapes, the instants and the cores. On four cores, 200 moving shapes of 30 points take 0.5 to 1 GB with 64 instants, and 2 to 5 GB with 300, depending on the shapes.

## What's proved

`stet prove` checks the proofs, which hold for every shot. They run from a shot's keys, once they've been read, to the rows that the PNG encoder is given. They cover every frame that finishes rendering. Reading the keys and encoding the rows are only tested. src/picture.stet defines what a mask has to show, and src/rules.stet states the rules that follow from that.

**The picture.** Here the core and the outer curve are the polygons that the curves are cut into, and a feather's layers are the triangles between them. The polygons' corners are proved to lie on the curves, in pairs and in order, apart from rounding. That there are enough of them is only tested, and so is how the samples are spread over a pixel.

- Each pixel is the rounded mean, over its 16 samples and the frame's instants, of what the living shapes give when they're added and cut in the order listed. Opacity rounds a sample to the nearest level. The encoder gets every row once, from the top.
- At each instant a cut only takes away, and only from shapes listed before it. Inside its core, at opacity 1, nothing of them is left. It takes nothing at opacity 0, or where it doesn't reach.
- Outside the adds' cores, a pixel is never more opaque than their strongest single layer over it, however the feathers fold.
- A pixel is solid if, at every instant, it's inside cores of adds at opacity 1 that no later cut reaches there. One that no add's core or feather reaches is clear.
- There are no cracks: every sample inside the outer curve is in the core or under a layer of the feather.
- A layer is solid on the inner curve and clear on the outer one. Across its own triangle, it follows the straight ramp or the S-curve to within 0.7 of a level.

**Motion.**

- At a key's own time, a shape's points and handles are exactly the key's, though that frame's mask is still blurred by any move beside it. Between two keys, none of them overshoots. In a move, each is within 1/256 of a pixel, on each axis, of where the exact `linear` or `ease` motion puts it.
- A hold never shows an outline partway between its keys. The shape has exactly the held outline from the hold key's time through the last frame before the next key. In the next key's frame, it has that key's outline as soon as the shutter opens.
- The jump that ends a hold adds no blur and no instants. Before it, the shape moves as if the hold key were its last, and after it, as if the next key were its first.
- A frame never has more instants than the limit. Below it, there's one for each pixel of travel, rounded up, or just one if there's no travel. Travel is the longest path that a living shape's point or handle takes from the shutter's opening, through the frame's time, to its closing.
- No move goes uncounted. Below the limit, there's an instant for each pixel that such a point or handle shifts along an axis while the shutter is open, give or take 2/256 of a pixel. That doesn't bound the gap between two neighboring instants.
- The instants are the middles of equal parts of the exposure, to a millionth of a frame. Every living shape is in each of them, with its own falloff and mode and the frame's opacity, where it is at that time. One with no travel is taken at the frame's time. One at opacity 0 is left out, which changes no pixel.

**Coming and going.**

- An opacity is exactly its key's at a key, and holds before the first and after the last. Between two keys it never overshoots, and is within a billionth of a steady change.
- A shape is alive from its `first` to its `last`. In any other frame, the file and the count of instants are those of the shot without it.

**Holding still.** A shape is at rest in a frame if the whole exposure falls before its first key, after its last, or within a hold or a run of equal keys. A hold lasts until its jump, and the next key counts from there.

- Two frames get identical files if each shape is alive in neither, or is alive in both and rests at the same place and opacity, whatever happens between them.
- A shape that's alive and at rest doesn't flicker while others move. At the same place and opacity, it gives the same level to each pixel that no other shape reaches, whether moving or still.

**Files.**

- Each mask that's saved is its own frame's picture, even in a run that then fails. It's made from the shot that was read, with that shot's shutter and your limit. That it goes in your folder, under that frame's number, is only tested.
- A mask is only written by the standard library's all-or-nothing save. A run only succeeds if each frame from the first to the last was saved once, with its own picture.
- No shot file can crash the code that reads it, short of running out of memory.

## What's only tested

`stet test --thorough --scripts` runs the tests, which try these things on some inputs.

- Reading a shot gives the keys, motions, modes, opacities, lives and shutter angle that were written, and refuses mistakes in them. The default frames, the files' names, the printed counts of instants and the exit codes are only tested too.
- Curves are cut finely enough. Random moving scenes of 70 × 40 pixels, with up to 24 instants and with or without holds, cuts, fades and lives, are compared with src/ideal.tests, allowing each sample to be 0.11 of a pixel out of place on each axis. That model starts from the keys, and has its own motion, fades, travel, times and curves, and no triangles. Circles and squares are also compared with exact geometry, up to 4K.
- The picture's definition agrees with a second one, src/model.tests, on random tangled outlines. That one is handed the program's own polygons, and so can allow for rounding alone.
- The PNG and zlib encoders write files that other programs can read. Python's zlib reads the masks, up to the largest size, and a stricter decoder in the tests reads the compressor's output.
- A simulated kill, power cut or failing disk leaves a mask whole, either old or new.
- A run that's stopped has saved every mask up to some frame, and no later ones.
- A symbolic link in a mask's place stops the run, and both it and its target are left alone.
- Some fixed shots, with adds, cuts, fades, lives and holds, give exactly the files that are on record for them. The example above prints what's shown.
- Small cuts that pass through still shapes, from anywhere in the list, take at most three times as long as adds would. Twenty shapes at opacity 0 take at most three times as long as none.

## What's checked as it runs

Rendering and encoding aren't proved to finish without a crash. Their indexes and sums are checked wherever the compiler can't show that they're safe, and a failed check ends the run before that mask is saved. The renderer's few wrapping sums have no check, and the proofs above cover them. The checksum's are only tested.

## The code

A frame passes through these modules of src/ in order. src/masks.stet takes it from one to the next, and src/main.stet is the only one that touches files.

| Module | Job |
|-|-|
| shots | Reads and checks the file |
| shapes, outline, fade | Interpolate between keys |
| exposure, tracks | Choose the instants, and keep each shape as still or moving over them |
| mesh | Cuts curves into a polygon and triangles |
| groups | Gathers neighbors that all add or all cut, and sets the still ones apart |
| render | Draws 16 rows at a time, and has film average their instants |
| steps, patch | Draw the still shapes once, on a backdrop, and keep the rest as steps to take at each instant |
| brush, fill, feather | Add shapes to a layer of samples, or cut them from it |
| png, zlib, huffman | Encode the mask |

The top of src/steps.stet says how groups, the backdrop, patches and steps fit together. src/picture.stet and src/rules.stet are only for proofs, and src/lemmas/ has the lemmas that each module's proofs use. `stet doc src/film.stet --code` prints a module without its proofs.
