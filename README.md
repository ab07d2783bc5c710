# matte

Renders hand-keyed outlines as soft masks, with a feather that varies around each shape and blur that follows its motion. It writes a 16-bit grayscale PNG for each frame, where 0 is clear and 65,535 is solid.

    stet build -o tmp/matte
    tmp/matte examples/wave.json -o tmp/masks
    tmp/matte examples/wave.json -o tmp/preview --first 3 --last 5 --max-instants 8

It renders the frames from the first key to the last, unless you give `--first` or `--last`. As each is saved, it prints a line such as `matte.0003.png: 47 instants`. It exits with 1 for a mistake in the shot, 2 for a wrong option or a shot that can't be read, and 3 if its output can't be written.

## A shot

This triangle has a soft top and a hard base, and slides to the right.

```json
{
  "width": 640, "height": 360, "shutter_angle": 180,
  "shapes": [{
    "name": "sail", "falloff": "smooth",
    "keys": [
      {"frame": 1, "motion": "ease",
       "inner": [[120, 100], [200, 300], [40, 300]], "outer": [[120, 20], [200, 300], [40, 300]]},
      {"frame": 12,
       "inner": [[520, 100], [600, 300], [440, 300]], "outer": [[520, 20], [600, 300], [440, 300]]}
    ]
  }]
}
```

| Field | Meaning |
|-|-|
| `width`, `height` | The mask's size in pixels, up to 65,535. |
| `shutter_angle` | From 0, for no blur, to 360, for a whole frame's. The default is 180. The shutter is centered on the frame. |
| `name` | An optional label, for your own use. |
| `falloff` | `linear`, the default, or `smooth`, which is an S-curve. |
| `frame` | A whole number from 0 to 9,999,999. A shape holds still before its first key and after its last. |
| `motion` | How to get to the next key: `linear`, the default, or `ease`, which starts and stops gently. |
| `inner`, `outer` | Closed Bézier curves, whose points pair up in order. The mask is solid inside the inner one, and fades to clear at the outer one. All of a shape's curves need the same number of points, and at least two. |

A point is `[x, y]` for a corner, or `[x, y, in_x, in_y, out_x, out_y]` with the offsets to its two handles. They're in pixels from the top left corner, with y running down, and may be as far as ±100,000.

Where feathers fold or shapes overlap, the strongest layer wins. A frame averages one instant for each pixel that its fastest point or handle travels while the shutter is open, up to `--max-instants`. That's 64 by default, and can be as high as 4,096. Each instant takes 16 samples in a pixel.

Frames are rendered side by side, one on each core. On four cores, 24 frames of 20 moving shapes at 3840 × 2160, with about 30 instants in each, take some 5 seconds.

## What's proved

- At a key frame, a shape's points and handles are exactly the key's. Between two keys, none of them overshoots.
- A frame never has more instants than the limit. Below it, there's one for each pixel of measured travel, rounded up, or just one if there's no travel. Measuring the travel is only tested.
- If every shape holds still, every frame is drawn from the same outlines, at one instant. That the files are then identical is only tested.
- Combining two layers gives the stronger one's opacity at each sample. That the renderer combines a whole folded feather this way is only tested.
- A pixel's total is averaged to the nearest of the 65,536 levels, and equal instants average to what one gives. Adding up the total is only tested.
- No shot file can crash the code that reads it, short of running out of memory.

## What's only tested

- Cores, feathers and blur are compared with a slow model on random tangled outlines. The model takes curves that are already cut into straight pieces, so circles and squares are also compared with exact geometry.
- A still shape doesn't flicker while another one moves.
- Python's zlib reads the masks, up to the largest size.
- A simulated kill, power cut or failing disk leaves a mask whole, either old or new.

The renderer's indexes and sums are checked as it runs wherever the compiler can't show that they're safe, apart from a few wrapping sums whose comments say why they fit.

## The code

A frame passes through these modules of src/ in order. src/main.stet is the only one that touches files.

| Module | Job |
|-|-|
| shots | Reads and checks the file |
| shapes, outline | Interpolate between keys |
| exposure | Chooses the instants |
| mesh | Cuts curves into a polygon and triangles |
| render | Draws 16 rows at a time: fill and feather paint each instant on a layer, and film averages them |
| png, zlib, huffman | Encode the mask |
