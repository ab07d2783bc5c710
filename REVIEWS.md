# Reviews

## 2027-01-08, at 8d33808
I found no wrong pixel, crash or lost file, and one bug of speed. Times are on four cores.

### Tried
- 400 random shots (2,865 frames) against a model written for this review. They mixed holds, eases, cuts, fades and lives, with unsorted keys, shutters from 0 to 360 and frames up to 9,999,999. The frames and counts of instants agreed, and every level was within 0.1% of solid.
- 1,200 shots of tangled curves out to ±100,000, at awkward sizes. None crashed, and Python's zlib read every mask.
- Some 70 odd or broken shot files, such as repeated names, nulls, a byte-order mark, deep nesting and a file cut short.
- A shot from a pipe or a link, a linked folder, a hard link or a pipe in a mask's place, three runs in one folder, a kill, and a closed or full output.
- A feathered mask 65,535 pixels square, 4,096 instants, 100,000 hold keys, 20,000 shapes and 20,000 points.

### Bug: one small moving cut turns seconds into minutes, even if it touches nothing
**Input.** Twenty still, see-through squares at 3840 × 2160, and then a 20-pixel cut that passes above them all. Save what this prints, and render it with no options:

```python
import json
def square(x, y, r): return [[x-r, y-r], [x+r, y-r], [x+r, y+r], [x-r, y+r]]
def key(frame, x, y, r, feather):
    return {"frame": frame, "inner": square(x, y, r), "outer": square(x, y, r + feather)}
still = [{"opacity": 0.5, "keys": [key(1, 500 + 150 * i, 1080, 500, 60)]} for i in range(20)]
cut = {"mode": "cut", "keys": [key(1, 100, 100, 10, 0), key(24, 3100, 100, 10, 0)]}
print(json.dumps({"width": 3840, "height": 2160, "shapes": still + [cut]}))
```

**Right answer.** The 24 masks in a few seconds. The shot without the cut gives the same files, byte for byte, in 2.5 s (with `--last 24`). With the small shape as an add, it takes 2.4 s.

**What it did.** It took 160 s. With the squares at opacity 1, just four frames took 9 s, where all 24 take 1 s with the add. README.md does warn that a still shape listed before a moving cut costs as much as a moving one. I count it all the same, since cutting a passing object out of still shapes is an ordinary job.

### For the owner to decide
1. **Should a shape at opacity 0 cost as much as one that shows?** Twenty moving 1,000-pixel squares at opacity 0 took 87 s to give 24 clear masks at 3840 × 2160. An artist meets this by fading shapes out and giving them no `last`.
2. **Should a run warn when it reaches the limit on instants?** A 1-pixel wire that travels 300 pixels in an exposure comes out as separate lines, nearly 5 pixels apart. The only sign is `64 instants`.
3. **Is a dip in a cross-fade wanted?** If one shape fades out as another fades in at the same place, the middle frame is half opaque (32,768) there. That follows from the rule that the strongest add wins.
4. **Is the rim wanted where a cut copies a feathered add?** It's there as NOTES.md says: an 8-pixel feather leaves pixels at up to 44%.
5. **Should a wide turn be warned of?** With keys half a turn apart and the shutter at 0, a square vanishes in the middle frame, since its points move in straight lines.
6. **Should a symbolic link in a mask's place be replaced?** Held frames are often kept as links. The run stops there with "access is denied", and harms nothing, but NOTES.md says that masks of the same frames are replaced.

The gaps that you settled in the ticket on cuts are still as described. Hard seams leave up to 5 pixels in 100 rows at 94%. A thin wire's blur is striped where it sets off, which now includes the key after a hold. Badly paired curves get no warning. And 200 moving shapes at 300 instants took 3 GB.

## 2027-01-08, at d9fe989
I looked where the review above didn't, and found one small bug. The code hasn't changed since then, so that review's bug and questions still stand. Times are on four cores.

### Tried
- Cores that overlap themselves, with and without a twist.
- 120 large curved shapes, with corners and feathers that vary from 0 to 120 pixels. At 28,758 spots in the feathers' wider parts, the shading was within 0.08 of a pixel of the exact curves'. Drawing each backward from another point changed no level.
- Go's PNG decoder on 100 masks, including noisy ones of up to 2.7 MB. It read them all. One core gave the same bytes as four.
- 15 runs stopped by SIGINT, SIGTERM or SIGHUP, and resumed as README.md says. Each ended with the files of an unbroken run, and no others.
- A limit on file size, and a folder that's renamed or a shot that's overwritten during a run. No mask was harmed.
- Some 25 odd command lines, such as names that aren't UTF-8, `..` after a link, and frames 9,999 to 10,000. Some 45 odd spellings of numbers, opacities, modes and names. None was misread.
- Speed, for 2,000 see-through raindrops at 4K (9 s for 24 frames), 30,000 shapes that live one frame each (2 s for 3,000), 5,000 tracked keys (5 s for 5,000), 200,000 opacity keys, and very wide feathers.

### Bug: a core that twists and loops over itself gets a clear hole
**Input.** One outline of a body, with an arm that bends back to put the hand over the chest. The arm's two sides cross at the wrist, as they would if the hand were turned over.

```python
import json
curve = [[10, 10], [90, 10], [90, 60], [70, 60], [20, 40], [20, 70],
         [70, 50], [80, 50], [80, 20], [60, 20], [60, 90], [10, 90]]
key = {"frame": 1, "inner": curve, "outer": curve}
print(json.dumps({"width": 100, "height": 100, "shapes": [{"keys": [key]}]}))
```

**Right answer.** The body, in columns 10–59 of rows 10–89, is all solid. NOTES.md says that "a core that loops over itself stays solid", with no exception. It is all solid if `[20, 40]` and `[20, 70]` change places, which undoes the twist, or if the body and the arm are two shapes.

**What it did.** It left a hole in the body in the shape of the hand, with no warning. 525 pixels are 0, such as column 30 of row 55. A 2-pixel feather leaves that pixel at 0 too.

It takes both a twist and an overlap, so it should be rare: 2,500 random swings of an arm, looked at halfway between two sound keys, never made one. Drawing programs that fill by the nonzero rule leave the same hole, so it may be NOTES.md that promises too much.

### For the owner to decide
1. **Should one small, fast shape set the cost of a large, slow one?** A disc with a 1,500-pixel feather that drifts a pixel a frame takes 1.4 s for 24 frames at 3840 × 2160. Add a 20-pixel dot that crosses the picture, and it takes 53 s. There's no cut here. It follows from the rule that all the shapes share the fastest one's instants.
