# Reviews

## 2027-01-08, at 8d33808
I found no wrong pixel, crash or lost file, and one bug of speed. Times are on four cores.

### Tried
- 400 random shots (2,865 frames) against a model written for this review. They mixed holds, eases, cuts, fades and lives, with unsorted keys, shutters from 0 to 360 and frames up to 9,999,999. The frames and counts of instants agreed, and every level was within 0.1% of solid.
- 1,200 shots of tangled curves out to ±100,000, at awkward sizes. None crashed, and Python's zlib read every mask.
- Some 70 odd or broken shot files, such as repeated names, nulls, a byte-order mark, deep nesting and a file cut short.
- A shot from a pipe or a link, a linked folder, a hard link or a pipe in a mask's place, three runs in one folder, a kill, and a closed or full output.
- A feathered mask 65,535 pixels square, 4,096 instants, 100,000 hold keys, 20,000 shapes and 20,000 points.

### Bug: one small moving cut turns seconds into minutes, even if it touches nothing
**Input.** Twenty still, see-through squares at 3840 × 2160, and then a 20-pixel cut that passes above them all. Save what this prints, and render it with no options:

```python
import json
def square(x, y, r): return [[x-r, y-r], [x+r, y-r], [x+r, y+r], [x-r, y+r]]
def key(frame, x, y, r, feather):
    return {"frame": frame, "inner": square(x, y, r), "outer": square(x, y, r + feather)}
still = [{"opacity": 0.5, "keys": [key(1, 500 + 150 * i, 1080, 500, 60)]} for i in range(20)]
cut = {"mode": "cut", "keys": [key(1, 100, 100, 10, 0), key(24, 3100, 100, 10, 0)]}
print(json.dumps({"width": 3840, "height": 2160, "shapes": still + [cut]}))
```

**Right answer.** The 24 masks in a few seconds. The shot without the cut gives the same files, byte for byte, in 2.5 s (with `--last 24`). With the small shape as an add, it takes 2.4 s.

**What it did.** It took 160 s. With the squares at opacity 1, just four frames took 9 s, where all 24 take 1 s with the add. README.md does warn that a still shape listed before a moving cut costs as much as a moving one. I count it all the same, since cutting a passing object out of still shapes is an ordinary job.

### For the owner to decide
1. **Should a shape at opacity 0 cost as much as one that shows?** Twenty moving 1,000-pixel squares at opacity 0 took 87 s to give 24 clear masks at 3840 × 2160. An artist meets this by fading shapes out and giving them no `last`.
2. **Should a run warn when it reaches the limit on instants?** A 1-pixel wire that travels 300 pixels in an exposure comes out as separate lines, nearly 5 pixels apart. The only sign is `64 instants`.
3. **Is a dip in a cross-fade wanted?** If one shape fades out as another fades in at the same place, the middle frame is half opaque (32,768) there. That follows from the rule that the strongest add wins.
4. **Is the rim wanted where a cut copies a feathered add?** It's there as NOTES.md says: an 8-pixel feather leaves pixels at up to 44%.
5. **Should a wide turn be warned of?** With keys half a turn apart and the shutter at 0, a square vanishes in the middle frame, since its points move in straight lines.
6. **Should a symbolic link in a mask's place be replaced?** Held frames are often kept as links. The run stops there with "access is denied", and harms nothing, but NOTES.md says that masks of the same frames are replaced.

The gaps that you settled in the ticket on cuts are still as described. Hard seams leave up to 5 pixels in 100 rows at 94%. A thin wire's blur is striped where it sets off, which now includes the key after a hold. Badly paired curves get no warning. And 200 moving shapes at 300 instants took 3 GB.
