# Notes

## Open questions about the spec
- **How do several shapes combine?** The spec only speaks of one shape's folds. Here shapes combine as folds do: at each instant the strongest wins. No shape cuts a hole in another.
- **Where is the shutter?** Here it's centered on the frame, so a blur reaches equally far back and ahead in time.
- **Which files?** The spec names no formats. Here outlines come in as JSON, and masks go out as PNG.
- **Should instants follow the distance, or the top speed?** Here their number follows the distance, and they're evenly spaced in time. So in a frame where a shape starts or stops, which includes those of its first and last keys, they can be about 2 pixels apart, or 4 with `ease`. That stripes the blur of a thin, hard shape, and a higher limit doesn't help: a 1-pixel wire that sets off at 16 pixels a frame trails 25%, 0, 25%, where it should trail an even 12.5%. Following the top speed would cure it, with up to four times the instants in those frames, but the spec says distance.
- **Should a badly paired outer curve be refused?** Here points pair up in order, with no warning. An outer curve that runs the opposite way from the inner one, or starts at another point, gives a twisted feather. Swapping the two gives a hard edge. A check would also refuse some folds that were drawn on purpose.
- **How large can a shot be?** Here each core holds all the instants of its frame at once. On four cores, 200 moving shapes of 30 points take 1 GB at 64 instants, and 5 GB at 300. Bounding that would mean a slower way of drawing, or using fewer cores.
- **Must two hard shapes that meet along a line be watertight?** Here they are if both have the same points along it. If one has an extra point, rounding can leave a few pixels on the seam at 94%.

## Rules that must always hold
1. A folded feather never comes out more opaque than its strongest layer.
2. The core is solid, the outside is clear, and the feather runs from one to the other with no cracks.
3. At a key frame the outline is where I drew it, and between two keys it never overshoots them.
4. The number of instants follows how far the outline moves, and never passes my limit.
5. A shape that holds still gives identical masks in every frame.
6. Every frame gets one sixteen-bit mask that other programs can read, and none is left half written.

## Other rules
- Positions are rounded to 1/256 of a pixel as they're read, and curves are drawn to within about 1/32.
- A shape may run either way around, as long as its two curves run the same way. A core that loops over itself stays solid, and so does one whose outer curve strays inside it.
- Points move in straight lines from key to key, so a wide turn needs keys along the way.
- Keys may be listed in any order, but two at one frame are refused, and so is an unknown field.
- The frame at either end of a pause is blurred if its shutter sees part of the move beside it.
- A shape that moves outside the picture still counts toward the number of instants.
- A shot with no shapes gives clear masks. By default it has one frame, which is frame 1.
- The output folder is made if it's missing. Masks of the same frames are replaced, and other files are left alone.
- A run stops at the first mask that can't be saved, or if its standard output is closed. However it stops, the masks that it has saved stay, and no later frame's is touched.
