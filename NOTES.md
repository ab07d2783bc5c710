# Notes

## Open questions about the spec
- **How do several shapes combine?** The spec only speaks of one shape's folds. Here shapes combine as folds do: at each instant the strongest wins. No shape cuts a hole in another.
- **Where is the shutter?** Here it's centered on the frame, so a blur reaches equally far back and ahead in time.
- **Which files?** The spec names no formats. Here outlines come in as JSON, and masks go out as PNG.
- **Should instants follow the distance, or the top speed?** Here their number follows the distance, and they're evenly spaced in time. So in a frame where a shape starts or stops, they can be about 2 pixels apart, or 4 with `ease`, even below the limit.

## Rules that must always hold
1. A folded feather never comes out more opaque than its strongest layer.
2. The core is solid, the outside is clear, and the feather runs from one to the other with no cracks.
3. At a key frame the outline is where I drew it, and between two keys it never overshoots them.
4. The number of instants follows how far the outline moves, and never passes my limit.
5. A shape that holds still gives identical masks in every frame.
6. Every frame gets one sixteen-bit mask that other programs can read, and none is left half written.

## Other rules
- Positions are rounded to 1/256 of a pixel as they're read, and curves are drawn to within about 1/32.
- A curve may run either way around. A core that loops over itself stays solid, and so does one whose outer curve strays inside it.
- Points move in straight lines from key to key, so a wide turn needs keys along the way.
- Keys may be listed in any order, but two at one frame are refused, and so is an unknown field.
- The frame at either end of a pause is blurred if its shutter sees part of the move beside it.
- A shape that moves outside the picture still counts toward the number of instants.
- A shot with no shapes gives clear masks. By default it has one frame, which is frame 1.
- The output folder is made if it's missing. Masks of the same frames are replaced, and other files are left alone.
- A run stops at the first mask that can't be saved, or if its standard output is closed. The masks that it has saved stay.
