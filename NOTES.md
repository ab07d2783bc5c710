# Notes

## Open questions about the spec
- **How do several shapes combine?** The spec only speaks of one shape's folds. Here shapes combine as folds do: at each instant the strongest wins. No shape cuts a hole in another.
- **Where is the shutter?** Here it's centered on the frame, so a blur reaches equally far back and ahead in time.
- **Which files?** The spec names no formats. Here outlines come in as JSON, and masks go out as PNG.

## Rules that must always hold
1. A folded feather never comes out more opaque than its strongest layer.
2. The core is solid, the outside is clear, and the feather runs from one to the other with no cracks.
3. At a key frame the outline is where I drew it, and between two keys it never overshoots them.
4. The number of instants follows how far the outline moves, and never passes my limit.
5. A shape that holds still gives identical masks in every frame.
6. Every frame gets one sixteen-bit mask that other programs can read, and none is left half written.
