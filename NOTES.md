# Notes

## Open questions about the spec
1. Is one exception to rule 13's "no slower" acceptable? A still feather that's listed before a moving cut is now shaded once a frame. If moving solid shapes hid nearly all of it, it used not to be shaded at all. With a 900-pixel feather and 2 instants, a 4K frame went from 0.08 s to 0.18 s, and with 31 instants from 1.05 s to 0.20 s. Sparing it would take a second pass over the moving cores, which would slow other shots.

## Rules that must always hold
1. A folded feather never comes out more opaque than its strongest layer.
2. The core of an add at opacity 1 is solid wherever no later cut reaches it. The outside is clear, and the feather runs from one to the other with no cracks.
3. At a key frame the outline is where I drew it, and between two keys it never overshoots them.
4. The number of instants follows how far the living shapes' outlines move, and never passes my limit. Cuts count, and so do shapes at opacity 0, but a fade adds none, and nor does the jump that ends a hold.
5. A shape that holds still, keeps a steady opacity and stays alive gives identical masks in every frame.
6. Every frame gets one sixteen-bit mask that other programs can read, and none is left half written.
7. Each mask that's saved is its own frame's picture, even in a run that then fails.
8. At each instant a cut only takes away, and only from shapes listed before it. Inside its core, at opacity 1, nothing of them is left.
9. A shape leaves no trace outside its life: that frame's mask and count of instants are those of the shot without it.
10. A shot that has no `mode`, `opacity`, `first` or `last` gives the same files as it did before those fields existed, no slower.
11. A hold never shows an outline partway between its two keys. Every frame before the next key's has the held outline, and that key's frame has nothing of it, at any shutter angle.
12. A shot that has no `hold` gives the same files as it did before that motion existed, no slower.
13. Every shot gives the same files and counts of instants as it did before small cuts and faded shapes were made faster, no slower.

## Other rules
- Positions are rounded to 1/256 of a pixel as they're read, and curves are drawn to within about 1/32.
- A shape may run either way around, as long as its two curves run the same way. A core stays solid where its outer curve strays inside it.
- A spot is in the core unless the inner curve's turns around it, one way as plus and the other as minus, come to zero.
- Badly paired curves aren't refused. An outer curve that runs the opposite way from the inner one, or starts at another point, gives a twisted feather. Swapping the two gives a hard edge.
- Points move in straight lines from key to key, so a wide turn needs keys along the way.
- Keys, of an outline or of an opacity, may be listed in any order, but two at one frame are refused, and so is an unknown field.
- An opacity outside 0 to 1 is refused however near it is, and so is an empty list of opacity keys.
- `first` may equal `last`, but not come after it. Each has to be a frame that a key could have, so `null` is refused.
- The default frames cover every key, opacity key, `first` and `last`, even where no shape is alive. An opacity that's a plain number names no frame.
- A cut that copies a feathered add doesn't erase it: it leaves a rim, which is half opaque in the middle of the feather.
- The frame at either end of a pause is blurred if its shutter sees part of the move beside it.
- A hold's own key is blurred by a move that leads up to it, and the next key by a move that leaves it, as a last and a first key would be.
- A shape that moves outside the picture still counts toward the number of instants.
- A shot with no shapes gives clear masks. By default it has one frame, which is frame 1.
- The output folder is made if it's missing. Masks of the same frames are replaced, and other files are left alone. But a symbolic link in a mask's place is refused: the run stops there with exit 3, and leaves both the link and its target alone.
- A run stops at the first mask that can't be saved, or if its standard output is closed. However it stops, the masks that it has saved stay, and no later frame's is touched.
