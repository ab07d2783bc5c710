# Notes

## Rules that must always hold
1. A folded feather never comes out more opaque than its strongest layer.
2. The core of an add at opacity 1 is solid wherever no later cut reaches it. The outside is clear, and the feather runs from one to the other with no cracks.
3. At each instant a cut only takes away, and only from shapes listed before it. Inside its core, at opacity 1, nothing of them is left.
4. At a key frame the outline is where I drew it, and between two keys it never overshoots them. A hold never shows an outline partway between them: at any shutter angle, every frame before the next key's has the held outline, and that key's frame has nothing of it.
5. The number of instants follows how far the living shapes' outlines move, and never passes my limit. Cuts count, and so do shapes at opacity 0, but a fade adds none, and nor does the jump that ends a hold.
6. A shape that holds still, keeps a steady opacity and stays alive gives identical masks in every frame.
7. A shape leaves no trace outside its life: that frame's mask and count of instants are those of the shot without it.
8. Every frame gets one sixteen-bit mask that other programs can read. Each mask that's saved is whole, and is its own frame's picture, even in a run that then fails.

## Other rules
- Positions are rounded to 1/256 of a pixel as they're read, and curves are drawn to within about 1/32.
- A shape may run either way around, and badly paired curves aren't refused. An outer curve that runs the opposite way from the inner one, or starts at another point, gives a twisted feather. A core stays solid where its outer curve strays inside it, so swapping the two gives a hard edge.
- Points move in straight lines from key to key, so a wide turn needs keys along the way.
- Keys, of an outline or of an opacity, may be listed in any order. An empty list of them is refused, and so are two at one frame.
- An unknown field is refused, and so is an opacity outside 0 to 1, however near it is.
- `first` may equal `last`, but not come after it. Each has to be a frame that a key could have, so `null` is refused.
- The default frames cover every key, opacity key, `first` and `last`, even where no shape is alive. An opacity that's a plain number names no frame. A shot with no shapes gives clear masks, and by default just frame 1's.
- A cut that copies a feathered add doesn't erase it: it leaves a rim, which is half opaque in the middle of the feather.
- A shape that moves outside the picture still counts toward the number of instants.
- The output folder is made if it's missing. Masks of the same frames are replaced, and other files are left alone.
- A run stops with exit 3 if its standard output is closed, or at the first mask that can't be saved, as when a symbolic link is in its place.
