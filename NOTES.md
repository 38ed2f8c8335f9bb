# Notes

## Open questions about the spec
- **Do a travel's two ends count as part of its "whole path"?** Here they do, and so does a cell
  that the line only touches at a corner. That's the strictest reading, so a doubtful travel is
  counted as a cut. Travels are straight, and are never steered under later shapes.
- **What does foundation stitching look like?** Here it's optional, has the same cells as its shape,
  may have a thread of its own, and begins and ends at the shape's start point. It's a step of its
  own, so other shapes may be sewn between it and its top stitching.
- **May two overlapping shapes of one thread trade places?** Here a proposal may do that, since no
  cell changes color. On real cloth, the direction of the stitches on top could differ.
- **May the digitizer change the picture by hand?** Here they may, since the spec only holds
  proposals to it. The screen says how many cells then differ from the design, and a proposal keeps
  the picture as it is at that moment.
- **Is a color change also a thread cut?** Here it is. The cut after the last step isn't counted.

## Rules that must always hold
1. A proposed reordering never changes the color that I see in any cell.
2. A travel stitch counts as hidden only if shapes sewn later cover its whole path.
3. A shape's foundation is always sewn before its top stitching.
4. Every shape is sewn, and none is sewn twice.
5. The preview and the counts are those of the order that I'm looking at.
6. What's saved is the order on my screen, with the threads in the order that I'll load them.
7. Saving never destroys my design, and never leaves half of a sewing order.
