# Reviews

## 2027-01-09, at 323444a
One small bug, in reading text. None was found in building, walking, merging, clicking or moving.

### What was tried
All of it went through the public calls, from a caller that isn't committed.
- 2,500 rough, holed and flipped parts, at scales from 2^-140 to 2^100, against a separate model of merging that measures with exact fractions.
- 1,200 block shapes with known faces and up to 200 slivers, square on and then moved to turned positions. 1,500 meshes full of ties and slivers, clicked at every triangle, both after a move and freshly built.
- About 60 text and binary files with odd numbers and names, or that were joined, doubled or cut short.
- Meshes of a million triangles or more: crushed onto a line, a thin tube, 250,000 shells, gaps in the numbers, and each kind of bad edge, vertex or shell. Some ran on one core too. No click took over 2.4 s.
- A flange of 140 million triangles, clicked from several threads at once and then moved. Nothing larger was tried.

### Bugs
**1. A one-line file that's cut short near the start of a later solid opens without that solid.**
- Input: `Part.from_stl` at a gap of 0, on this text with a space in place of each line end.
  ```
  solid a
  facet normal 0 0 0 outer loop vertex 0 0 0 vertex 0 10 0 vertex 10 0 0 endloop endfacet
  facet normal 0 0 0 outer loop vertex 0 0 0 vertex 10 0 0 vertex 0 0 10 endloop endfacet
  facet normal 0 0 0 outer loop vertex 10 0 0 vertex 0 10 0 vertex 0 0 10 endloop endfacet
  facet normal 0 0 0 outer loop vertex 0 10 0 vertex 0 0 0 vertex 0 0 10 endloop endfacet
  endsolid a
  solid b
  facet normal 0 0 0
  ```
- Right answer: `:unreadable(1)`. README.md refuses a file that's cut short, and allows any line ends. NOTES.md says that a name stops at "facet normal", so a facet has begun and isn't finished. With its line ends, the text is refused.
- What it did: it gave a part of 4 triangles, with nothing left out and no sign of the second body. That happens for a cut anywhere from "facet normal" until "outer" is complete, so it's rare.

### For the owner to decide
These follow the written rules, but could hurt a user. The **block** is a cube from 0 to 100, whose top has the corners A, B, C and D, starting at (0, 0, 100) and going on to (100, 0, 100). The top is ABC, AMD, MCD and the sliver ACM, with M at (t, t, 100). To **turn** a part is to rotate it 0.4 radians about x, and then 0.7 about z. Clicks are at 30 degrees unless an angle is given.

1. **Dragging as README.md shows can split the dragged face.** The example adds each step to the current F32 positions, so rounding builds up until a sliver is real. Turn the block with t = 75, and drag its top along its normal by 0.1 at a time. After 24 steps, a click on ABC no longer selects just the top's three triangles, and after 100 it selects one. Of 500 blocks turned at random, 100 steps changed the face in 193. Moving from the starting positions by the whole distance changed it in none of 500 others. Should the example do that?
2. **Text with six digits brings back faces that are cut, or that leak.** Turn the block with t = 25, write it with `%g` and open it. A click on ABC selects only itself. Of 1,000 turned at random, 365 were cut with `%g`, 773 in meters with `%f`, and none with `%e`. With the sliver on the cube's edge, 11 and 77 went round the right angle at 60 degrees. Should the limit on a sliver's width allow for such files?
3. **A designed hairline is left out of its face, and a drag then leaves its vertex behind.** Take a pin of radius 5 with 720 sides, whose flat end is filled by joining every second vertex, over and over. At the origin a click selects all 718 triangles of the end. At x = 500 it selects 358, which have only 360 of the 720 vertices, so dragging them gives a saw edge. Should a caller be able to get a face's slivers?
4. **An edge that's designed at just the chosen angle goes either way.** A 12-sided prism's wall falls into pieces of one or two sides at 30 degrees. On a turned box, a click at 90 degrees selects 10 or 2 of the 12 triangles, and one at 0 usually selects half a side. The rounded edges really are sharper, but rule 3 in NOTES.md says "however the part is turned", and README.md doesn't warn of it.
5. **A sliver with a very short edge still cuts a face.** With t = 0.0001, turned at random and moved by 100 on each axis, ABC didn't reach MCD in 590 of 1,000 blocks. README.md names this limit.
6. **Some files with only one meaning are refused as unreadable:** a binary file with a line end after it, and text with a zero byte in its name, a Ctrl-Z at its end, or a second solid that has its own byte order mark. So is a solid named "endloop endfacet", which NOTES.md's rule on names allows.
7. **A wide gap can swallow a whole open body.** Three sides of a tetrahedron with legs of 10 open as an empty mesh at a gap of 10, with only `left_out` to show it. Bodies that share an edge, such as two stacked boxes, are refused. README.md names both limits.
