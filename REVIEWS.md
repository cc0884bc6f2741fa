# Reviews

## 2027-01-09, at 323444a
One small bug, in reading text. None was found in building, walking, merging, clicking or moving.

### What was tried
All of it went through the public calls, from a caller that isn't committed.
- 2,500 rough, holed and flipped parts, at scales from 2^-140 to 2^100, against a separate model of merging that measures with exact fractions.
- 1,200 block shapes with known faces and up to 200 slivers, square on and then moved to turned positions. 1,500 meshes full of ties and slivers, clicked at every triangle, both after a move and freshly built.
- About 60 text and binary files with odd numbers and names, or that were joined, doubled or cut short.
- Meshes of a million triangles or more: crushed onto a line, a thin tube, 250,000 shells, gaps in the numbers, and each kind of bad edge, vertex or shell. Some ran on one core too. No click took over 2.4 s.
- A flange of 140 million triangles, clicked from several threads at once and then moved. Nothing larger was tried.

### Bugs
**1. A one-line file that's cut short near the start of a later solid opens without that solid.**
- Input: `Part.from_stl` at a gap of 0, on this text with a space in place of each line end.
  ```
  solid a
  facet normal 0 0 0 outer loop vertex 0 0 0 vertex 0 10 0 vertex 10 0 0 endloop endfacet
  facet normal 0 0 0 outer loop vertex 0 0 0 vertex 10 0 0 vertex 0 0 10 endloop endfacet
  facet normal 0 0 0 outer loop vertex 10 0 0 vertex 0 10 0 vertex 0 0 10 endloop endfacet
  facet normal 0 0 0 outer loop vertex 0 10 0 vertex 0 0 0 vertex 0 0 10 endloop endfacet
  endsolid a
  solid b
  facet normal 0 0 0
  ```
- Right answer: `:unreadable(1)`. README.md refuses a file that's cut short, and allows any line ends. NOTES.md says that a name stops at "facet normal", so a facet has begun and isn't finished. With its line ends, the text is refused.
- What it did: it gave a part of 4 triangles, with nothing left out and no sign of the second body. That happens for a cut anywhere from "facet normal" until "outer" is complete, so it's rare.

### For the owner to decide
These follow the written rules, but could hurt a user. The **block** is a cube from 0 to 100, whose top has the corners A, B, C and D, starting at (0, 0, 100) and going on to (100, 0, 100). The top is ABC, AMD, MCD and the sliver ACM, with M at (t, t, 100). To **turn** a part is to rotate it 0.4 radians about x, and then 0.7 about z. Clicks are at 30 degrees unless an angle is given.

1. **Dragging as README.md shows can split the dragged face.** The example adds each step to the current F32 positions, so rounding builds up until a sliver is real. Turn the block with t = 75, and drag its top along its normal by 0.1 at a time. After 24 steps, a click on ABC no longer selects just the top's three triangles, and after 100 it selects one. Of 500 blocks turned at random, 100 steps changed the face in 193. Moving from the starting positions by the whole distance changed it in none of 500 others. Should the example do that?
2. **Text with six digits brings back faces that are cut, or that leak.** Turn the block with t = 25, write it with `%g` and open it. A click on ABC selects only itself. Of 1,000 turned at random, 365 were cut with `%g`, 773 in meters with `%f`, and none with `%e`. With the sliver on the cube's edge, 11 and 77 went round the right angle at 60 degrees. Should the limit on a sliver's width allow for such files?
3. **A designed hairline is left out of its face, and a drag then leaves its vertex behind.** Take a pin of radius 5 with 720 sides, whose flat end is filled by joining every second vertex, over and over. At the origin a click selects all 718 triangles of the end. At x = 500 it selects 358, which have only 360 of the 720 vertices, so dragging them gives a saw edge. Should a caller be able to get a face's slivers?
4. **An edge that's designed at just the chosen angle goes either way.** A 12-sided prism's wall falls into pieces of one or two sides at 30 degrees. On a turned box, a click at 90 degrees selects 10 or 2 of the 12 triangles, and one at 0 usually selects half a side. The rounded edges really are sharper, but rule 3 in NOTES.md says "however the part is turned", and README.md doesn't warn of it.
5. **A sliver with a very short edge still cuts a face.** With t = 0.0001, turned at random and moved by 100 on each axis, ABC didn't reach MCD in 590 of 1,000 blocks. README.md names this limit.
6. **Some files with only one meaning are refused as unreadable:** a binary file with a line end after it, and text with a zero byte in its name, a Ctrl-Z at its end, or a second solid that has its own byte order mark. So is a solid named "endloop endfacet", which NOTES.md's rule on names allows.
7. **A wide gap can swallow a whole open body.** Three sides of a tetrahedron with legs of 10 open as an empty mesh at a gap of 10, with only `left_out` to show it. Bodies that share an edge, such as two stacked boxes, are refused. README.md names both limits.

## 2027-01-09, a second look, at a4f8aaf
One more bug, which is slowness when a caller finds all of a part's faces. No new wrong answer, panic or false refusal was found. The code hasn't changed since the review above, so its bug and its questions still stand.

### What was tried
All of it was done from a separate project, which took the package with `stet add` and isn't committed.
- README.md's three examples, and `stet prove deps`, which passed.
- 200,000 numbers in STL text against exact rounding, most of them at or beside a tie between two F32s. Also numbers of a million digits, and exponents of 20 digits.
- 3,000 angles on random tetrahedra, at an edge's own angle or 2e-12 degrees under it, against exact fractions.
- 60,000 tangled closed surfaces on up to 17 vertices, such as tori, pinched ones and several shells, both built and opened. Each was accepted, or refused for a true reason.
- 25 turned cones with a seam of slivers all round the rim, and 7 spheres made by marching tetrahedra. No face crossed a rim. One sphere's face left out 42 of its 68,556 real triangles, which fits question 5 above.
- 48 parts built, opened, clicked and dragged inside `parallel.map` and in tasks, on one to four cores, and again after a CPU limit had stopped a job midway. The answers never differed.
- A binary file of 4.3 GB, a text file of 4.8 GB, and a mesh of 269 million triangles, which is just over 2^28. Nothing over 2^29, where a link has no grade, was tried, since building it needs more than the 24 GB at hand.

### Bugs
**2. Finding all of a part's faces takes minutes, and the time grows with the square of the part's size.** The caller goes through the triangles in order, and calls `select_face` on each one that isn't in a face yet, as a viewer would to color or count them.
- Input: these meshes, at the angles given.

  | Mesh | Angle | Triangles | Faces | Time |
  |-|-:|-:|-:|-:|
  | 83,334 separate unit cubes, 2 apart on a grid | 30 | 1,000,008 | 500,004 | 0.4 s |
  | 833,334 of them | 30 | 10,000,008 | 5,000,004 | 63 s |
  | The torus in test/drags.stet | 0 | 10,000,000 | 9,977,216 | 124 s |
  | The long crack, with n = 65,536 | 0.1 | 131,082 | 73,206 | 18 s |
  | The long crack, with n = 131,072 | 0.1 | 262,154 | 151,789 | 130 s |

  The long crack is the block above, turned, with the points P0 = A to Pn = C evenly spaced along its diagonal. Its top is ABC, the n triangles (Pk, Pk+1, D) and the n - 1 slivers (Pk, C, Pk+1). Each sliver counts as a face here.
- Right answer: the same faces, in a few seconds at most. SPEC.md offers "regions bounded by sharp edges" on a huge part, and each triangle is selected only once. A caller's own search by `neighbors` finds all the cubes' faces in 0.3 s, and at 1 degree all of the longer crack's take 0.4 s.
- What it did: it took the times in the table. A click on one side of a cube takes about 1 microsecond in a mesh of a million triangles, 12 in one of 10 million and 52 in one of 36 million. So someone who clicks by hand would never notice, and no written rule gives a time for this. It only matters with very many faces: the benchmark's plate has 527,158 at 1 degree, which take 7 s.
