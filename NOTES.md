# Notes

## Open questions about the spec
None.

## Rules that must always hold
1. Every triangle comes back once, with the same vertices in the same winding direction, even a sliver. Only merging may move a corner, by no more than the gap, or leave a triangle out, which it lists, and only because it gave that one vertex twice.
2. A face never spreads from one real triangle to another that it meets, directly or along slivers, at more than the chosen angle. A sliver's own edges are neither sharp nor smooth.
3. A face is the same whichever of its triangles was clicked, and when `faces` finds it. Turning the part doesn't change it, except within README.md's limits on rounding.
4. A mesh with an open edge is refused with that edge named, and a sound mesh is never refused.
5. A triangle's neighbors really share its edges, and a ring goes once around its vertex, in order.
6. The mesh takes roughly half the usual space. That's a corner table's 24 bytes a triangle, and 14 counts as roughly half.
7. A part that's closed at a gap of 0 is the same at any gap.
8. Any file, however damaged, gives a closed mesh or a true refusal, and never a crash. A text that stops between a facet's "facet normal" and its solid's "endsolid" is refused, however its lines are laid out.
9. A list of moves changes the positions of its vertices, and no other position, and no triangle's number, vertices or winding. One that's refused changes nothing.
10. Finding a vertex number takes a short walk, even where thousands of triangles meet.
11. Selecting takes time roughly in proportion to the triangles that it reaches, however large the mesh is, and however a crack's slivers are arranged or turned. `faces` goes by the part's size, however many faces it has, but separate clicks each cross a crack again.
12. Opening a file takes time roughly in proportion to its size, whatever the positions and the gap.
13. A list of moves takes time roughly in proportion to its length plus the triangles around its vertices, however large the mesh is, and however often it lists a vertex.

## Other rules
- From numbered vertices, a refusal names one problem. Bad numbers come first, then open edges, and then the rest. An open edge goes by vertex numbers and not by positions, and is named in the direction that its triangle winds.
- A vertex that no triangle uses may be built with any position, even one that isn't finite, but can only be moved to a finite one.
- A mesh with no triangles is accepted. So are shells that face inward or pass through each other, and a move may flatten a triangle, turn it over or push it through another.
- The same input always gives the same triangle numbers, and a click the same order of triangles, on any number of cores. After a move, a click gives what it would on a mesh that was built with the new positions, in the same order.
- Within a thousandth of a sliver's limit on width, or a thousandth of a degree of its angle, a triangle may be judged either way. It's always judged the same way, whichever of its corners is first.
- Two edges touch along a crack if a plane that's square to an axis cuts both, with only slivers between them. Each edge picks an axis that it runs along, and if they pick different ones, both have to agree. So edges that only meet at a point never touch.
- A face may go around the end of a sharp edge that fades out, and then holds the triangles on both sides.
- The gap is an F64, and is compared exactly with the distance between two F32 positions. So 0 and the F32 nearest to 0.1, which is a little more, don't join at a gap of 0.1.
- A triangle that's left out still counts for the order in which the file first gives its vertices, and toward the limit of 2^30 triangles. Its coordinates still have to be finite.
- A merged position has 0 where the file has -0. A refusal has what the file has, and a move to -0 keeps its sign.
- A file that isn't binary counts as text, and its refusal has a line, unless it's empty or has a zero byte. Lines count from 1, and end at LF, CR LF or CR. The line that's named has the first word that doesn't fit, or the last word if the text is cut short.
- A solid's name is the rest of its line, but stops where a facet begins, so that a whole file may be on one line. That's at "facet normal", if three words and "outer" follow, or if the text could have been cut short in that facet. The name after "endsolid" needn't match.
- Before the first solid, a byte order mark has to be the text's first bytes. After a solid, spaces may come before it on its line, and the next word has to be "solid".
- A stored normal is any three words, such as "-1.#IND00". But on a name's line, a text that stops at a normal with the word "endsolid" in it counts as a whole, empty solid. A coordinate of "nan" or "inf" is readable, and refused as not finite.
