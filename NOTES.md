# Notes

## Open questions about the spec
None.

## Rules that must always hold
1. From numbered vertices, every triangle comes back once, with the same vertices in the same winding direction. That includes slivers, and building moves no position.
2. A face never spreads from one real triangle to another that it meets, directly or along slivers, at more than the chosen angle. A sliver's own edges are neither sharp nor smooth.
3. A click selects the same whole face whichever of its triangles was clicked. Turning the part doesn't change that face, except within README.md's limits on rounding, as at an edge of just the chosen angle, or a sliver that's rounded too wide.
4. A mesh with an open edge is refused with that edge named, and a sound mesh is never refused.
5. A triangle's neighbors really share its edges, and a ring goes once around its vertex, in order.
6. The mesh takes roughly half the usual space. That's a corner table's 24 bytes a triangle, and 14 counts as roughly half.
7. Finding a vertex number takes a short walk, even where thousands of triangles meet.
8. Crossing a crack takes time roughly in proportion to its slivers, however they're arranged or turned.
9. From an STL file or loose triangles, every triangle is either listed as left out, because merging gave it one vertex twice, or comes back once, in the same winding, with no corner moved further than the gap.
10. A part that's closed at a gap of 0 is the same at any gap.
11. Any file, however damaged, gives a closed mesh or a true refusal, and never a crash.
12. Opening a file takes time roughly in proportion to its size, whatever the positions and the gap.
13. A list of moves changes the positions of its vertices and no others, and one that's refused changes nothing.
14. Through any moves, every triangle keeps its number, its vertices and its winding.
15. A list of moves takes time roughly in proportion to its length plus the triangles around its vertices, however large the mesh is, and however often it lists a vertex.
16. A text that stops between a facet's "facet normal" and its solid's "endsolid" is refused, however its lines are laid out.
17. Finding all of a part's faces takes time roughly in proportion to its size, however many there are, and gives the faces that clicks give. Along a crack, that only holds for `faces`, and not for separate clicks.
18. A click on a small face, away from cracks, takes about as long in a huge mesh as in a small one.

## Other rules
- An edge is open if exactly one triangle has it, going by vertex numbers and not by positions. It's named in the direction that its triangle winds.
- Within a thousandth of a sliver's limit on width, or a thousandth of a degree of its angle, a triangle may be judged either way. It's always judged the same way, whichever of its corners is first.
- Two edges touch along a crack if a plane that's square to an axis cuts both, with only slivers between them. Each edge picks an axis that it runs along, and if they pick different ones, both have to agree. So edges that only meet at a point never touch, and those that overlap by less than the crack's width may not.
- A face never steps across a sharp edge that fades out, but may go around its end, and then holds the triangles on both sides.
- From numbered vertices, bodies that touch at an edge or a vertex are accepted only if each has vertex numbers of its own.
- A refusal names one problem. From numbered vertices, bad numbers come first, then open edges, and then the rest.
- A vertex that no triangle uses may be built with any position, even one that isn't finite, but can only be moved to a finite one.
- A mesh with no triangles is accepted. So are shells that face inward or pass through each other.
- The same input always gives the same triangle numbers, and a click the same order of triangles, on any number of cores.
- The gap is an F64, and is compared exactly with the distance between two F32 positions. So 0 and the F32 nearest to 0.1, which is a little more, don't join at a gap of 0.1.
- A triangle that's left out still counts for the order in which the file first gives its vertices, and its coordinates still have to be finite.
- A merged position has 0 where the file has -0. A refusal has what the file has.
- The limit of 2^30 triangles counts those that would be left out, so it's tested before merging.
- A file that isn't binary counts as text, and its refusal has a line, unless it's empty or has a zero byte.
- Lines count from 1, and end at LF, CR LF or CR. The line that's named has the first word that doesn't fit, or the last word if the text is cut short.
- A solid's name is the rest of its line, but stops where a facet begins, so that a whole file may be on one line. That's at "facet normal", if three words and "outer" follow, or if the text could have been cut short in that facet. It can't hold a zero byte, or "endloop endfacet". The name after "endsolid" needn't match.
- A UTF-8 byte order mark is skipped at the start of a text. After a solid, one is skipped if only spaces come before it on its line, and the next word is "solid".
- A stored normal is any three words, such as "-1.#IND00". But on a name's line, a text that stops at a normal with the word "endsolid" in it counts as a whole, empty solid. A coordinate of "nan" or "inf" is readable, and refused as not finite.
- After a move, slivers and sharpness go by the new positions. A click selects what it would on a mesh that was built with them, in the same order.
- A move may flatten a triangle, turn it over or push it through another. A move to -0 keeps its sign, even in a part that was merged.
