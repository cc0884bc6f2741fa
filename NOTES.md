# Notes

## Open questions about the spec
None.

## Rules that must always hold
1. Every triangle comes back once, with the same vertices in the same winding direction. That includes slivers, and no position is moved.
2. A face never spreads from one real triangle to another that it meets, directly or along slivers, at more than the chosen angle. A sliver's own edges are neither sharp nor smooth.
3. A click selects the same whole face whichever of its triangles was clicked, however the part is turned.
4. A mesh with an open edge is refused with that edge named, and a sound mesh is never refused.
5. A triangle's neighbors really share its edges, and a ring goes once around its vertex, in order.
6. The mesh takes roughly half the usual space. That's a corner table's 24 bytes a triangle, and 14 counts as roughly half.
7. Finding a vertex number takes a short walk, even where thousands of triangles meet.
8. Crossing a crack takes time roughly in proportion to its slivers, however they're arranged or turned.

## Other rules
- An edge is open if exactly one triangle has it, going by vertex numbers and not by positions. It's named in the direction that its triangle winds.
- Within a thousandth of a sliver's limit on width, or a thousandth of a degree of its angle, a triangle may be judged either way. It's always judged the same way, whichever of its corners is first.
- Two edges touch along a crack if a plane that's square to an axis cuts both, with only slivers between them. Each edge picks an axis that it runs along, and if they pick different ones, both have to agree. So edges that only meet at a point never touch, and those that overlap by less than the crack's width may not.
- A face never steps across a sharp edge that fades out, but may go around its end, and then holds the triangles on both sides.
- Bodies that touch at an edge or a vertex are accepted only if each has vertex numbers of its own.
- A refusal names one problem. Bad vertex numbers come first, then open edges, and then the rest.
- A vertex that no triangle uses may have any position, even one that isn't finite.
- A mesh with no triangles is accepted. So are shells that face inward or pass through each other.
- The same input always gives the same triangle numbers, and a click the same order of triangles, on any number of cores.
