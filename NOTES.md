# Notes

## Open questions about the spec
- **Should a triangle count as having no area if it's only as wide as F32 rounding?** Today it has to have none exactly. Once a part is turned off its axes, the slivers that close its cracks become needles that can point any way. On a cube with one sliver, turned at random, a sliver inside a side cut that side in two for 79% of clicks at 30 degrees. One on an edge acted as a tiny chamfer, and let 6% of clicks at 60 degrees round the right angle. A tolerance would mend both, but would cross edges that are sharper than the chosen angle in the mesh as given, which the spec forbids.
- **Should triangles that enclose nothing be dropped?** One that has a vertex twice, as merging an STL file's vertices can leave, gets its mesh refused, even ahead of an open edge. So do two that lie back to back. The layout can't hold either, and if we dropped them, not every triangle would come back.
- **Is a mesh closed if it touches itself?** The layout needs one opposite for each corner and one ring for each vertex. So an edge with more than two triangles is refused, and so is a vertex where separate fans of triangles meet. Bodies that touch are accepted if each has vertex numbers of its own.
- **What if a sharp edge fades out inside a smooth face?** The selection never steps across it, but may go around its end, and then holds the triangles on both sides.
- **Half of what space?** We take "the usual space" to be a corner table, which has three vertex numbers and three links for each triangle, 24 bytes in all. Positions cost the same in both. A mesh with unused vertices all through its list takes 14, which we count as roughly half.

## Rules that must always hold
1. Every triangle comes back once, with the same vertices in the same winding direction.
2. A selected face never spreads across an edge sharper than the chosen angle.
3. A click selects the whole smooth face, whichever of its triangles was clicked.
4. A mesh with an open edge is refused with that edge named, and a sound mesh is never refused.
5. A triangle's neighbors really share its edges, and a ring goes once around its vertex, in order.
6. The mesh takes roughly half the usual space.
7. Finding a vertex number takes a short walk, even where thousands of triangles meet.
8. Crossing a crack takes time roughly in proportion to its slivers, however they're arranged.

## Other rules
- An edge is open if exactly one triangle has it, going by vertex numbers and not by positions. It's named in the direction that its triangle winds.
- However thin a triangle is, it has the normal that its F32 positions give exactly. So a needle stops a face, or leads it on, like any other triangle.
- A refusal names one problem. Bad vertex numbers come first, then open edges, and then the rest.
- A vertex that no triangle uses may have any position, even one that isn't finite.
- A mesh with no triangles is accepted. So are shells that face inward or pass through each other.
- The same input always gives the same triangle numbers, and a click the same order of triangles, on any number of cores.
