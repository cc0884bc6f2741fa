# walkmesh
A Stet package that keeps a closed triangle mesh in 12 bytes a triangle, where the usual corner table takes 24, and still finds neighbors, rings and smooth faces. (Positions add about 6 bytes a triangle to both.)

It pairs each vertex with one triangle, and sorts the triangles by their vertices. Only the links between opposite corners are stored, and a vertex's number is recovered by walking around it to its own triangle. The layout is Gurung and Rossignac's sorted opposite table. To keep walks short in the huge fans of a part model, a ring of more than 32 triangles also has its vertex noted at every 32nd corner. That adds 1% to a cylinder with fans for ends, and never more than a sixteenth.

A link's spare bits say roughly how sharp its edge is, so a click only measures the edges that are near its angle. That takes no space and changes no answer. There are fewer such bits above 33 million triangles, and none above 536 million, so clicks on those meshes measure more.

## Using it
Add it to your project with `stet add PATH/TO/THIS/FOLDER cad/walkmesh`.

```stet
import cad/walkmesh { Mesh }
import vectors { vec3 }

fn main() {
  // A pyramid, whose square base is two triangles.
  mesh = Mesh.new(
    [vec3(0, 0, 0), vec3(2, 0, 0), vec3(2, 2, 0), vec3(0, 2, 0), vec3(1, 1, 1)],
    [[0, 2, 1], [0, 3, 2], [0, 1, 4], [1, 2, 4], [2, 3, 4], [3, 0, 4]],
  )

  clicked = mesh.find_triangle([0, 2, 1]) else panic("the mesh has every triangle")
  for triangle in mesh.select_face(clicked, 30.0) {
    Console.print("the base has {mesh.vertices(triangle)}")
  }

  for spoke in mesh.ring(4) { Console.print("the apex is joined to {spoke.vertex}") }
}
```

`stet run demo/main.stet` does the same on a pipe flange.

| Call | What it gives |
|-|-|
| `Mesh.new(positions, triangles)` | A mesh, from F32 positions and triples of vertex numbers. It fails with a `Problem`. |
| `Part.from_stl(bytes, gap)`, `Part.from_triangles(triangles, gap)` | A mesh and the way back to your triangles, from an STL file or triples of positions. They fail with a `Refusal`. See [Opening an STL file](#opening-an-stl-file). |
| `positions`, `triangle_count()`, `link_bytes()` | Your positions, the number of triangles, and the size of the links |
| `vertices(triangle)` | Its three vertices, in the winding that you gave, though another may be first |
| `triangles()` | Those of every triangle, as an index buffer in the mesh's order |
| `find_triangle([a, b, c])` | The triangle with those vertices, or none |
| `neighbors(triangle)` | The three triangles across its edges |
| `ring(vertex)` | An iterator over the vertices and triangles around it, in winding order |
| `select_face(triangle, max_angle)` | Every triangle that can be reached without crossing an edge sharper than that many degrees |
| `faces(max_angle)` | Every face at once, as `select_face` gives it for its lowest triangle, and in the order of those. Slivers are in none. |
| `move_vertices(moves)` | New positions for some vertices, in place. It fails with a `BadMove`. See [Moving vertices](#moving-vertices). |

**Numbers.** Vertices keep your numbers, even if some aren't used. That costs 12 bytes for each gap, or 4 for each vertex in use if that's less, so an ordinary mesh with gaps everywhere takes 14 bytes a triangle. Triangles are reordered, so either draw `triangles()` and turn a click on the nth into `Triangle(n)`, or keep drawing your own list and use `find_triangle`. Passing a triangle, a ring's center or an angle that's out of range panics. `Degrees.of(x)` checks an angle that a user typed.

**Sharpness** is the angle between two triangles' normals, from 0 to 180 degrees. An edge of exactly the chosen angle is crossed, with 1e-12 degrees allowed for rounding. But that's the angle between the F32 positions. An edge that's designed at just the chosen angle may go either way once it's rounded, so choose a little more.

**Slivers** are what exporters close cracks with. A triangle is one if it has no area, or if both of these are true:
- Its widest angle is over 179 degrees.
- Its width, from that corner to the opposite side, is at most a millionth of the largest of its nine coordinates, ignoring their signs.

That covers the trace of width that a sliver gets when a part is turned and rounded to F32. A sliver has no normal, belongs to no face, and selects only itself, even at 180 degrees. The real triangles that touch along it, or along a chain of slivers, are compared with each other instead. That takes a few microseconds for each, even where a million are fanned along one edge. Every other triangle is real, however thin, and keeps its exact normal. So a fan from a disk's center stays in its face, and a very low wall of right triangles stops one.

Positions can't tell rounding from design, so the rule has limits:
- A hairline triangle that was designed may be left out of its face.
- A triangle just too wide to be a sliver may still be tilted by rounding, and then cut a face or lead it round an edge. So may one with an edge under about a hundred F32 steps long, since rounding can take its widest angle below 179 degrees.
- Text that keeps six digits or fewer can have slivers too wide for the rule, which cut a face or lead it round an edge.
- Triangles along a crack are matched by their places on an axis. If their edges overlap by less than the crack is wide, or the slivers between them swing round by tens of degrees, whether they touch can depend on how the part is turned. It never depends on which was clicked.

**Refusals.** A mesh may have any number of shells and handles, and up to 2^30 triangles. For `Mesh.new`, triangles have to share their vertex numbers. A `Problem` prints as a sentence, such as "the edge from vertex 1 to vertex 0 is open: it has a triangle on only one side".

| Problem | Cause |
|-|-|
| `:open_edge(edge)` | The edge from `edge.from` to `edge.to` has only one triangle. |
| `:branching_edge(edge)`, `:mixed_winding(edge)` | It has more than two, or one of its two is flipped. |
| `:pinched_vertex(vertex)` | Separate fans of triangles meet at a vertex. |
| `:flat_shell(first, second)` | A shell is just two triangles, back to back. |
| `:missing_vertex(triangle, vertex)`, `:repeated_vertex(triangle, vertex)` | A triangle has a vertex with no position, or has one twice. |
| `:not_finite(vertex)`, `:too_many_triangles` | A coordinate is infinite or NaN, or the mesh is over the limit. |

## Opening an STL file
In an STL file each triangle has three positions of its own. `Part.from_stl` merges them, and closes the seams that miss by no more than a **gap**. `Part.from_triangles` does the same for a list. A triangle's **place** is its number in the file or list, from 0.

```stet
import cad/walkmesh { Part, Triangle }
import io

fn main() {
  part = Part.from_stl(io.read("bracket.stl"), 0.0001)
  Console.print("merging left out the triangles at {part.left_out}")

  // Select the face that has the file's first triangle.
  first = part.places.find(0) else return
  for triangle in part.mesh.select_face(Triangle(u32(first)), 30.0) {
    Console.print("the face has the triangle at place {part.places[Int(triangle)]}")
  }
}
```

`part.mesh` is an ordinary mesh, whose slivers and sharpness go by its merged positions. `part.places` has the place of each of its triangles, and `part.left_out` has the other places, in order. Those take 4 bytes a triangle, so keep just the mesh if you don't need them. A gap is finite, and 0 or more. Any other panics, and `Gap.of(x)` checks one that a user typed.

**Reading.** A file is binary if its length is 84 bytes plus 50 for each triangle that its header counts, even if it begins with "solid". Up to 49 more bytes may follow, and are ignored. Otherwise it has to be text, with one or more solids that make one part. Keywords may be in any case, with any spacing and line ends. Numbers are rounded to the nearest F32, and stored normals are ignored. A text may end with a Ctrl-Z, and have a byte order mark at the start of any solid's line.

A text that stops between a facet's "facet normal" and its solid's "endsolid" is refused, however its lines are laid out. A name may be almost any words, so reading has limits:
- An earlier cut can't be told from a name, or from a whole file. A line that stops at "endsolid a solid b facet" opens without the solid b.
- A last line that could be such a cut is refused, even if it was meant as a name, as in "endsolid Solid facet normal 1".
- A solid's name can't hold a zero byte, or "endloop endfacet".

**Merging** takes five steps.
1. Corners at equal positions are one vertex, and -0 equals 0.
2. A triangle that then has one vertex twice is left out. Slivers with three vertices stay.
3. Only vertices that are now on an open edge may move. In the order that the file first gives them, each joins the earliest of them that hasn't moved and is at most the gap away. Then step 2 applies again.
4. Where separate fans of triangles meet at a vertex, each gets a vertex of its own there.
5. Vertices are numbered from 0, in the order that the remaining triangles first use them.

Positions are all that it has to go by, so it has limits:
- A gap that's too wide swallows small holes, and the small triangles along a seam. Use the least that closes the part.
- A crack whose sides have different vertices stays open, as where one triangle's edge runs along two others'.
- Bodies that share an edge are refused.

**Refusals** come in the order of this table's first three rows, and then the rest. Each prints as a sentence. An edge has the `place` of a triangle that has it, and its ends `from` and `to` as the file gives them there, in winding order.

| Refusal | Cause |
|-|-|
| `:unreadable(line)` | The file isn't STL, or is cut short. The line is none unless it's text. |
| `:not_finite(place)`, `:too_many_triangles` | This is the first triangle with a coordinate that's infinite, NaN or too large for an F32, or else there are over 2^30. |
| `:open_edge(edge)` | The edge has only one triangle after merging. |
| `:branching_edge(edge)`, `:mixed_winding(edge)` | It has more than two, or one of its two is flipped. |
| `:flat_shell(first, second)` | The triangles at these places are back to back. |

## Moving vertices
`move_vertices` takes a list of `Move`s, each a vertex and its new position. It works on any mesh, including a `part.mesh`.

```stet
import cad/walkmesh { Mesh, Move, Triangle }
import vectors { Vec3 }

// Where a face's vertices were when a drag began, and how far it has gone since.
pub type Drag { starts: List<Move>, offset: Vec3<F64> = Vec3.zero() }

// It's fine to list a vertex once for each of its triangles.
pub fn Drag.new(mesh: Mesh, face: [Triangle]) -> Drag {
  vertices = face.flat_map(triangle => mesh.vertices(triangle))
  Drag { starts: vertices.map(vertex => Move { vertex, position: mesh.positions[vertex] }) }
}

// Each step moves from the start by the whole offset, so that rounding doesn't build up.
pub fn Drag.step(edit self, edit mesh: Mesh, step: Vec3<F32>) {
  offset = @offset + step.to_f64()
  mesh.move_vertices(@starts.map(start => {
    Move { ..start, position: (start.position.to_f64() + offset).to_f32() }
  }))

  @offset = offset
}
```

Don't add each step to the current positions. They're rounded every time, so a few dozen steps can widen a sliver until it cuts the face. For the same reason, keep one `Drag` for as long as the same face is being moved.

A drag leaves behind a vertex that only a face's hairline triangles have, since those count as slivers and aren't selected.

Each listed vertex takes exactly the position of its last move, even if no triangle uses it. Nothing is merged, split or left out, so triangles, neighbors, rings, the size of the links and a part's places stay as they were. Slivers and sharpness go by the new positions, so a later click may select a different face.

A list with a bad move changes nothing, even if a later move would replace it. It's refused for the first one, with a `BadMove` that prints as a sentence.

| BadMove | Cause |
|-|-|
| `:missing_vertex(vertex)` | The mesh has no position for this vertex. |
| `:not_finite(vertex)` | It has one, but a new coordinate is infinite or NaN. |

## Speed
`stet build bench/main.stet -o tmp/bench && tmp/bench parts` times a designer's work on three parts of 10 million triangles, whose links take 120 MB each. These times are from a four-core Xeon, and vary by a tenth or more.

| | Plate | Shaft | Plate, in random order |
|-|-:|-:|-:|
| Build | 0.42 s | 0.40 s | 0.74 s |
| List the triangles | 0.08 s | 0.08 s | 0.13 s |
| 50 clicks, which select 9 to 15 million triangles | 0.21 s | 0.14 s | 0.39 s |
| Read the vertices of those | 0.42 s | 0.25 s | 0.73 s |
| Neighbors of a million triangles, picked at random | 0.07 s | 0.06 s | 0.04 s |
| Rings of a million vertices, picked at random | 0.66 s | 0.72 s | 0.78 s |

A ring mostly waits for memory, so take vertices in order if you can. A million rings then take 0.1 s, or 0.3 s on the shuffled plate. A click at under 0.2 degrees measures every edge, and takes about five times as long. `tmp/bench unusual` times those, along with huge fans, a refusal and tiny meshes.

A click on a small face, away from cracks, takes about as long in a huge mesh as in a small one. That's a tenth of a microsecond for a side of a cube. `faces` takes time roughly in proportion to the part's size, however many faces it has: 0.7 s for five million sides of cubes, and 0.3 s with a crack of 131,071 slivers. Use it to color or count faces, since separate clicks along one long crack each have to cross it again, which can add up to minutes.

Building, `triangles()` and a click's measuring use several cores. A build needs about 26 bytes a triangle while it runs, including the links. That rises slowly with the mesh's size, by one byte for every 45 million triangles. A mesh that's all huge fans needs about 42 bytes a triangle, or 80 if it's refused for an edge.

A binary file of 10 million triangles opens in 2 to 4 s, and needs about 110 bytes a triangle beside the file while it does. It takes 10 s if the triangles are in random order, 10 to 15 s if every corner misses its neighbors, and 25 s with both. The slowest that we found has corners strewn at random through a cube, about a gap apart, and takes up to a minute and 4 GB to refuse. Text is read at 2 to 3 million triangles a second.

Moving one vertex of a torus of 10 million triangles takes about 3 microseconds, and a long list about half a microsecond for each vertex. The time goes by the list and the triangles around its vertices, so moving a fan of 250,000 takes 0.2 s. It uses one core, so to move more than about a fifth of a mesh, it's quicker to build it again.

## What's proved, and what's tested
What's proved holds for every mesh, on any number of cores, but only for calls that return. Unless it says so below, that a call doesn't panic or run forever is only tested. The claims are on the functions in walkmesh.stet, and their terms are defined in src/sides.stet, src/faces.stet, src/places.stet and src/moves.stet.

**Proved of `Mesh.new`**
- **The same triangles come back.** The mesh has as many as you gave it, each of yours is there in the same winding, and it has no others. `vertices` and `triangles()` return just those, and your positions are unchanged.
- **An open edge is refused and named.** No mesh with one is accepted. Unless it has bad vertex numbers or too many triangles, a mesh is refused with `:open_edge` exactly when it has one. An edge that's named as open, branching or wound both ways really is.
- **Every position in use is finite.** A `:not_finite` refusal names a vertex that's in use, and has a coordinate that's infinite or NaN.

**Proved of any mesh,** whether it was built, opened or moved
- **Neighbors and rings are right.** Each neighbor shares the edge that it's meant to. A ring has each of its vertex's triangles once, in winding order. `find_triangle` finds a triangle just when the mesh has it.
- **A face only spreads where it's judged smooth.** It starts with the clicked triangle, and has none twice. Each of the others is judged smooth against an earlier one, which is its neighbor or has only slivers in between.
- **A face takes in every neighbor that's judged smooth.** That it also carries on across slivers is only tested.
- **A triangle that's judged a sliver is only ever selected alone,** at any angle.
- **`faces` leaves out just the triangles that are judged slivers.** Each of its faces has no triangle twice, only spreads where it's judged smooth, and takes in every neighbor that is. That no two of them overlap is only tested.
- **Moves change the listed positions and no others.** Each listed vertex is exactly where its last move puts it. Every triangle keeps its number, its vertices and its winding, and neighbors, rings and `link_bytes()` are unchanged. Later clicks are judged by the new positions.
- **A list of moves is refused just when one is bad,** and then nothing changes. The refusal has the first bad move's vertex, and the right reason.
- **`link_bytes()` is at most 12.75 bytes a triangle,** plus 4 for each vertex in use. That's 14.75 a triangle for an ordinary mesh, so the usual 12 is only tested. It isn't proved that the count covers all that the mesh stores, and it leaves out spare capacity in lists.

"Judged" means by the package's own arithmetic, which measures an edge or goes by its **grade**, the rough note of sharpness in a link's spare bits. That this arithmetic gets angles and slivers right is only tested.

**Proved of `Part.from_triangles`**
- **Each triangle comes back, or is listed as left out.** Each place is in `places` or `left_out`, just once. One that comes back has the same winding, and each corner is unmoved or measured to be within the gap. One that's left out has two corners within the gap of one point. The mesh is closed.
- **A part that's accepted at a gap of 0 is the same at any gap.**
- **A refusal names what you gave.** It's `:not_finite` just when a coordinate is infinite or NaN, and has the first such place. A named edge is one that you gave at that place, in winding order. That the edge is really bad is only tested.

`Part.from_stl` reads a file's triangles, and passes them to `Part.from_triangles`. It's proved that the reading step never panics, and that its only refusal is `:unreadable`. That it reads the right triangles, and all of them, is only tested.

**Checked on every build.** That the triangles at each vertex form a single ring is checked by counting them, and it's proved that the count is enough. Building and merging also check a few of their own steps, and would panic rather than return a wrong mesh. Indexes and arithmetic that the compiler doesn't prove safe are checked at run time.

**Only tested**
- **The arithmetic that judges a face.** That's which triangles are slivers, which way a triangle faces, whether two are within the angle, and that a grade always agrees with measuring. Slivers, normals and the grades' rounding are compared with whole-number geometry, in src/geometry.tests and src/sharpness.tests.
- **Which triangles touch along a crack.** A face should cross slivers to all the smooth triangles that touch it along some length, and to no others. That's compared with a search by position alone in tests/quick/cracks.tests, both square on and turned. That each triangle of a face selects the same face, even across a rough crack, is tested in tests/quick/same_as_plain.tests. test/large_cracks.stet times clicks on cracks of up to 100,000 slivers, turned and not.
- **That a sound mesh is never refused.** For `Mesh.new`, the proofs rule out refusing one for its size, its vertex numbers, a position or an edge, but not a false `:pinched_vertex` or `:flat_shell`. Generated spheres and tori have to be accepted, dozens at a time in test/large_assemblies.stet, and damaged ones refused for a true reason. Which triangle and vertex a refusal for bad numbers names is only tested too.
- **That merging follows its five steps, and that its refusals of edges and flat shells are true.** That's which vertex joins which, that just the collapsed triangles are left out, how fans are split and numbered, and that a sound part is accepted. They're compared with tests/support/plain_merging.tests, which takes one step at a time. Measuring against the gap, which the claims share with the code, is compared with whole numbers in src/gaps.tests.
- **What a file is read as, and that opening it doesn't crash or crawl.** tests/quick/reading.tests has the forms and line numbers, tests/quick/file_ends.tests has cuts and stray bytes, and tests/quick/damaged_files.tests damages both kinds of file. test/large_files.stet times one of 10 million triangles, and others that are laid out to be slow.
- **That moving is quick, and that a click then gives just what it would on a fresh build,** in the same order. tests/quick/same_as_plain.tests compares each step of a drag with the plain table, and test/large_drags.stet times moves on 10 million triangles and around huge fans. demo/drag.tests checks that the example's steps end just where one move would.
- **That `faces` gives just what clicks do, with no triangle in two faces, and is quick.** tests/quick/same_as_plain.tests compares it with clicks, and test/large_face_lists.stet times both on parts with up to five million faces.
- **The order of the answers.** The triangles' numbers, the order of a face and which of several problems is named are compared with tests/support/plain_table.tests, which builds and clicks one step at a time.
- **That a mesh with no gaps in its numbers takes about 12 bytes a triangle, and that walks are short,** on round parts. test/large_parts.stet builds and clicks parts of a million triangles on several cores, and test/largest_mesh.stet one of just over 2^25, where the grades lose their first bit. No test builds a larger one.

`stet prove` takes about three minutes the first time, here or in a project that uses the package.
