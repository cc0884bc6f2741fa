# walkmesh
This Stet package lets a designer click on a huge part model and select a whole smooth face. You give it a closed triangle mesh, such as an STL file. You then name one triangle and an angle, and get back every triangle that can be reached without crossing an edge that's sharper than that.

It also finds a triangle's neighbors and the ring around a vertex, and can move vertices. It keeps a mesh in about 12 bytes a triangle, where the usual corner table takes 24. Positions add about 6 to both.

## From an STL file to a face
Make a program, add the package to it, and copy in the sample part. Here WALKMESH is the path of this folder.

```sh
stet new picker tool empty
cd picker
stet add WALKMESH cad/walkmesh
cp WALKMESH/demo/bracket.stl .
```

Replace src/main.stet with this program.

```stet
import io
import cad/walkmesh { Degrees, Part, Triangle }

fn main() {
  // The second argument is the widest gap that may be closed in the part's seams.
  part = Part.from_stl(io.read("bracket.stl"), 0.0001)
  Console.print("the bracket has {part.mesh.triangle_count()} triangles")

  // The mesh reorders the triangles, and `places` has each one's number in the file.
  clicked = part.places.find(0) else panic("the file's first triangle was left out")
  for angle in [5.0, 30.0] {
    face = part.mesh.select_face(Triangle(u32(clicked)), Degrees(angle))
    places = face.map(triangle => part.places[Int(triangle)]).sorted()
    Console.print("at {angle} degrees, the face is {places}")
  }
}
```

A Stet program may only read the files that its package.stet lists. The first command below adds the line `may read bracket.stl` there, and the second runs the program.

```sh
stet needs --fix
stet run
```

It prints these lines.

```text
the bracket has 36 triangles
at 5 degrees, the face is [0, 1]
at 30 degrees, the face is [0, 1, 2, 3, 4, 5, 6, 7, 8, 9, 10, 11]
```

The bracket is shaped like an L, and the clicked triangle is on top of its foot. At 5 degrees the click selects just that flat top. At 30 it carries on round the fillet and up the inside of the wall, and stops at the square edges. If a part has a hole in its surface, it's refused with an open edge named.

## What's proved, and what's only tested
The proofs hold for every mesh, on any number of cores, but only for calls that return. These things are **proved**:
- **Every triangle comes back.** `Mesh.new` gives just your triangles, in the same winding, with your positions unchanged. If `Part.from_triangles` accepts them, it either returns each one, with no corner measured to be further off than the gap, or lists it as left out. A part that's accepted at a gap of 0 is the same at any gap.
- **No mesh with an open edge is accepted.** `Mesh.new` names such an edge, unless the mesh has bad vertex numbers or too many triangles. An edge that it names really is bad in the way that it says.
- **A coordinate in use that's infinite or NaN is refused,** and the vertex or triangle that's blamed really has one.
- **Neighbors, rings and `find_triangle` are right.**
- **A face only spreads where it's judged smooth,** to a neighbor or across slivers, and takes in every neighbor that is. It has no triangle twice, and a triangle that's judged a [sliver](#slivers) is only ever selected alone. `faces` leaves out just the slivers.
- **Moves change the listed positions and no others,** and leave the triangles, neighbors and rings as they were. A list is refused just when a move is bad, for the first such move, and then nothing changes.
- **`link_bytes()` is at most 12.75 bytes a triangle,** plus 4 for each vertex in use. It isn't proved that this counts all that the mesh stores, and it leaves out spare capacity in lists.
- **Reading an STL file's triangles never panics.**

Some things are **checked on every build**. A build counts the triangles at each vertex to see that they form one ring. Building and merging also check a few of their own steps, and would panic rather than return a wrong mesh.

The rest is **only tested**, mostly against slow, plain models and whole-number geometry:
- The tests check the arithmetic that "judged" and "measured" stand for above. It decides angles, slivers and distances, and whether an edge's stored note of its sharpness agrees with measuring it.
- They check that a face carries on across slivers to just the triangles that touch it, and is the same from each of its triangles. They also check that `faces` gives what clicks do, with no overlap.
- They check that a file is read as the right triangles, and that merging follows its five steps and only refuses an edge or a shell that's really bad.
- They check that a sound mesh is never refused, and that the other refusals name the right triangle or vertex.
- They check the order of the answers, and that a click after a move gives what it would on a fresh build.
- They check that the other calls don't panic or run forever, that walks and calls are quick, and that an ordinary mesh takes about 12 bytes a triangle. The largest mesh that they build has just over 2^25 triangles.

The exact claims are on the functions in walkmesh.stet. `stet prove` takes a few minutes the first time, as does `stet prove deps` in a project that uses the package.

## The calls
If your triangles already share numbered vertices, you can build a mesh from those.

```stet
import cad/walkmesh { Mesh }
import vectors { vec3 }

fn main() {
  // A pyramid, whose square base is two triangles.
  mesh = Mesh.new(
    [vec3(0, 0, 0), vec3(2, 0, 0), vec3(2, 2, 0), vec3(0, 2, 0), vec3(1, 1, 1)],
    [[0, 2, 1], [0, 3, 2], [0, 1, 4], [1, 2, 4], [2, 3, 4], [3, 0, 4]],
  )

  clicked = mesh.find_triangle([0, 2, 1]) else panic("the mesh has every triangle")
  for triangle in mesh.select_face(clicked, 30.0) {
    Console.print("the base has {mesh.vertices(triangle)}")
  }

  for spoke in mesh.ring(4) { Console.print("the apex is joined to {spoke.vertex}") }
}
```

In this folder, `stet run demo/main.stet` does the same on a pipe flange.

| Call | What it gives |
|-|-|
| `Mesh.new(positions, triangles)` | A mesh, from F32 positions and triples of vertex numbers. It fails with a `Problem`. |
| `Part.from_stl(bytes, gap)`, `Part.from_triangles(triangles, gap)` | A mesh and the way back to your triangles, from an STL file or triples of positions. They fail with a `Refusal`. See [Opening an STL file](#opening-an-stl-file). |
| `positions`, `triangle_count()`, `link_bytes()` | Your positions, the number of triangles, and the size of the links |
| `vertices(triangle)` | Its three vertices, in the winding that you gave, though another may be first |
| `triangles()` | Those of every triangle, as an index buffer in the mesh's order |
| `find_triangle([a, b, c])` | The triangle with those vertices, or none |
| `neighbors(triangle)` | The three triangles across its edges |
| `ring(vertex)` | An iterator over the vertices and triangles around it, in winding order |
| `select_face(triangle, max_angle)` | Every triangle that can be reached without crossing an edge sharper than that many degrees, starting with the clicked one |
| `faces(max_angle)` | Every face at once, as `select_face` gives it for its lowest triangle, and in the order of those. Slivers are in none. |
| `move_vertices(moves)` | New positions for some vertices, in place. It fails with a `BadMove`. See [Moving vertices](#moving-vertices). |

### Numbers
Vertices keep your numbers, even if some aren't used. That costs 12 bytes for each gap, or 4 for each vertex in use if that's less, so an ordinary mesh with gaps everywhere takes 14 bytes a triangle. Triangles are reordered, so either draw `triangles()` and turn a click on the nth into `Triangle(n)`, or keep drawing your own list and use `find_triangle`. Passing a triangle, a ring's center or an angle that's out of range panics. `Degrees.of(x)` checks an angle that a user typed.

### Sharpness
Sharpness is the angle between two triangles' normals, from 0 to 180 degrees. An edge of exactly the chosen angle is crossed, with 1e-12 degrees allowed for rounding. But that's the angle between the F32 positions. An edge that's designed at just the chosen angle may go either way once it's rounded, so choose a little more.

### Slivers
Slivers are what exporters close cracks with. A triangle is one if it has no area, or if both of these are true:
- Its widest angle is over 179 degrees.
- Its width, from that corner to the opposite side, is at most a millionth of the largest of its nine coordinates, ignoring their signs.

That covers the trace of width that a sliver gets when a part is turned and rounded to F32. A sliver has no normal, belongs to no face, and selects only itself, even at 180 degrees. The real triangles that touch along it, or along a chain of slivers, are compared with each other instead. That takes a few microseconds for each, even where a million are fanned along one edge. Every other triangle is real, however thin, and keeps its exact normal. So a fan from a disk's center stays in its face, and a very low wall of right triangles stops one.

Positions can't tell rounding from design, so the rule has limits:
- A hairline triangle that was designed may be left out of its face.
- A triangle just too wide to be a sliver may still be tilted by rounding, and then cut a face or lead it round an edge. So may one with an edge under about a hundred F32 steps long, since rounding can take its widest angle below 179 degrees.
- Text that keeps six digits or fewer can have slivers too wide for the rule, which cut a face or lead it round an edge.
- Triangles along a crack are matched by their places on an axis. If their edges overlap by less than the crack is wide, or the slivers between them swing round by tens of degrees, whether they touch can depend on how the part is turned. It never depends on which was clicked.

### Refusals
A mesh may have any number of shells and handles, and up to 2^30 triangles. For `Mesh.new`, triangles have to share their vertex numbers. A `Problem` prints as a sentence, such as "the edge from vertex 1 to vertex 0 is open: it has a triangle on only one side".

| Problem | Cause |
|-|-|
| `:open_edge(edge)` | The edge from `edge.from` to `edge.to` has only one triangle. |
| `:branching_edge(edge)`, `:mixed_winding(edge)` | It has more than two, or one of its two is flipped. |
| `:pinched_vertex(vertex)` | Separate fans of triangles meet at a vertex. |
| `:flat_shell(first, second)` | A shell is just two triangles, back to back. |
| `:missing_vertex(triangle, vertex)`, `:repeated_vertex(triangle, vertex)` | A triangle has a vertex with no position, or has one twice. |
| `:not_finite(vertex)`, `:too_many_triangles` | A coordinate is infinite or NaN, or the mesh is over the limit. |

## Opening an STL file
In an STL file each triangle has three positions of its own. `Part.from_stl` merges them, and closes the seams that miss by no more than a **gap**. `Part.from_triangles` does the same for a list. A triangle's **place** is its number in the file or list, from 0.

`part.mesh` is an ordinary mesh, whose slivers and sharpness go by its merged positions. `part.places` has the place of each of its triangles, and `part.left_out` has the other places, in order. Those take 4 bytes a triangle, so keep just the mesh if you don't need them. A gap is finite, and 0 or more. Any other panics, and `Gap.of(x)` checks one that a user typed.

**Reading.** A file is binary if its length is 84 bytes plus 50 for each triangle that its header counts, even if it begins with "solid". Up to 49 more bytes may follow, and are ignored. Otherwise it has to be text, with one or more solids that make one part. Keywords may be in any case, with any spacing and line ends. Numbers are rounded to the nearest F32, and stored normals are ignored. A text may end with a Ctrl-Z, and have a byte order mark at the start of any solid's line.

A text that stops between a facet's "facet normal" and its solid's "endsolid" is refused, however its lines are laid out. A name may be almost any words, so reading has limits:
- An earlier cut can't be told from a name, or from a whole file. A line that stops at "endsolid a solid b facet" opens without the solid b.
- A last line that could be such a cut is refused, even if it was meant as a name, as in "endsolid Solid facet normal 1".
- A solid's name can't hold a zero byte, or "endloop endfacet".

**Merging** takes five steps.
1. Corners at equal positions are one vertex, and -0 equals 0.
2. A triangle that then has one vertex twice is left out. Slivers with three vertices stay.
3. Only vertices that are now on an open edge may move. In the order that the file first gives them, each joins the earliest of them that hasn't moved and is at most the gap away. Then step 2 applies again.
4. Where separate fans of triangles meet at a vertex, each gets a vertex of its own there.
5. Vertices are numbered from 0, in the order that the remaining triangles first use them.

Positions are all that it has to go by, so it has limits:
- A gap that's too wide swallows small holes, and the small triangles along a seam. Use the least that closes the part.
- A crack whose sides have different vertices stays open, as where one triangle's edge runs along two others'.
- Bodies that share an edge are refused.

**Refusals** come in the order of this table's first three rows, and then the rest. Each prints as a sentence. An edge has the `place` of a triangle that has it, and its ends `from` and `to` as the file gives them there, in winding order.

| Refusal | Cause |
|-|-|
| `:unreadable(line)` | The file isn't STL, or is cut short. The line is none unless it's text. |
| `:not_finite(place)`, `:too_many_triangles` | This is the first triangle with a coordinate that's infinite, NaN or too large for an F32, or else there are over 2^30. |
| `:open_edge(edge)` | The edge has only one triangle after merging. |
| `:branching_edge(edge)`, `:mixed_winding(edge)` | It has more than two, or one of its two is flipped. |
| `:flat_shell(first, second)` | The triangles at these places are back to back. |

## Moving vertices
`move_vertices` takes a list of `Move`s, each a vertex and its new position. It works on any mesh, including a `part.mesh`.

```stet
import cad/walkmesh { Mesh, Move, Triangle }
import vectors { Vec3 }

// Where a face's vertices were when a drag began, and how far it has gone since.
pub type Drag { starts: List<Move>, offset: Vec3<F64> = Vec3.zero() }

// It's fine to list a vertex once for each of its triangles.
pub fn Drag.new(mesh: Mesh, face: [Triangle]) -> Drag {
  vertices = face.flat_map(triangle => mesh.vertices(triangle))
  Drag { starts: vertices.map(vertex => Move { vertex, position: mesh.positions[vertex] }) }
}

// Each step moves from the start by the whole offset, so that rounding doesn't build up.
pub fn Drag.step(edit self, edit mesh: Mesh, step: Vec3<F32>) {
  offset = @offset + step.to_f64()
  mesh.move_vertices(@starts.map(start => {
    Move { ..start, position: (start.position.to_f64() + offset).to_f32() }
  }))

  @offset = offset
}
```

Don't add each step to the current positions. They're rounded every time, so a few dozen steps can widen a sliver until it cuts the face. For the same reason, keep one `Drag` for as long as the same face is being moved.

A drag leaves behind a vertex that only a face's hairline triangles have, since those count as slivers and aren't selected.

Each listed vertex takes exactly the position of its last move, even if no triangle uses it. Nothing is merged, split or left out, so triangles, neighbors, rings, the size of the links and a part's places stay as they were. Slivers and sharpness go by the new positions, so a later click may select a different face.

A list with a bad move changes nothing, even if a later move would replace it. It's refused for the first one, with a `BadMove` that prints as a sentence.

| BadMove | Cause |
|-|-|
| `:missing_vertex(vertex)` | The mesh has no position for this vertex. |
| `:not_finite(vertex)` | It has one, but a new coordinate is infinite or NaN. |

## Speed
`stet build bench/main.stet -o tmp/bench && tmp/bench parts` times a designer's work on three parts of 10 million triangles, whose links take 120 MB each. These times are from a four-core Xeon, and vary by a tenth or more.

| | Plate | Shaft | Plate, in random order |
|-|-:|-:|-:|
| Build | 0.42 s | 0.40 s | 0.74 s |
| List the triangles | 0.08 s | 0.08 s | 0.13 s |
| 50 clicks, which select 9 to 15 million triangles | 0.21 s | 0.14 s | 0.39 s |
| Read the vertices of those | 0.42 s | 0.25 s | 0.73 s |
| Neighbors of a million triangles, picked at random | 0.07 s | 0.06 s | 0.04 s |
| Rings of a million vertices, picked at random | 0.66 s | 0.72 s | 0.78 s |

A ring mostly waits for memory, so take vertices in order if you can. A million rings then take 0.1 s, or 0.3 s on the shuffled plate. A click at under 0.2 degrees measures every edge, and takes about five times as long. `tmp/bench unusual` times those, along with huge fans, a refusal and tiny meshes.

A click on a small face, away from cracks, takes about as long in a huge mesh as in a small one. That's a tenth of a microsecond for a side of a cube. `faces` takes time roughly in proportion to the part's size, however many faces it has: 0.7 s for five million sides of cubes, and 0.3 s with a crack of 131,071 slivers. Use it to color or count faces, since separate clicks along one long crack each have to cross it again, which can add up to minutes.

Building, `triangles()` and a click's measuring use several cores. A build needs about 26 bytes a triangle while it runs, including the links. That rises slowly with the mesh's size, by one byte for every 45 million triangles. A mesh that's all huge fans needs about 42 bytes a triangle, or 80 if it's refused for an edge.

A binary file of 10 million triangles opens in 2 to 4 s, and needs about 110 bytes a triangle beside the file while it does. It takes 10 s if the triangles are in random order, 10 to 15 s if every corner misses its neighbors, and 25 s with both. The slowest that we found has corners strewn at random through a cube, about a gap apart, and takes up to a minute and 4 GB to refuse. Text is read at 2 to 3 million triangles a second.

Moving one vertex of a torus of 10 million triangles takes about 3 microseconds, and a long list about half a microsecond for each vertex. The time goes by the list and the triangles around its vertices, so moving a fan of 250,000 takes 0.2 s. It uses one core, so to move more than about a fifth of a mesh, it's quicker to build it again.

## How it works
The package pairs each vertex with one triangle, and sorts the triangles by their vertices. Only the links between opposite corners are stored, and a vertex's number is recovered by walking around it to its own triangle. The layout is Gurung and Rossignac's sorted opposite table. To keep walks short in the huge fans of a part model, a ring of more than 32 triangles also has its vertex noted at every 32nd corner. That adds 1% to a cylinder with fans for ends, and never more than a sixteenth.

A link's spare bits say roughly how sharp its edge is, so a click only measures the edges that are near its angle. That takes no space and changes no answer. There are fewer such bits above 33 million triangles, and none above 536 million, so clicks on those meshes measure more.
