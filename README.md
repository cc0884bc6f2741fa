# walkmesh
A Stet package that keeps a closed triangle mesh in 12 bytes a triangle, where the usual corner table takes 24, and still finds neighbors, rings and smooth faces. (Positions add about 6 bytes a triangle to both.)

It pairs each vertex with one triangle, and sorts the triangles by their vertices. Only the links between opposite corners are stored, and a vertex's number is recovered by walking around it to its own triangle. The layout is Gurung and Rossignac's sorted opposite table. To keep walks short in the huge fans of a part model, a ring of more than 32 triangles also has its vertex noted at every 32nd corner. That adds 1% to a cylinder with fans for ends, and never more than a sixteenth.

A link's spare bits say roughly how sharp its edge is, so a click only measures the edges that are near its angle. That takes no space and changes no answer. There are fewer such bits above 33 million triangles, and none above 536 million, so clicks on those meshes measure more.

## Using it
Add it to your project with `stet add PATH/TO/THIS/FOLDER cad/walkmesh`.

```stet
import cad/walkmesh { Mesh }
import vectors { vec3 }

fn main() {
  // A pyramid, whose square base is two triangles.
  mesh = Mesh.new(
    [vec3(0, 0, 0), vec3(2, 0, 0), vec3(2, 2, 0), vec3(0, 2, 0), vec3(1, 1, 1)],
    [[0, 2, 1], [0, 3, 2], [0, 1, 4], [1, 2, 4], [2, 3, 4], [3, 0, 4]],
  )

  clicked = mesh.find_triangle([0, 2, 1]) else panic("the mesh has every triangle")
  for triangle in mesh.select_face(clicked, 30.0) {
    Console.print("the base has {mesh.vertices(triangle)}")
  }

  for spoke in mesh.ring(4) { Console.print("the apex is joined to {spoke.vertex}") }
}
```

`stet run demo/main.stet` does the same on a pipe flange.

| Call | What it gives |
|-|-|
| `Mesh.new(positions, triangles)` | A mesh, from F32 positions and triples of vertex numbers. It fails with a `Problem`. |
| `positions`, `triangle_count()`, `link_bytes()` | Your positions, the number of triangles, and the size of the links |
| `vertices(triangle)` | Its three vertices, in the winding that you gave, though another may be first |
| `triangles()` | Those of every triangle, as an index buffer in the mesh's order |
| `find_triangle([a, b, c])` | The triangle with those vertices, or none |
| `neighbors(triangle)` | The three triangles across its edges |
| `ring(vertex)` | An iterator over the vertices and triangles around it, in winding order |
| `select_face(triangle, max_angle)` | Every triangle that can be reached without crossing an edge sharper than that many degrees |

**Numbers.** Vertices keep your numbers, even if some aren't used, at 12 bytes for each gap. Triangles are reordered, so either draw `triangles()` and turn a click on the nth into `Triangle(n)`, or keep drawing your own list and use `find_triangle`. Passing a triangle, a ring's center or an angle that's out of range panics. `Degrees.of(x)` checks an angle that a user typed.

**Sharpness** is the angle between two triangles' normals, from 0 to 180 degrees. An edge of exactly the chosen angle is crossed, with 1e-12 degrees allowed for rounding. A triangle with no area belongs to no face, and selects only itself. The real triangles that touch along it are compared with each other instead, which for n such triangles fanned along one edge can take n² steps.

**Refusals.** A mesh may have any number of shells and handles, and up to 2^30 triangles. Triangles have to share their vertex numbers, so merge an STL file's repeated vertices first. A `Problem` prints as a sentence, such as "the edge from vertex 1 to vertex 0 is open: it has a triangle on only one side".

| Problem | Cause |
|-|-|
| `:open_edge(edge)` | The edge from `edge.from` to `edge.to` has only one triangle. |
| `:branching_edge(edge)`, `:mixed_winding(edge)` | It has more than two, or one of its two is flipped. |
| `:pinched_vertex(vertex)` | Separate fans of triangles meet at a vertex. |
| `:flat_shell(first, second)` | A shell is just two triangles, back to back. |
| `:missing_vertex(triangle, vertex)`, `:repeated_vertex(triangle, vertex)` | A triangle has a vertex with no position, or has one twice. |
| `:not_finite(vertex)`, `:too_many_triangles` | A coordinate is infinite or NaN, or the mesh is over the limit. |

## Speed
`stet build bench/main.stet -o tmp/bench && tmp/bench parts` times a designer's work on three parts of 10 million triangles, whose links take 120 MB each. These times are from a four-core Xeon, and vary by a tenth or more.

| | Plate | Shaft | Plate, in random order |
|-|-:|-:|-:|
| Build | 0.42 s | 0.40 s | 0.74 s |
| List the triangles | 0.08 s | 0.08 s | 0.13 s |
| 50 clicks, which select 9 to 15 million triangles | 0.21 s | 0.14 s | 0.39 s |
| Read the vertices of those | 0.42 s | 0.25 s | 0.73 s |
| Neighbors of a million triangles, picked at random | 0.07 s | 0.06 s | 0.04 s |
| Rings of a million vertices, picked at random | 0.66 s | 0.72 s | 0.78 s |

A ring mostly waits for memory, so take vertices in order if you can. A million rings then take 0.1 s, or 0.3 s on the shuffled plate. A click at under 0.2 degrees measures every edge, and takes about five times as long. `tmp/bench unusual` times those, along with huge fans, a refusal and tiny meshes.

Building, `triangles()` and a click's measuring use several cores. A build needs about 26 bytes a triangle while it runs, including the links. That rises slowly with the mesh's size, by one byte for every 45 million triangles.

## What's proved, and what's tested
These are proved, for calls that return:
- The first check of a build passes exactly when there are at most 2^30 triangles, each with three different vertices that exist. No other triangle gets as far as being linked.
- Stepping to the next or previous corner stays in the triangle, and goes the right way round. The tables that a walk turns by do too.
- The formula that moves a corner in the sort keeps a triangle's corners together, and never mirrors them. That each triangle gets a place of its own is only tested.

The main rules, which NOTES.md lists, are only tested. Triangles, neighbors, rings and faces are compared with a plain list of triangles, on generated spheres and tori. They're also compared with tests/plain_table.tests, which builds and clicks one step at a time, down to the triangles' numbers, the order of a face and the problem that a refusal names. That a link's spare bits never decide an edge differently from measuring it is tested too, and not proved. Damaged meshes have to be refused for a true reason, and cubes full of zero-area triangles have to keep their six sides. Space and the length of walks are tested on turned parts, and test/large.stet builds and clicks parts of a million triangles, on several cores.

Indexes and arithmetic that the compiler doesn't prove safe are checked at run time.
