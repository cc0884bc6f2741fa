// Says which triangle of the sorted table each vertex is paired with. That's triangle v for vertex
// v, unless the caller's list has vertices that no triangle uses, which are skipped.

import ./corners { Vertex }

// Consecutive vertices that are paired with consecutive triangles. Most meshes have just one run.
type Run { first: Vertex, last: Vertex, first_triangle: u32 }

// The vertices below `unskipped` are all in use, so each has its triangle's number.
pub type Numbering { runs: List<Run>, pub readonly count: u32, pub readonly unskipped: u32 }

pub fn Numbering.new() -> Numbering { Numbering { runs: [], count: 0, unskipped: 0 } }

// Pairs a vertex with the next triangle, and returns that. Vertices are added in rising order.
pub fn Numbering.add(edit self, vertex: Vertex) -> u32 {
  require if @runs.last() is some(run) { run.last < vertex }

  if edit @runs.last() is some(run) and run.last + 1 == vertex {
    run.last = vertex
  } else {
    @runs.push(Run { first: vertex, last: vertex, first_triangle: @count })
  }

  if vertex == @count { @unskipped += 1 }
  @count += 1
  @count - 1
}

pub fn Numbering.vertex(self, triangle: Size) -> Vertex {
  require triangle < @count

  if triangle < @unskipped { return u32(triangle) }
  run = @runs[@runs.partition_point(each => each.first_triangle <= triangle) - 1]
  run.first + u32(triangle - run.first_triangle)
}

// Returns none for a vertex that was skipped.
pub fn Numbering.triangle(self, vertex: Vertex) -> u32? {
  if vertex < @unskipped { return vertex }
  run = try @runs.get(@runs.partition_point(each => each.last < vertex))
  if vertex < run.first { none } else { run.first_triangle + (vertex - run.first) }
}

pub fn Numbering.bytes(self) -> Int { 12 * @runs.size }
