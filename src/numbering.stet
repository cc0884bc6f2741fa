// Says which triangle of the sorted table each vertex is paired with. That's triangle v for vertex
// v, unless the caller's list has vertices that no triangle uses, which are skipped.

import ./corners { Vertex }

// Consecutive vertices that are paired with consecutive triangles. Most meshes have just one run.
type Run { first: Vertex, last: Vertex, first_triangle: u32 }

// The vertices below `unskipped` are all in use, so each has its triangle's number.
pub type Numbering { runs: List<Run>, pub readonly count: u32, pub readonly unskipped: u32 }

// Pairs the vertices that are in use with the triangles from 0 up, in order.
pub inline fn Numbering.new(vertex_count: Size, is_used: fn(Size) -> Bool) -> Numbering {
  var runs = List<Run>(), count: u32 = 0, vertex: Size = 0
  while vertex < vertex_count {
    first = vertex
    while vertex < vertex_count and is_used(vertex) { vertex += 1 }
    if vertex > first {
      runs.push(Run { first: u32(first), last: u32(vertex - 1), first_triangle: count })
      count += u32(vertex - first)
    }

    vertex += 1
  }

  unskipped = if runs.first() is some(run) and run.first == 0 { run.last + 1 } else { 0 }
  Numbering { runs, count, unskipped }
}

pub fn Numbering.vertex(self, triangle: Size) -> Vertex {
  require triangle < @count

  if triangle < @unskipped { return u32(triangle) }
  run = @runs[@runs.partition_point(each => each.first_triangle <= triangle) - 1]
  run.first + u32(triangle - run.first_triangle)
}

// Returns none for a vertex that was skipped.
pub inline fn Numbering.triangle(self, vertex: Vertex) -> u32? {
  if vertex < @unskipped { vertex } else { @search_runs(vertex) }
}

fn Numbering.search_runs(self, vertex: Vertex) -> u32? {
  run = try @runs.get(@runs.partition_point(each => each.last < vertex))
  if vertex < run.first { none } else { run.first_triangle + (vertex - run.first) }
}

pub fn Numbering.bytes(self) -> Int { 12 * @runs.size }
