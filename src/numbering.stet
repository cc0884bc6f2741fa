// Says which triangle of the sorted table each vertex is paired with. That's triangle v for vertex
// v, unless the caller's list has vertices that no triangle uses, which are skipped.

import ./corners { Vertex }

// Consecutive vertices that are paired with consecutive triangles. Most meshes have just one run.
type Run { first: Vertex, last: Vertex, first_triangle: u32 }

// The vertices in use are kept in whichever way takes less space.
type Used = runs(List<Run>) | listed(List<Vertex>)

// The vertices below `unskipped` are all in use, so each has its triangle's number.
pub type Numbering {
  used: Used,
  pub readonly count: u32,
  pub readonly unskipped: u32,
  pub readonly vertices: ProofOnly<List<Vertex>>,  // Each paired triangle's.
}
  claim @count == @vertices.size and is_ascending(@vertices)
  claim match @used {
    :runs(runs) => are_runs_of(runs, @vertices) and 3 * runs.size <= @count
    :listed(listed) => listed == @vertices
  }
  claim @unskipped <= @vertices.size
    and every triangle in 0..Int(@unskipped) { @vertices[triangle] == triangle }

pub spec fn is_ascending(vertices: [Vertex]) -> Bool {
  every j in 0..vertices.size {
    every i in 0..j { vertices[i] < vertices[j] }
  }
}

spec fn are_runs_of(runs: [Run], vertices: [Vertex]) -> Bool {
  opaque
  start_of(runs, vertices, 0) == 0 and every k, run in runs {
    end = start_of(runs, vertices, k + 1)
    run.first_triangle < end <= vertices.size
      and run.last - run.first + 1 == end - run.first_triangle
      and every triangle in Int(run.first_triangle)..end {
        vertices[triangle] == run.first + triangle - run.first_triangle
      }
  }
}

spec fn start_of(runs: [Run], vertices: [Vertex], k: Int) -> Int {
  if 0 <= k < runs.size { runs[k].first_triangle } else { vertices.size }
}

// Pairs the vertices that are in use with the triangles from 0 up, in order.
pub inline fn Numbering.new(vertex_count: Size, is_used: fn(Size) -> Bool) -> Numbering {
  claim every vertex in result.vertices { vertex < vertex_count and is_used(vertex) }
  claim every vertex in 0..vertex_count {
    if is_used(vertex) {
      any each in result.vertices { each == vertex }
    }
  }

  var runs = List<Run>(), count: u32 = 0, vertex: Size = 0
  var vertices: ProofOnly<List<Vertex>> = proof_only([])
  while vertex < vertex_count {
    invariant count == vertices.size and is_ascending(vertices) and are_runs_of(runs, vertices)
    invariant every each in vertices { each < min(vertex, vertex_count) and is_used(each) }
    invariant every done in 0..min(vertex, vertex_count) {
      if is_used(done) {
        any each in vertices { each == done }
      }
    }

    first = vertex
    while vertex < vertex_count and is_used(vertex) { vertex += 1 }

    if vertex > first {
      run = Run { first: u32(first), last: u32(vertex - 1), first_triangle: count }
      runs.push(run)
      vertices = proof_only(vertices + vertices_in(run))
      count += u32(vertex - first)
      prove every done in first..vertex { vertices[run.first_triangle + done - first] == done }
    }

    vertex += 1
  }

  unskipped = if runs.first() is some(run) and run.first == 0 { run.last + 1 } else { 0 }
  used: Used = if 3 * runs.size <= count {
    :runs(runs)
  } else {
    :listed(list_runs(runs, count, vertices))
  }

  Numbering { used, count, unskipped, vertices }
}

fn list_runs(runs: [Run], count: Size, vertices: ProofOnly<List<Vertex>>) -> List<Vertex> {
  proved require are_runs_of(runs, vertices)
  claim result == vertices

  var listed = List<Vertex>()
  listed.reserve(count)
  for k, run in runs {
    invariant listed == vertices[..start_of(runs, vertices, k)]

    for i in 0..Int(run.last - run.first) + 1 {
      invariant listed == vertices[..run.first_triangle + i]

      listed.push(run.first + u32(i))
    }
  }

  listed
}

spec fn vertices_in(run: Run) -> [Vertex] {
  claim result.size == max(run.last - run.first + 1, 0)
  claim every i, vertex in result { vertex == run.first + i }

  range_list(run.first, run.last + 1).map(vertex => u32(vertex.clamp(0, 0xffff_ffff)))
}

pub fn Numbering.vertex(self, triangle: Size) -> Vertex {
  require triangle < @count
  claim result == @vertices[triangle]

  if triangle < @unskipped { return u32(triangle) }
  match @used {
    :runs(runs) => {
      run = runs[runs.partition_point(each => each.first_triangle <= triangle) - 1]
      run.first + u32(triangle - run.first_triangle)
    }
    :listed(listed) => listed[triangle]
  }
}

// Returns none for a vertex that was skipped.
pub inline fn Numbering.triangle(self, vertex: Vertex) -> u32? {
  claim @is_triangle_of(vertex, result)

  if vertex < @unskipped { vertex } else { @search(vertex) }
}

pub spec fn Numbering.is_triangle_of(self, vertex: Vertex, found: u32?) -> Bool {
  triangle = found else return not @vertices.has(vertex)
  triangle < @vertices.size and @vertices[triangle] == vertex
}

fn Numbering.search(self, vertex: Vertex) -> u32? {
  claim @is_triangle_of(vertex, result)

  match @used {
    :runs(runs) => {
      k = runs.partition_point(each => each.last < vertex)
      spec start = start_of(runs, @vertices, k)
      prove start == 0 or @vertices[start - 1] < vertex
      run = try runs.get(k)
      if vertex < run.first { none } else { run.first_triangle + (vertex - run.first) }
    }
    :listed(listed) => {
      triangle = listed.partition_point(each => each < vertex)
      if listed.get(triangle) == vertex { u32(triangle) } else { none }
    }
  }
}

pub fn Numbering.bytes(self) -> Int {
  claim result <= 4 * @count

  match @used {
    :runs(runs) => 12 * runs.size
    :listed(listed) => 4 * listed.size
  }
}
