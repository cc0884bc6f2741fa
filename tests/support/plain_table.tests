// The mesh done plainly, with each triangle's vertices kept and one step taken at a time. It gives
// the package's exact answers, down to the numbers of the triangles and the order of a selection.

import vectors { Vec3 }
import ../../demo/shapes { Shape }
import ../../src/corners { Edge }
import ../../src/geometry { AngleLimit, Degrees, axis_along, unit_normal }
import ../../src/problem { Problem }
import ./surfaces { rotated }

pub data PlainTable {
  positions: List<Vec3<F32>>,
  triangles: List<[u32; 3]>,
  opposites: List<Int>,
  anchors: List<Int?>,
}

// The triangles have to be well formed, and the positions finite.
pub fn PlainTable.new(surface: Shape) -> PlainTable {
  given = surface.triangles
  var triangles = List<[u32; 3]>(), anchors = List<Int?>(), paired = Set<Int>()
  for anchor in plain_anchors(given, plain_opposites(given), surface.positions.size) {
    anchors.push(anchor.map(_ => 3 * triangles.size))
    corner = anchor else continue
    triangles.push(rotated(given[corner / 3], corner % 3))
    paired.add(corner / 3)
  }

  for index, triangle in given {
    if not paired.has(index) { triangles.push(triangle) }
  }

  opposites = plain_opposites(triangles)
  plain = PlainTable { positions: surface.positions, triangles, opposites, anchors }
  for vertex in 0..anchors.size {
    if plain.ring(vertex).size != given.count(triangle => triangle.has(u32(vertex))) {
      fail Problem.pinched_vertex(u32(vertex))
    }
  }

  plain
}

fn after(corner: Int, steps: Int) -> Int { corner / 3 * 3 + (corner + steps) % 3 }

fn vertex_at(triangles: [[u32; 3]], corner: Int) -> u32 { triangles[corner / 3][corner % 3] }

fn edge_facing(triangles: [[u32; 3]], corner: Int) -> Edge {
  Edge { from: vertex_at(triangles, after(corner, 1)), to: vertex_at(triangles, after(corner, 2)) }
}

// Names the lowest open edge, or else the highest edge that's bad in another way.
pub fn plain_opposites(triangles: [[u32; 3]]) -> List<Int> {
  var edges = Map<(u32, u32), List<Int>>()
  for corner in 0..3 * triangles.size {
    Edge { from, to } = edge_facing(triangles, corner)
    edges.get_or_insert((min(from, to), max(from, to)), []).push(corner)
  }

  var opposites = List.filled(3 * triangles.size, 0), other_problem: Problem? = none
  for entry in edges.entry_list().sorted_by(entry => entry.key) {
    sides = entry.value
    edge = edge_facing(triangles, sides[0])
    if sides.size == 1 { fail Problem.open_edge(edge) }
    if edge_facing(triangles, sides[1]) == edge { other_problem = :mixed_winding(edge) }
    if sides.size > 2 { other_problem = :branching_edge(edge) }
    opposites[sides[0]] = sides[1]
    opposites[sides[1]] = sides[0]
  }

  if other_problem is some(found) { fail found }
  opposites
}

// Searches each shell breadth first, and pairs a vertex with the first triangle that has it.
fn plain_anchors(triangles: [[u32; 3]], opposites: [Int], vertex_count: Size) -> List<Int?> {
  var anchors = List<Int?>.filled(vertex_count, none), visited = Set<Int>()
  for seed in 0..triangles.size {
    if visited.has(seed) { continue }
    first = 3 * seed
    (second, third) = (after(opposites[first + 2], 1), after(opposites[first + 1], 2))
    if second / 3 == third / 3 { fail Problem.flat_shell(seed, second / 3) }
    for corner in [first, second, third] { anchors[vertex_at(triangles, corner)] = corner }
    visited.extend([seed, second / 3, third / 3, opposites[first] / 3])

    var entrances = Deque<Int>()
    entrances.push_back(opposites[first])
    while entrances.pop_front() is some(tip) {
      if anchors[vertex_at(triangles, tip)] is none { anchors[vertex_at(triangles, tip)] = tip }
      for entrance in [opposites[after(tip, 1)], opposites[after(tip, 2)]] {
        if visited.add(entrance / 3) { entrances.push_back(entrance) }
      }
    }
  }

  anchors
}

pub fn PlainTable.neighbors(self, triangle: Int) -> List<Int> {
  List.filled_by(3, i => @opposites[3 * triangle + i] / 3)
}

// Returns the vertex and the triangle of each spoke.
pub fn PlainTable.ring(self, center: Int) -> List<(u32, Int)> {
  anchor = @anchors[center] else return []
  var spokes = List<(u32, Int)>(), corner = anchor
  loop {
    spokes.push((vertex_at(@triangles, after(corner, 1)), corner / 3))
    corner = after(@opposites[after(corner, 1)], 1)
    if corner == anchor { return spokes }
  }
}

pub fn PlainTable.select_face(self, clicked: Int, max_angle: Degrees) -> List<Int> {
  limit = AngleLimit.new(max_angle)
  var face: List<Int> = [clicked], done = 0
  while done < face.size {
    inside = face[done]
    done += 1
    normal = @normal(inside) else continue
    for corner in 3 * inside..3 * inside + 3 {
      for (_, other, beyond) in @found_from(corner) {
        is_mutual = @found_from(other).any(each => each.1 == corner)
        if is_mutual and limit.allows(normal, beyond) { face.push_unique(other / 3) }
      }
    }
  }

  face
}

fn PlainTable.normal(self, triangle: Int) -> Vec3<F64>? {
  [a, b, c] = @triangles[triangle]
  unit_normal(@positions[a], @positions[b], @positions[c])
}

fn PlainTable.position(self, corner: Int) -> Vec3<F64> {
  @positions[vertex_at(@triangles, corner)].to_f64()
}

// Follows the edge that a corner faces through any slivers, and returns the corners that face the
// real triangles' edges that it comes to, in order along it.
fn PlainTable.found_from(self, corner: Int) -> List<(F64, Int, Vec3<F64>)> {
  (from, to) = (@position(after(corner, 1)), @position(after(corner, 2)))
  axis = axis_along(from.to_f32(), to.to_f32())
  sign = if from.component(axis) < to.component(axis) { 1.0 } else { -1.0 }

  var found = List<(F64, Int, Vec3<F64>)>()
  var pending: List<(Int, F64, F64)> = [
    (corner, sign * from.component(axis), sign * to.component(axis)),
  ]

  while pending.pop() is some((exit, start, end)) {
    other = @opposites[exit] / 3
    if @normal(other) is some(beyond) {
      found.push((start, @opposites[exit], beyond))
      continue
    }

    for onward in 3 * other..3 * other + 3 {
      low = max(start, sign * @position(after(onward, 1)).component(axis))
      high = min(end, sign * @position(after(onward, 2)).component(axis))
      if low < high { pending.push((onward, low, high)) }
    }
  }

  found.sorted_by(each => each.0)
}
