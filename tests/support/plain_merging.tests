// The rules for merging, taken a step at a time, and a comparison of the package with them.

import random { Rng }
import vectors { Vec3, vec3 }
import walkmesh { Gap, LooseEdge, LooseTriangle, Part, Refusal }
import ../../demo/shapes { Shape }
import ./plain { canonical, count_sides, is_open }
import ./surfaces { add_vertex, damage, random_surface }
import ./whole_geometry { exactly_within }

// Follows rules 1 to 3. It keeps a triangle for every place, even one that's left out.
fn plain_merge(given: [LooseTriangle], gap: Gap) -> Shape {
  var merged = Shape {}
  for corners in given {
    for at in corners { merged.positions.push_unique(at) }
    [a, b, c] = corners.map(at => u32(merged.positions.find(at) else panic("it was added")))
      else panic("there are three")
    merged.triangles.push([a, b, c])
  }

  var stayed = List<u32>()
  for vertex in open_vertices(remaining(merged)) {
    at = merged.positions[vertex]
    target =
      stayed.first_where(earlier => exactly_within(merged.positions[earlier], at, gap)) else vertex
    if target == vertex { stayed.push(vertex) }
    for edit triangle in merged.triangles {
      for edit each in triangle {
        if each == vertex { each = target }
      }
    }
  }

  merged
}

fn is_left_out(triangle: [u32; 3]) -> Bool { Set.of(triangle).size < 3 }

fn remaining(merged: Shape) -> Shape {
  Shape { ..merged, triangles: merged.triangles.filter(triangle => not is_left_out(triangle)) }
}

fn sides(surface: Shape) -> List<(u32, u32)> {
  surface.triangles.flat_map(([a, b, c]) => [(a, b), (b, c), (c, a)])
}

fn open_vertices(surface: Shape) -> List<u32> {
  open = sides(surface).filter(((from, to)) => is_open(surface, from, to))
  Set.of(open.flat_map(((from, to)) => [from, to])).keys().sorted()
}

// Follows rules 4 and 5.
fn with_own_vertices(surface: Shape) -> Shape {
  var fans = List<(u32, Int)>(), result = Shape {}
  for index, triangle in surface.triangles {
    var numbered = triangle
    for edit vertex in numbered {
      fan = (vertex, first_of_fan(surface, index, vertex))
      fans.push_unique(fan)
      vertex = u32(fans.find(fan) else panic("it was added"))
    }

    result.triangles.push(numbered)
  }

  result.positions = fans.map(((vertex, _)) => surface.positions[vertex])
  result
}

// Returns the first triangle that can be reached from this one by the edges at a vertex.
fn first_of_fan(surface: Shape, start: Int, center: u32) -> Int {
  var unreached = List.filled_by(surface.triangles.size, index => index)
  unreached.retain(index => surface.triangles[index].has(center))
  var rim = surface.triangles[start].filter(vertex => vertex != center), first = start
  while unreached.find_where(index => rim.any(vertex => surface.triangles[index].has(vertex)))
      is some(i) {
    index = unreached.remove(i)
    rim.extend(surface.triangles[index].filter(vertex => vertex != center))
    first = min(first, index)
  }

  first
}

// Counts the triangles that wind along a named edge, and then those that wind against it.
fn count_along(edge: LooseEdge, given: [LooseTriangle], merged: Shape) -> (Int, Int) {
  (corners, triangle) = (given[edge.place], merged.triangles[edge.place])
  expect not is_left_out(triangle)
  slot = corners.find(edge.from) else panic("the triangle has no such corner")
  expect edge.to == corners[(slot + 1) % 3]
  (from, to) = (triangle[slot], triangle[(slot + 1) % 3])
  (count_sides(remaining(merged), from, to), count_sides(remaining(merged), to, from))
}

fn check_refusal(refusal: Refusal, given: [LooseTriangle], gap: Gap) {
  if given.find_where(corners => corners.any(at => not at.is_finite())) is some(place) {
    expect refusal == :not_finite(place)
    return
  }

  merged = plain_merge(given, gap)
  expect (refusal is :open_edge(_)) != open_vertices(remaining(merged)).is_empty()
  match refusal {
    :open_edge(edge) => expect count_along(edge, given, merged) == (1, 0)
    :mixed_winding(edge) => expect count_along(edge, given, merged) == (2, 0)
    :branching_edge(edge) => {
      (along, against) = count_along(edge, given, merged)
      expect along + against > 2
    }
    :flat_shell(first, second) => {
      [a, b, c] = merged.triangles[first]
      expect not is_left_out([a, b, c])
      expect canonical(merged.triangles[second]) == canonical([c, b, a])
    }
    else => panic("it isn't true that {refusal}")
  }
}

fn check_part(part: Part, given: [LooseTriangle], gap: Gap) {
  merged = plain_merge(given, gap)
  wanted = with_own_vertices(remaining(merged))
  expect part.mesh.positions == wanted.positions

  places = List.filled_by(given.size, place => u32(place))
  kept = places.filter(place => not is_left_out(merged.triangles[place]))
  expect part.left_out == places.filter(place => not kept.has(place))
  expect part.places.sorted() == kept and part.mesh.triangle_count() == kept.size
  for i, vertices in wanted.triangles {
    expect part.mesh.find_triangle(vertices) is some(found) and part.places[Int(found)] == kept[i]
    for slot, vertex in vertices {
      expect exactly_within(part.mesh.positions[vertex], given[kept[i]][slot], gap)
    }
  }
}

// Checks that an answer is the one that the rules give.
pub fn check_answer(given: [LooseTriangle], gap: Gap, answer: fn() -> Part fails Refusal) {
  part = answer() catch refusal { return check_refusal(refusal, given, gap) }
  check_part(part, given, gap)
}

// The corners are on a coarse lattice, so that some vertices meet and many distances tie.
pub fn random_triangles(seed: u32) -> List<LooseTriangle> {
  var rng = random.new(seed), surface = random_surface(seed)
  if rng.below(4) == 0 { damage(edit surface, edit rng) }
  _ = add_vertex(edit surface, edit rng)
  steps = F32(4 << rng.below(5))
  positions = surface.positions.map(at => at.map(share => ((share - 0.5) * steps).round()))
  var triangles = surface.triangles.map(([a, b, c]) => [positions[a], positions[b], positions[c]])
  for _ in 0..rng.below(3) {
    [a, b, _] = triangles[rng.below(triangles.size)]
    triangles.insert(rng.below(triangles.size), [b, a, b])
  }

  for _ in 0..rng.below(4).pow(3) {
    edit corner = triangles[rng.below(triangles.size)][rng.below(3)]
    corner = corner + vec3(nudge(edit rng), nudge(edit rng), nudge(edit rng))
  }

  triangles
}

fn nudge(edit rng: Rng) -> F32 { F32(rng.below(3) - 1) / 8.0 }
