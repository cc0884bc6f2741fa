// Grows a smooth face outward from one triangle, breadth first.

import bitset { BitSet }
import vectors { Vec3 }
import ./corners { Corner, Triangle, Vertex, slot_of, triangle_of }
import ./geometry { AngleLimit, unit_normal }
import ./opposite_table { OppositeTable, Walk }

// A triangle whose vertices have been recovered. They're kept in the table's order, so that its
// normal is rounded the same way from whichever side it's reached.
type Facet { triangle: u32, vertices: [Vertex; 3] }

// Returns the neighbor across from corner i, given the one corner whose vertex isn't shared.
fn Facet.across(self, i: Size, tip: Corner, tip_vertex: Vertex) -> Facet {
  var vertices = [tip_vertex; 3]
  vertices[(slot_of(tip) + 1) % 3] = @vertices[(i + 2) % 3]
  vertices[(slot_of(tip) + 2) % 3] = @vertices[(i + 1) % 3]
  Facet { triangle: triangle_of(tip), vertices }
}

fn Facet.normal(self, positions: [Vec3<F32>]) -> Vec3<F64>? {
  [a, b, c] = @vertices
  unit_normal(positions[a], positions[b], positions[c])
}

// A step out of the face, over the edge between a facet's corner and its opposite, `tip`.
type Crossing { facet: Facet, normal: Vec3<F64>, corner: Size, tip: Corner }

// Triangles are handled in batches, since a large mesh spends most of its time waiting for memory.
const batch_size = 64

type Search {
  links: read OppositeTable,
  positions: [Vec3<F32>],
  limit: AngleLimit,
  reached: BitSet = BitSet.new(),
  frontier: Deque<(Facet, Vec3<F64>)> = Deque(),
}

pub fn grow_face(
  links: OppositeTable,
  positions: [Vec3<F32>],
  clicked: Triangle,
  limit: AngleLimit,
) -> List<Triangle> {
  start = Facet { triangle: u32(clicked), vertices: links.vertices(u32(clicked)) }
  start_normal = start.normal(positions) else return [clicked]

  var search = Search { links, positions, limit }, face = List<Triangle>()
  var crossings = List<Crossing>(), walks = List<Walk>(), tip_vertices = [u32(0); 3 * batch_size]
  search.reach(start, start_normal)
  while not search.frontier.is_empty() {
    crossings.clear()
    for _ in 0..batch_size {
      (facet, normal) = search.frontier.pop_front() else break
      face.push(Triangle(facet.triangle))
      for corner in 0..3 {
        tip = links.opposite(facet.triangle, corner)
        if search.reached.has(triangle_of(tip)) { continue }
        walks.push(Walk { id: u32(crossings.size), corner: tip })
        crossings.push(Crossing { facet, normal, corner, tip })
      }
    }

    links.finish_walks(edit walks, (id, vertex) => {
      tip_vertices[id] = vertex
      positions.prefetch(vertex)
    })

    for id, crossing in crossings { search.cross(crossing, tip_vertices[id]) }
  }

  face
}

fn Search.reach(edit self, facet: Facet, normal: Vec3<F64>) {
  if @reached.add(facet.triangle) { @frontier.push_back((facet, normal)) }
}

// Spreads over an edge, unless it's too sharp.
fn Search.cross(edit self, crossing: Crossing, tip_vertex: Vertex) {
  Crossing { facet, normal, corner, tip } = crossing
  if @reached.has(triangle_of(tip)) { return }
  neighbor = facet.across(corner, tip, tip_vertex)
  beyond = neighbor.normal(@positions) else return @cross_slivers(facet, normal, corner)
  if @limit.allows(normal, beyond) { @reach(neighbor, beyond) }
}

// The part from `low` to `high` of the edge that's opposite one of a facet's corners.
type Stretch { facet: Facet, corner: Size, low: F64, high: F64 }

// Exporters close cracks with slivers, which are triangles with no area. Stopping at one could cut
// a face in two, and spreading freely through them could leak along a sharp edge. So this follows
// the edge through the slivers, to the real triangles that touch some length of it.
fn Search.cross_slivers(edit self, facet: Facet, normal: Vec3<F64>, i: Size) {
  // The slivers all lie on the edge's line, so one coordinate orders their vertices exactly.
  from = @positions[facet.vertices[(i + 1) % 3]].to_f64()
  to = @positions[facet.vertices[(i + 2) % 3]].to_f64()
  axis = (to - from).dominant_axis()
  sign = if from.component(axis) < to.component(axis) { 1.0 } else { -1.0 }

  // At any point of the line, a sliver has one edge that leads in and one that leads out. So no
  // stretch can come back to a sliver that it has passed.
  var pending: List<Stretch> = [
    Stretch { facet, corner: i, low: sign * from.component(axis), high: sign * to.component(axis) },
  ]

  while pending.pop() is some(stretch) {
    tip = @links.opposite(stretch.facet.triangle, stretch.corner)
    neighbor =
      stretch.facet.across(stretch.corner, tip, @links.vertex(triangle_of(tip), slot_of(tip)))
    if neighbor.normal(@positions) is some(beyond) {
      if @limit.allows(normal, beyond) { @reach(neighbor, beyond) }
      continue
    }

    places = neighbor.vertices.map(vertex => sign * F64(@positions[vertex].component(axis)))
    for corner in 0..3 {
      low = max(stretch.low, places[(corner + 1) % 3])
      high = min(stretch.high, places[(corner + 2) % 3])
      if low < high { pending.push(Stretch { facet: neighbor, corner, low, high }) }
    }
  }
}
