// Grows a smooth face outward from one triangle, breadth first.

import arrays
import bitset { BitSet }
import hint
import vectors { Vec3 }
import ./corners { Triangle, Vertex }
import ./geometry { AngleLimit, unit_normal }
import ./opposite_table { OppositeTable }

// A triangle whose vertices have been recovered. They're kept in the table's order, so that its
// normal is rounded the same way from whichever side it's reached.
type Facet { triangle: u32, vertices: [Vertex; 3] }

// Returns the neighbor across from corner i. It shares two vertices, so only one takes a walk.
fn Facet.across(self, i: Size, links: OppositeTable) -> Facet {
  tip = links.opposite(3 * Int(@triangle) + i)
  var vertices = [links.vertex(tip); 3]
  vertices[(tip + 1) % 3] = @vertices[(i + 2) % 3]
  vertices[(tip + 2) % 3] = @vertices[(i + 1) % 3]
  Facet { triangle: tip / 3, vertices }
}

fn Facet.normal(self, positions: [Vec3<F32>]) -> Vec3<F64>? {
  [a, b, c] = @vertices
  unit_normal(positions[a], positions[b], positions[c])
}

type Search {
  links: read OppositeTable,
  positions: [Vec3<F32>],
  limit: AngleLimit,
  reached: BitSet = BitSet.new(),
  frontier: Deque<(Facet, Vec3<F64>)> = Deque(),
}

pub fn grow_face(
  links: OppositeTable,
  positions: [Vec3<F32>],
  clicked: Triangle,
  limit: AngleLimit,
) -> List<Triangle> {
  start = Facet { triangle: u32(clicked), vertices: links.vertices(clicked) }
  start_normal = start.normal(positions) else return [clicked]

  var search = Search { links, positions, limit }, face = List<Triangle>()
  search.reach(start, start_normal)
  while search.frontier.pop_front() is some((facet, normal)) {
    face.push(Triangle(facet.triangle))
    for i in 0..3 { search.cross(facet, normal, i) }
  }

  face
}

fn Search.reach(edit self, facet: Facet, normal: Vec3<F64>) {
  if @reached.add(facet.triangle) { @frontier.push_back((facet, normal)) }
}

// Spreads over the edge opposite corner i, unless it's too sharp.
fn Search.cross(edit self, facet: Facet, normal: Vec3<F64>, i: Size) {
  if @reached.has(@links.opposite(3 * Int(facet.triangle) + i) / 3) { return }
  neighbor = facet.across(i, @links)
  beyond = neighbor.normal(@positions) else return @cross_slivers(facet, normal, i)
  if @limit.allows(normal, beyond) { @reach(neighbor, beyond) }
}

// The part from `low` to `high` of the edge that's opposite one of a facet's corners.
type Stretch { facet: Facet, corner: Size, low: F64, high: F64 }

// Exporters close cracks with slivers, which are triangles with no area. Stopping at one could cut
// a face in two, and spreading freely through them could leak along a sharp edge. So this follows
// the edge through the slivers, to the real triangles that touch some length of it.
fn Search.cross_slivers(edit self, facet: Facet, normal: Vec3<F64>, i: Size) {
  hint.no_inline()

  // The slivers all lie on the edge's line, so one coordinate orders their vertices exactly.
  from = @positions[facet.vertices[(i + 1) % 3]].to_f64()
  to = @positions[facet.vertices[(i + 2) % 3]].to_f64()
  axis = (to - from).dominant_axis()
  sign = if from.component(axis) < to.component(axis) { 1.0 } else { -1.0 }

  // At any point of the line, a sliver has one edge that leads in and one that leads out. So no
  // stretch can come back to a sliver that it has passed.
  var pending: List<Stretch> = [
    Stretch { facet, corner: i, low: sign * from.component(axis), high: sign * to.component(axis) },
  ]

  while pending.pop() is some(stretch) {
    neighbor = stretch.facet.across(stretch.corner, @links)
    if neighbor.normal(@positions) is some(beyond) {
      if @limit.allows(normal, beyond) { @reach(neighbor, beyond) }
      continue
    }

    places = arrays.map(neighbor.vertices, vertex => sign * F64(@positions[vertex].component(axis)))
    for corner in 0..3 {
      low = max(stretch.low, places[(corner + 1) % 3])
      high = min(stretch.high, places[(corner + 2) % 3])
      if low < high { pending.push(Stretch { facet: neighbor, corner, low, high }) }
    }
  }
}
