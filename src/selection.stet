// Grows a smooth face outward from one triangle, breadth first.

import bitset { BitSet }
import vectors { Vec3 }
import ./corners { Triangle, Vertex }
import ./geometry { AngleLimit, unit_normal }
import ./opposite_table { OppositeTable }

// A triangle whose vertices have been recovered. They're kept in the table's order, so that its
// normal is rounded the same way from whichever side it's reached.
type Facet { triangle: u32, vertices: [Vertex; 3] }

// Returns the neighbor across from corner i. It shares two vertices, so only one takes a walk.
fn Facet.across(self, i: Size, links: OppositeTable) -> Facet {
  tip = links.opposite(3 * Int(@triangle) + i)
  var vertices = [links.vertex(tip); 3]
  vertices[(tip + 1) % 3] = @vertices[(i + 2) % 3]
  vertices[(tip + 2) % 3] = @vertices[(i + 1) % 3]
  Facet { triangle: tip / 3, vertices }
}

fn Facet.normal(self, positions: [Vec3<F32>]) -> Vec3<F64>? {
  [a, b, c] = @vertices
  unit_normal(positions[a], positions[b], positions[c])
}

type Search {
  links: read OppositeTable,
  positions: [Vec3<F32>],
  limit: AngleLimit,
  reached: BitSet = BitSet.new(),
  frontier: Deque<(Facet, Vec3<F64>)> = Deque(),
}

pub fn grow_face(
  links: OppositeTable,
  positions: [Vec3<F32>],
  clicked: Triangle,
  limit: AngleLimit,
) -> List<Triangle> {
  start = Facet { triangle: u32(clicked), vertices: links.vertices(clicked) }
  start_normal = start.normal(positions) else return [clicked]

  var search = Search { links, positions, limit }, face = List<Triangle>()
  search.reach(start, start_normal)
  while search.frontier.pop_front() is some((facet, normal)) {
    face.push(Triangle(facet.triangle))
    for i in 0..3 { search.cross(facet, normal, i) }
  }

  face
}

fn Search.reach(edit self, facet: Facet, normal: Vec3<F64>) {
  if @reached.add(facet.triangle) { @frontier.push_back((facet, normal)) }
}

// Spreads over the edge opposite corner i, unless it's too sharp.
fn Search.cross(edit self, facet: Facet, normal: Vec3<F64>, i: Size) {
  if @reached.has(@links.opposite(3 * Int(facet.triangle) + i) / 3) { return }
  neighbor = facet.across(i, @links)
  beyond = neighbor.normal(@positions) else return
  if @limit.allows(normal, beyond) { @reach(neighbor, beyond) }
}
