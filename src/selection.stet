// Grows a smooth face outward from one triangle, breadth first. The grades in the links decide most
// edges, and only the rest are measured.

import vectors { Vec3 }
import ./bits { Bits }
import ./corners { Corner, Triangle, Vertex, slot_of, triangle_of }
import ./geometry { AngleLimit, unit_normal }
import ./opposite_table { OppositeTable }
import ./sharpness { Verdicts }

// A triangle whose vertices have been recovered. They're kept in the table's order, so that its
// normal is rounded the same way from whichever side it's reached.
type Facet { triangle: u32, vertices: [Vertex; 3] }

// Returns the neighbor across from corner i, given the one corner whose vertex isn't shared.
fn Facet.across(self, i: Size, tip: Corner, tip_vertex: Vertex) -> Facet {
  var vertices = [tip_vertex; 3]
  vertices[(slot_of(tip) + 1) % 3] = @vertices[(i + 2) % 3]
  vertices[(slot_of(tip) + 2) % 3] = @vertices[(i + 1) % 3]
  Facet { triangle: triangle_of(tip), vertices }
}

fn Facet.normal(self, positions: [Vec3<F32>]) -> Vec3<F64>? {
  [a, b, c] = @vertices
  unit_normal(positions[a], positions[b], positions[c])
}

// Triangles are handled in batches, since a large mesh spends most of its time waiting for memory.
const batch_size = 4096
const measurements_per_job = 128

// How many triangles ahead of its turn each one is prefetched.
const lookahead = 24

type Search {
  links: read OppositeTable,
  positions: [Vec3<F32>],
  limit: AngleLimit,
  verdicts: Verdicts,
  reached: Bits,
  face: List<Triangle> = [],  // Those that haven't been spread from yet are the queue.
}

pub fn grow_face(
  links: OppositeTable,
  positions: [Vec3<F32>],
  clicked: Triangle,
  limit: AngleLimit,
) -> List<Triangle> {
  if facet_at(links, u32(clicked)).normal(positions) is none { return [clicked] }

  verdicts = Verdicts.new(limit, links.kept_grade_bits())
  var search = Search {
    links,
    positions,
    limit,
    verdicts,
    reached: Bits.new(links.triangle_count()),
  }

  search.reach(u32(clicked))
  search.spread()
  take search.face
}

inline fn facet_at(links: OppositeTable, triangle: u32) -> Facet {
  Facet { triangle, vertices: links.vertices(triangle) }
}

fn Search.reach(edit self, triangle: u32) {
  if @reached.add(triangle) == 1 { @face.push(Triangle(triangle)) }
}

simd fn Search.spread(edit self) {
  var done = 0, exits = List<u32>()
  while done < @face.size {
    end = min(done + batch_size, @face.size)
    exits.grow_to(3 * (end - done), 0)
    count = @find_exits(done, end, edit exits)
    done = end
    if exits[..count].count(link => @verdicts.needs_measuring(link)) > 0 {
      @cross_measured(exits[..count])
    } else {
      @cross_all(edit exits[..count])
    }
  }
}

// Lists the links that may lead from these triangles to new ones, and returns how many there are.
inline fn Search.find_exits(self, start: Size, end: Size, edit exits: [u32]) -> Int {
  var count = 0
  for i in start..end {
    if @face.get(i + lookahead) is some(upcoming) { @links.prefetch(u32(upcoming)) }
    for slot in 0..3 {
      link = @links.link(u32(@face[i]), slot)
      exits[count] = link
      count += Int(
        @verdicts.may_pass(link) & (not @reached.has(triangle_of(@links.corner_in(link))))
      )
    }
  }

  count
}

inline fn Search.cross_all(edit self, edit exits: [u32]) {
  var count = 0
  for i in 0..exits.size {
    triangle = triangle_of(@links.corner_in(exits[i]))
    exits[count] = triangle
    count += @reached.add(triangle)
  }

  for triangle in exits[..count] { @face.push(Triangle(triangle)) }
}

type Crossing = smooth | sharp | into_sliver

fn Search.cross_measured(edit self, exits: [u32]) {
  var crossings = List.filled(exits.size, Crossing.smooth)
  crossings.parallel_chunks(measurements_per_job, (start, edit job) => {
    @measure(exits[start..start + job.size], edit job)
  })

  for i, link in exits {
    tip = @links.corner_in(link)
    match crossings[i] {
      :smooth => @reach(triangle_of(tip))
      :sharp => {}
      :into_sliver => {
        inside = @links.opposite(triangle_of(tip), slot_of(tip))
        facet = facet_at(@links, triangle_of(inside))
        @cross_slivers(facet, @normal_inside(facet), slot_of(inside))
      }
    }
  }
}

fn Search.normal_inside(self, facet: Facet) -> Vec3<F64> {
  facet.normal(@positions) else panic("a face has no slivers")
}

// Decides the exits that their grades don't. It finds all their vertices before it reads any
// position, to give those time to arrive.
simd fn Search.measure(self, exits: [u32], edit crossings: [Crossing]) {
  var pairs = List<(Size, Facet, Facet)>()
  for i, link in exits {
    if not @verdicts.needs_measuring(link) { continue }
    tip = @links.corner_in(link)
    beyond = facet_at(@links, triangle_of(tip))
    corner = @links.opposite(triangle_of(tip), slot_of(tip))
    inside =
      beyond.across(slot_of(tip), corner, @links.vertex(triangle_of(corner), slot_of(corner)))
    for vertex in beyond.vertices { @positions.prefetch(vertex) }
    @positions.prefetch(inside.vertices[slot_of(corner)])
    pairs.push((i, inside, beyond))
  }

  for (i, inside, beyond) in pairs {
    crossings[i] = match beyond.normal(@positions) {
      some(normal) => if @limit.allows(@normal_inside(inside), normal) { :smooth } else { :sharp }
      none => :into_sliver
    }
  }
}

// The part from `low` to `high` of the edge that's opposite one of a facet's corners.
type Stretch { facet: Facet, corner: Size, low: F64, high: F64 }

// Exporters close cracks with slivers, which are triangles with no area. Stopping at one could cut
// a face in two, and spreading freely through them could leak along a sharp edge. So this follows
// the edge through the slivers, to the real triangles that touch some length of it.
fn Search.cross_slivers(edit self, facet: Facet, normal: Vec3<F64>, i: Size) {
  // The slivers all lie on the edge's line, so one coordinate orders their vertices exactly.
  from = @positions[facet.vertices[(i + 1) % 3]].to_f64()
  to = @positions[facet.vertices[(i + 2) % 3]].to_f64()
  axis = (to - from).dominant_axis()
  sign = if from.component(axis) < to.component(axis) { 1.0 } else { -1.0 }

  // At any point of the line, a sliver has one edge that leads in and one that leads out. So no
  // stretch can come back to a sliver that it has passed.
  var pending: List<Stretch> = [
    Stretch { facet, corner: i, low: sign * from.component(axis), high: sign * to.component(axis) },
  ]

  while pending.pop() is some(stretch) {
    tip = @links.opposite(stretch.facet.triangle, stretch.corner)
    neighbor =
      stretch.facet.across(stretch.corner, tip, @links.vertex(triangle_of(tip), slot_of(tip)))
    if neighbor.normal(@positions) is some(beyond) {
      if @limit.allows(normal, beyond) { @reach(neighbor.triangle) }
      continue
    }

    places = neighbor.vertices.map(vertex => sign * F64(@positions[vertex].component(axis)))
    for corner in 0..3 {
      low = max(stretch.low, places[(corner + 1) % 3])
      high = min(stretch.high, places[(corner + 2) % 3])
      if low < high { pending.push(Stretch { facet: neighbor, corner, low, high }) }
    }
  }
}
