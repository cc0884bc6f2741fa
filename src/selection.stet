// Grows a smooth face outward from one triangle, breadth first. The grades in the links decide most
// edges, and only the rest are measured.

import vectors { Vec3 }
import ./bits { Bits }
import ./corners { Corner, Slot, Triangle, Vertex, slot_of, triangle_of }
import ./geometry { AngleLimit, unit_normal }
import ./opposite_table { OppositeTable }
import ./sharpness { Bands, Verdicts }

// A triangle whose vertices have been recovered. They're kept in the table's order, so that its
// normal is rounded the same way from whichever side it's reached.
type Facet { triangle: u32, vertices: [Vertex; 3] }

// Returns the neighbor across from corner i, given the one corner whose vertex isn't shared.
fn Facet.across(self, i: Size, tip: Corner, tip_vertex: Vertex) -> Facet {
  var vertices = [tip_vertex; 3]
  vertices[(slot_of(tip) + 1) % 3] = @vertices[(i + 2) % 3]
  vertices[(slot_of(tip) + 2) % 3] = @vertices[(i + 1) % 3]
  Facet { triangle: triangle_of(tip), vertices }
}

fn Facet.normal(self, positions: [Vec3<F32>]) -> Vec3<F64>? {
  [a, b, c] = @vertices
  unit_normal(positions[a], positions[b], positions[c])
}

// Triangles are handled in batches, since a large mesh spends most of its time waiting for memory.
const batch_size = 4096
const measurements_per_job = 128

// How many items ahead of its turn each one is prefetched.
const lookahead = 48

const no_way_back: u32 = 3 << 30

type Search {
  links: read OppositeTable,
  positions: [Vec3<F32>],
  limit: AngleLimit,
  verdicts: Verdicts,
  reached: Bits,
  // Those that haven't been spread from yet are the queue. Until then, each has the slot of the
  // corner that faces the way back, or `no_way_back`.
  face: List<Triangle> = [],
}

pub fn grow_face(
  links: OppositeTable,
  positions: [Vec3<F32>],
  clicked: Triangle,
  limit: AngleLimit,
) -> List<Triangle> {
  if facet_at(links, u32(clicked)).normal(positions) is none { return [clicked] }

  verdicts = Verdicts.new(Bands.new(limit), links.kept_grade_bits())
  var search = Search {
    links,
    positions,
    limit,
    verdicts,
    reached: Bits.new(links.triangle_count()),
  }

  search.reach(u32(clicked))
  search.spread()
  take search.face
}

inline fn facet_at(links: OppositeTable, triangle: u32) -> Facet {
  Facet { triangle, vertices: links.vertices(triangle) }
}

fn Search.reach(edit self, triangle: u32) {
  if @reached.add(triangle) == 1 { @face.push(Triangle(triangle | no_way_back)) }
}

simd fn Search.spread(edit self) {
  var done = 0, buffer = List<u32>()
  while done < @face.size {
    count = min(@face.size - done, batch_size)
    buffer.grow_to(3 * count, 0)
    exit_count = find_exits(@links, edit @face[done..done + count], edit buffer)
    edit exits = buffer[..exit_count]
    done += count

    var crossed = 0
    if exits.count(link => @verdicts.needs_measuring(link)) > 0 {
      for (i, crossing) in @measure_doubtful(exits) {
        match crossing {
          :smooth => {}
          :sharp => exits[i] = u32(@face[0])
          :into_sliver => {
            @cross(edit exits[crossed..i])
            @cross_slivers(@links.corner_in(exits[i]))
            crossed = i + 1
          }
        }
      }
    }

    @cross(edit exits[crossed..])
  }
}

// For each way back, the slots of the two other corners.
const first_exits: [Slot; 4] = [1, 0, 0, 0]
const second_exits: [Slot; 4] = [2, 2, 1, 1]

// Lists the links that lead on from a batch of the queue, and counts them.
simd fn find_exits(links: OppositeTable, edit batch: [Triangle], edit exits: [u32]) -> Size {
  for entry in batch.first_items(lookahead) { links.prefetch(u32(entry)) }

  var count = 0
  for i in 0..batch.size {
    if i + lookahead < batch.size { links.prefetch(u32(batch[i + lookahead])) }
    entry = u32(batch[i])
    triangle = triangle_of(entry)
    batch[i] = Triangle(triangle)
    exits[count] = links.link(triangle, first_exits[entry >> 30])
    exits[count + 1] = links.link(triangle, second_exits[entry >> 30])
    count += 2
    if entry >= no_way_back {
      exits[count] = links.link(triangle, 2)
      count += 1
    }
  }

  count
}

// Reaches the triangles beyond these links. A sharp edge is made to lead to the clicked triangle
// instead, which has been reached already, so that nothing here takes a branch.
inline fn Search.cross(edit self, edit exits: [u32]) {
  clicked = u32(@face[0])
  for edit exit in exits {
    exit = if @verdicts.may_pass(exit) { @links.corner_in(exit) } else { clicked }
  }

  start = @face.size
  count = @reached.add_triangles(edit exits)
  @face.grow_by(count, Triangle(0))
  for i, edit entry in @face[start..start + count] { entry = Triangle(exits[i]) }
}

type Crossing = smooth | sharp | into_sliver

// Measures the exits that their grades don't decide, and returns each with its index.
fn Search.measure_doubtful(self, exits: [u32]) -> List<(Size, Crossing)> {
  var doubts = List<(Size, Crossing)>()
  for i, link in exits {
    if @verdicts.needs_measuring(link) and not @reached.has(triangle_of(@links.corner_in(link))) {
      doubts.push((i, :smooth))
    }
  }

  doubts.parallel_chunks(measurements_per_job, (_, edit job) => @measure(exits, edit job))
  doubts
}

fn Search.normal_inside(self, facet: Facet) -> Vec3<F64> {
  facet.normal(@positions) else panic("a face has no slivers")
}

// Finds all the vertices before it reads any position, to give those time to arrive.
simd fn Search.measure(self, exits: [u32], edit doubts: [(Size, Crossing)]) {
  for (i, _) in doubts { @links.prefetch(exits[i]) }
  pairs = doubts.map(((i, _)) => {
    tip = @links.corner_in(exits[i])
    beyond = facet_at(@links, triangle_of(tip))
    corner = @links.opposite(triangle_of(tip), slot_of(tip))
    vertex = @links.vertex(triangle_of(corner), slot_of(corner))
    for each_vertex in beyond.vertices { @positions.prefetch(each_vertex) }
    @positions.prefetch(vertex)
    (beyond.across(slot_of(tip), corner, vertex), beyond)
  })

  for i, (inside, beyond) in pairs {
    doubts[i].1 = match beyond.normal(@positions) {
      some(normal) => if @limit.allows(@normal_inside(inside), normal) { :smooth } else { :sharp }
      none => :into_sliver
    }
  }
}

// The part from `low` to `high` of the edge that's opposite one of a facet's corners.
type Stretch { facet: Facet, corner: Size, low: F64, high: F64 }

// Exporters close cracks with slivers, which are triangles with no area. Stopping at one could cut
// a face in two, and spreading freely through them could leak along a sharp edge. So this follows
// the edge through the slivers, to the real triangles that touch some length of it.
fn Search.cross_slivers(edit self, entrance: Corner) {
  inside = @links.opposite(triangle_of(entrance), slot_of(entrance))
  (facet, i) = (facet_at(@links, triangle_of(inside)), slot_of(inside))
  normal = @normal_inside(facet)

  // The slivers all lie on the edge's line, so one coordinate orders their vertices exactly.
  from = @positions[facet.vertices[(i + 1) % 3]].to_f64()
  to = @positions[facet.vertices[(i + 2) % 3]].to_f64()
  axis = (to - from).dominant_axis()
  sign = if from.component(axis) < to.component(axis) { 1.0 } else { -1.0 }

  // At any point of the line, a sliver has one edge that leads in and one that leads out. So no
  // stretch can come back to a sliver that it has passed.
  var pending: List<Stretch> = [
    Stretch { facet, corner: i, low: sign * from.component(axis), high: sign * to.component(axis) },
  ]

  while pending.pop() is some(stretch) {
    tip = @links.opposite(stretch.facet.triangle, stretch.corner)
    neighbor =
      stretch.facet.across(stretch.corner, tip, @links.vertex(triangle_of(tip), slot_of(tip)))
    if neighbor.normal(@positions) is some(beyond) {
      if @limit.allows(normal, beyond) { @reach(neighbor.triangle) }
      continue
    }

    places = neighbor.vertices.map(vertex => sign * F64(@positions[vertex].component(axis)))
    for corner in 0..3 {
      low = max(stretch.low, places[(corner + 1) % 3])
      high = min(stretch.high, places[(corner + 2) % 3])
      if low < high { pending.push(Stretch { facet: neighbor, corner, low, high }) }
    }
  }
}
