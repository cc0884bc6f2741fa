// Grows a smooth face outward from one triangle, breadth first. The grades in the links decide most
// edges, and only the rest are measured.

part cracks, proofs/selection

import vectors { Axis, Vec3 }
import ./bits { Bits, has_gained }
import ./corners {
  Corner, Slot, Triangle, Vertex, has_slot, max_triangles, no_way_back, slot_field, slot_of,
  triangle_of,
}
import ./faces { Judge, neighbors_touch, smooth_face_keeps_out_slivers, touch_goes_on }
import ./geometry { AngleLimit, axis_along, unit_normal }
import ./opposite_table { OppositeTable, verdict_suits_link }
import ./reached { Reached }
import ./sharpness { Bands, Verdicts }
import ./sides { is_opposite, is_unique, side_of, sides_of }

// A triangle whose vertices have been recovered. They're kept in the table's order, so that its
// normal is rounded the same way from whichever side it's reached.
type Facet { triangle: u32, vertices: [Vertex; 3] }

// Triangles are handled in batches, since a large mesh spends most of its time waiting for memory.
const batch_size = 4096
const measurements_per_job = 128

// How many items ahead of its turn each one is prefetched.
const lookahead = 48

// Selects the faces of one mesh at one angle.
pub type Selector {
  links: read OppositeTable,
  positions: [Vec3<F32>],
  limit: AngleLimit,
  bands: Bands,
  verdicts: Verdicts,
}
  claim @links.is_graded(@positions) and @verdicts.follow(@bands, @links.kept_grade_bits())

pub fn Selector.new(links: OppositeTable, positions: [Vec3<F32>], limit: AngleLimit) -> Selector {
  proved require links.is_graded(positions)
  claim identical(result.judge(), Judge.new(positions, links.triangles, limit))

  bands = Bands.new(limit)
  verdicts = Verdicts.new(bands, links.kept_grade_bits())
  Selector { links, positions, limit, bands, verdicts }
}

pub fn Selector.face(self, clicked: Triangle) -> List<Triangle> {
  proved require Int(clicked) < @judge().triangles.size
  claim result.first() == clicked and result.all_distinct(triangle => triangle)
  claim @judge().is_smooth_face(numbers_of(result)) and @judge().is_whole_face(numbers_of(result))

  var shortcuts: Shortcuts = Map()
  @grow(u32(clicked), edit shortcuts) else [clicked]
}

// Clicks each triangle that isn't in a face yet. The clicks share their shortcuts, or else each
// face along a crack would find its own way through the same slivers.
pub fn Selector.faces(self) -> List<List<Triangle>> {
  claim every face in result { @judge().is_real_face(numbers_of(face)) }
  claim every t in 0..@judge().triangles.size {
    if @judge().is_real(t) {
      any face in result { numbers_of(face).has(t) }
    }
  }

  var faces = List<List<Triangle>>(), taken = Bits.new(@links.triangle_count())
  var shortcuts: Shortcuts = Map()
  for clicked in u32(0)..u32(@links.triangle_count()) {
    invariant every t in u32(0)..clicked { taken.holds(t) or not @judge().is_real(t) }
    invariant every t: u32 {
      if taken.holds(t) {
        any face in faces { numbers_of(face).has(t) }
      }
    }

    if taken.has(clicked) { continue }
    face = @grow(clicked, edit shortcuts) else continue
    spec before = taken
    for i, triangle in face {
      invariant every t: u32 {
        taken.holds(t) == (before.holds(t) or numbers_of(face)[..i].has(t))
      }

      taken.add(u32(triangle))
    }

    faces.push(face)
  }

  faces
}

// A triangle that's reached waits in the queue, and joins the face when its turn comes. Its entry
// there is its corner that faces the way back, or else its number with `no_way_back`.
type FaceSearch {
  clicked: u32,
  reached: Reached,
  face: List<Triangle> = [],
  queue: List<Corner>,  // Those before `head` have had their turn.
  head: Size = 0,
  shortcuts: Shortcuts,
  found: ProofOnly<List<Corner>>,  // Every entry so far.
}

// Returns none if the clicked triangle is a sliver.
fn Selector.grow(self, clicked: u32, edit shortcuts: Shortcuts) -> List<Triangle>? {
  proved require clicked < @links.triangles.size, @are_shortcuts(shortcuts)
  claim @are_shortcuts(shortcuts)
  claim (result is not none) == @judge().is_real(clicked)
  claim if result is some(face) {
    face.first() == Triangle(clicked)
      and face.all_distinct(triangle => triangle)
      and @judge().is_real_face(numbers_of(face))
  }

  if @normal(@facet_at(clicked)) is none { return none }

  var reached = Reached.new(@links.triangle_count())
  reached.add(clicked)
  var search = FaceSearch {
    clicked,
    reached,
    queue: [clicked | no_way_back],
    shortcuts: replace(edit shortcuts, Map()),
    found: proof_only([clicked | no_way_back]),
  }

  search.spread(self)
  proof search_found_face(self, search)
  proof smooth_face_keeps_out_slivers(@judge(), numbers_of(search.face))
  shortcuts = take search.shortcuts
  take search.face
}

inline fn Selector.facet_at(self, triangle: u32) -> Facet {
  claim @is_facet(result) and result.triangle == triangle

  Facet { triangle, vertices: @links.vertices(triangle) }
}

// Returns the neighbor across from a facet's corner i, which only has one vertex left to find.
inline fn Selector.across(self, facet: Facet, i: Slot) -> Facet {
  proved require @is_facet(facet)
  claim @is_facet(result)
    and result.triangle == triangle_of(@links.opposites[3 * facet.triangle + i])

  tip = @links.opposite(facet.triangle, i)
  var vertices = [@links.vertex(triangle_of(tip), slot_of(tip)); 3]
  vertices[(slot_of(tip) + 1) % 3] = facet.vertices[(i + 2) % 3]
  vertices[(slot_of(tip) + 2) % 3] = facet.vertices[(i + 1) % 3]
  Facet { triangle: triangle_of(tip), vertices }
}

fn Selector.normal(self, facet: Facet) -> Vec3<F64>? {
  proved require @is_facet(facet)
  claim identical(result, @judge().normal(facet.triangle))

  [a, b, c] = facet.vertices
  unit_normal(@positions[a], @positions[b], @positions[c])
}

fn Selector.normal_inside(self, facet: Facet) -> Vec3<F64> {
  proved require @is_facet(facet)
  claim identical(some(result), @judge().normal(facet.triangle))

  @normal(facet) else panic("a face has no slivers")
}

inline fn Selector.allows(self, inside: Vec3<F64>, beyond: Vec3<F64>) -> Bool {
  claim result == @judge().allows(inside, beyond)

  @limit.allows(inside, beyond)
}

simd fn FaceSearch.spread(edit self, selector: Selector) {
  proved require @is_growing(selector), @face.is_empty()
  claim @is_growing(selector) and @clicked == old @clicked
  claim @face.size == @found.size and selector.is_spread(@reached, @found, @face.size)

  // It starts with room for a small face's batches, which is quicker than growing it.
  var buffer = List.filled(3 * 16, u32(0))
  while @head < @queue.size {
    count = min(@queue.size - @head, batch_size)
    buffer.grow_to(3 * count, 0)
    spec before = self
    exit_count = selector.find_exits(@queue[@head..@head + count], edit buffer)
    edit exits = buffer[..exit_count]
    spec given = exits
    proof batch_has_exits(selector, before, count, given)
    @dequeue(count)
    @cross_all(selector, edit exits)
    proof batch_is_spread(selector, before, self, count, given)
  }
}

// Moves triangles from the queue to the face.
inline fn FaceSearch.dequeue(edit self, count: Size) {
  proved require @is_queued(), @head + count <= @queue.size
  claim @is_queued() and @face.size == (old @face).size + count

  for entry in @queue[@head..@head + count] { @face.push(Triangle(triangle_of(entry))) }
  @head += count
  if @head >= @queue.size - @head {
    @queue.remove_range(0, @head)
    @head = 0
  }
}

// For each way back, the slots of the two other corners.
const first_exits: [Slot; 4] = [1, 0, 0, 0]
const second_exits: [Slot; 4] = [2, 2, 1, 1]

// Lists the links that lead on from a batch of the queue, and counts them.
simd fn Selector.find_exits(self, batch: [Corner], edit exits: [u32]) -> Size {
  claim result <= exits.size and @are_exits(batch, exits[..result])

  for entry in batch.first_items(lookahead) { @links.prefetch(entry) }

  var count = 0
  for i, entry in batch {
    invariant 0 <= count <= exits.size and @are_exits(batch[..i], exits[..count])

    if i + lookahead < batch.size { @links.prefetch(batch[i + lookahead]) }
    triangle = triangle_of(entry)
    spec earlier = exits[..count]
    exits[count] = @links.link(triangle, first_exits[slot_field(entry)])
    exits[count + 1] = @links.link(triangle, second_exits[slot_field(entry)])
    count += 2
    if entry >= no_way_back {
      exits[count] = @links.link(triangle, 2)
      count += 1
    }

    prove exits[..count] == earlier + @exits_from(entry)
  }

  count
}

// Reaches the triangles beyond those of the links that are smooth, in order.
inline fn FaceSearch.cross_all(edit self, selector: Selector, edit exits: [u32]) {
  proved require @is_growing(selector), every link in exits { selector.is_exit(@reached, link) }
  claim @is_growing(selector) and @extends(old self)
  claim every link in old exits { selector.is_settled(@reached, link) }

  entrances = selector.stop_sharp_exits(@clicked, @reached, edit exits)
  spec vetted = exits
  var crossed: Size = 0
  for (i, entrance) in entrances {
    invariant @is_growing(selector) and @extends(old self) and crossed <= exits.size
    invariant every j in crossed..exits.size { exits[j] == vetted[j] }
    invariant every j in 0..crossed { selector.is_crossed(@reached, vetted[j]) }

    @cross(selector, edit exits[crossed..i])
    @cross_slivers(selector, entrance)
    crossed = i
  }

  @cross(selector, edit exits[crossed..])
  prove every link in vetted { selector.is_crossed(@reached, link) }
}

// Reaches the triangles beyond these links. A sharp edge is made to lead to the clicked triangle
// instead, which has been reached already, so that nothing here takes a branch.
inline fn FaceSearch.cross(edit self, selector: Selector, edit exits: [u32]) {
  proved require @is_growing(selector), every link in exits { selector.may_cross(@reached, link) }
  claim @is_growing(selector) and @extends(old self)
  claim every link in old exits { selector.is_crossed(@reached, link) }

  clicked = @clicked
  for edit exit in exits {
    exit = if selector.verdicts.may_pass(exit) { selector.links.corner_in(exit) } else { clicked }
  }

  spec entrances = exits
  prove every j, entrance in entrances { selector.may_enter(@reached, entrance) } by {
    exit_leads_in(selector, self, (old exits)[j])
  }

  count = @reached.add_triangles(edit exits)
  @queue.extend(exits[..count])
  @found = proof_only(@found + exits[..count])
  proof face_grows(selector, old self, self, exits[..count])
}

type Crossing = unmeasured | smooth | sharp | into_sliver

// Measures the exits that their grades don't decide, and makes those that aren't smooth lead to the
// clicked triangle. It returns the ones that led into slivers, each with its index.
inline fn Selector.stop_sharp_exits(
  self,
  clicked: u32,
  reached: Reached,
  edit exits: [u32],
) -> List<(Size, Corner)> {
  proved require clicked < @links.triangles.size, reached.holds(clicked)
  proved require every link in exits { @is_exit(reached, link) }
  claim every j, link in old exits { @is_vetted(reached, link, exits[j]) }
  claim every (_, entrance) in result { @is_entrance(reached, entrance) }

  var entrances = List<(Size, Corner)>()
  doubts = @measure_doubtful(reached, exits)
  prove every j, link in exits {
    @is_vetted(reached, link, link) or any (i, _) in doubts { i == j }
  } by {
    exit_has_verdict(self, reached, link)
  }

  for k, (i, crossing) in doubts {
    invariant every later in k..doubts.size {
      exits[doubts[later].0] == (old exits)[doubts[later].0]
    }

    invariant every j, link in old exits {
      @is_vetted(reached, link, exits[j]) or any later in k..doubts.size { doubts[later].0 == j }
    }

    proof measured_exit_is_vetted(self, clicked, reached, exits[i], crossing)
    if crossing is :into_sliver { entrances.push((i, @links.corner_in(exits[i]))) }
    if crossing is not :smooth { exits[i] = clicked }
  }

  entrances
}

// Measures the exits that lead somewhere new and that their grades don't decide, and returns each
// with its index.
inline fn Selector.measure_doubtful(
  self,
  reached: Reached,
  exits: [u32],
) -> List<(Size, Crossing)> {
  claim result.all_distinct(doubt => doubt.0)
  claim every (i, crossing) in result { i < exits.size and @is_measured(exits[i], crossing) }
  claim every j, link in exits {
    if @is_doubtful(reached, link) {
      any (i, _) in result { i == j }
    }
  }

  var doubts = List<(Size, Crossing)>()
  if exits.count(link => @verdicts.needs_measuring(link)) == 0 { return doubts }
  for i, link in exits {
    invariant doubts.all_distinct(doubt => doubt.0) and every (j, _) in doubts { j < i }
    invariant every done in 0..i {
      if @is_doubtful(reached, exits[done]) {
        any (j, _) in doubts { j == done }
      }
    }

    if @verdicts.needs_measuring(link) and not reached.has(triangle_of(@links.corner_in(link))) {
      doubts.push((i, :unmeasured))
    }
  }

  spec listed = doubts
  doubts.parallel_chunks(measurements_per_job, (start, edit job) => {
    invariant every k, (i, crossing) in doubts {
      i == listed[k].0 and (k >= start or @is_measured(exits[i], crossing))
    }

    @measure(exits, edit job)
  })

  doubts
}

// Finds all the vertices before it reads any position, to give those time to arrive.
simd fn Selector.measure(self, exits: [u32], edit doubts: [(Size, Crossing)]) {
  claim every k, (i, crossing) in doubts {
    i == (old doubts)[k].0 and i < exits.size and @is_measured(exits[i], crossing)
  }

  for (i, _) in doubts { @links.prefetch(exits[i]) }
  pairs = doubts.map(((i, _)) => @facets_beside(exits[i]))

  for k, (inside, beyond) in pairs {
    invariant every j, (i, crossing) in doubts {
      i == (old doubts)[j].0 and (j >= k or @is_measured(exits[i], crossing))
    }

    doubts[k].1 = match @normal(beyond) {
      some(normal) => if @allows(@normal_inside(inside), normal) { :smooth } else { :sharp }
      none => :into_sliver
    }
  }
}

// Returns the triangles that a link leads from and to, and starts to load their positions.
inline fn Selector.facets_beside(self, link: u32) -> (Facet, Facet) {
  claim @are_beside(link, result.0, result.1)

  tip = @links.corner_in(link)
  beyond = @facet_at(triangle_of(tip))
  inside = @across(beyond, slot_of(tip))
  for vertex in beyond.vertices { @positions.prefetch(vertex) }
  for vertex in inside.vertices { @positions.prefetch(vertex) }
  (inside, beyond)
}

// Reaches the real triangles that touch an edge through the slivers beyond it, if they're smooth.
fn FaceSearch.cross_slivers(edit self, selector: Selector, entrance: Corner) {
  proved require @is_growing(selector), selector.is_entrance(@reached, entrance)
  claim @is_growing(selector) and @extends(old self)

  inside = selector.links.opposite(triangle_of(entrance), slot_of(entrance))
  facet = selector.facet_at(triangle_of(inside))
  normal = selector.normal_inside(facet)
  for stretch in selector.across_crack(facet, slot_of(inside), edit @shortcuts) {
    if selector.allows(normal, selector.normal_inside(stretch.facet)) {
      @reach(selector, facet.triangle, stretch.facet.triangle)
    }
  }
}

fn FaceSearch.reach(edit self, _selector: Selector, _from: u32, triangle: u32) {
  proved require @is_growing(_selector),
    @reached.holds(_from),
    triangle < _selector.links.triangles.size
  proved require _selector.judge().touches(_from, triangle),
    _selector.judge().measures_smooth(_from, triangle)
  claim @is_growing(_selector) and @extends(old self)

  if not @reached.add(triangle) { return }
  @queue.push(triangle | no_way_back)
  @found = proof_only(@found + [triangle | no_way_back])
  proof face_grows(_selector, old self, self, [triangle | no_way_back])
}
