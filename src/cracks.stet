// Exporters close cracks with slivers, whose corners are almost in line. Stopping at one could cut
// a face in two, and spreading freely through them could leak along a sharp edge. So this follows
// an edge through the slivers, to the real triangles that touch some length of it.

part of selection

// A sliver's edges are within a degree of each other, so an axis that one of them runs along orders
// its vertices exactly. It's negated if need be, to rise along the edge that's being followed.
type Line { axis: Axis, is_negated: Bool }

fn Line.place(self, position: Vec3<F32>) -> F32 {
  if @is_negated { -position.component(@axis) } else { position.component(@axis) }
}

// From `low` to `high` along the line, the edge has been followed as far as this facet. It came in
// by the edge that the tip faces.
type Stretch { facet: Facet, tip: Corner, low: F32, high: F32 }

// Thousands of edges may be followed through the same thousands of slivers, as in a fan. So the
// slivers have levels, like the nodes of a skip list. One above level 0 has a shortcut, which is
// the stretches that lead from it to the next slivers of its own level or higher. That's worked out
// when a click first needs it, and kept by the sliver's number and the line. It doesn't depend on
// what was clicked.
type Shortcuts = Map<(u32, Line), List<Stretch>>

// Higher than any sliver's level.
const top_level = 11

// About one in eight of the slivers that reach a level also reach the next. They're picked by a
// hash, which changes how long a click takes but not its answer.
fn level_of(sliver: u32) -> Size {
  claim result < top_level

  mixed = (sliver +% 1) *% 0x9e37_79b1
  ((mixed ^ (mixed >> 16)) *% 0x85eb_ca6b).leading_zeros() / 3
}

// Returns the real triangles beyond the edge that a facet's corner i faces, in order along it.
fn Selector.across_crack(self, facet: Facet, i: Slot, edit shortcuts: Shortcuts) -> List<Stretch> {
  proved require @is_facet(facet), @are_shortcuts(shortcuts)
  claim @are_touched(facet.triangle, result) and @are_shortcuts(shortcuts)

  own_axis = @axis_facing(facet, i)
  var ends = @follow_edge(facet, i, own_axis, edit shortcuts)

  // A crack isn't quite straight, so two axes may disagree on whether edges overlap. An edge that
  // has another axis has to be found by that too, or a face could spread to it and not back.
  for axis in 0..3 {
    if axis == own_axis or not ends.any(end => @axis_of(end) == axis) { continue }
    tips = Set.of(@follow_edge(facet, i, axis, edit shortcuts).map(end => end.tip))
    ends.retain(end => @axis_of(end) != axis or tips.has(end.tip))
  }

  ends
}

fn Selector.edge_facing(self, facet: Facet, i: Slot) -> (Vec3<F32>, Vec3<F32>) {
  (@positions[facet.vertices[(i + 1) % 3]], @positions[facet.vertices[(i + 2) % 3]])
}

fn Selector.axis_facing(self, facet: Facet, i: Slot) -> Axis {
  (from, to) = @edge_facing(facet, i)
  axis_along(from, to)
}

fn Selector.axis_of(self, stretch: Stretch) -> Axis {
  @axis_facing(stretch.facet, slot_of(stretch.tip))
}

// Follows the edge that a facet's corner i faces, keeping to the same places on one axis. That
// takes the same way through the slivers from either side.
fn Selector.follow_edge(
  self,
  facet: Facet,
  i: Slot,
  axis: Axis,
  edit shortcuts: Shortcuts,
) -> List<Stretch> {
  proved require @is_facet(facet), @are_shortcuts(shortcuts)
  claim @are_touched(facet.triangle, result) and @are_shortcuts(shortcuts)

  (from, to) = @edge_facing(facet, i)
  line = Line { axis, is_negated: to.component(axis) < from.component(axis) }
  whole = @stretch_across(facet, i, line.place(from), line.place(to)) else return []
  @follow(line, [whole], top_level, edit shortcuts, proof_only(facet.triangle))
}

// Returns none if the stretch would have no length.
inline fn Selector.stretch_across(self, facet: Facet, i: Slot, low: F32, high: F32) -> Stretch? {
  proved require @is_facet(facet)
  claim if result is some(stretch) { @are_touched(facet.triangle, [stretch]) }

  if low >= high { return none }
  proof neighbor_touches(self, facet, i)
  Stretch { facet: @across(facet, i), tip: @links.opposite(facet.triangle, i), low, high }
}

// Follows each stretch to a real triangle, or to a sliver of this level or higher. At any point of
// the line, a sliver has one edge that leads in and one that leads out. So a stretch can only come
// back to the triangle that it started from, which stops it.
fn Selector.follow(
  self,
  line: Line,
  take stretches: List<Stretch>,
  level: Size,
  edit shortcuts: Shortcuts,
  start: ProofOnly<u32>,
) -> List<Stretch> {
  proved require @are_touched(start, stretches), @are_shortcuts(shortcuts)
  claim @are_touched(start, result) and @are_shortcuts(shortcuts)

  var pending = stretches, ends = List<Stretch>()
  while pending.pop() is some(stretch) {
    // Each stretch has only been followed through slivers.
    invariant @are_touched(start, pending) and @are_touched(start, ends)

    own_level = level_of(stretch.facet.triangle)
    if own_level >= level or @normal(stretch.facet) is not none {
      ends.push(stretch)
      continue
    }

    onward = if own_level == 0 {
      @pass_sliver(line, stretch)
    } else {
      // allow(may-not-terminate): each call of `follow` from there has a lower level.
      @take_shortcut(line, stretch, edit shortcuts)
    }

    proof stretches_go_on(self, start, stretch.facet.triangle, onward)
    pending.extend(onward)
  }

  ends.sort_by(end => end.low)
  ends
}

// Returns the part of a sliver's shortcut that lies within a stretch.
fn Selector.take_shortcut(
  self,
  line: Line,
  stretch: Stretch,
  edit shortcuts: Shortcuts,
) -> List<Stretch> {
  proved require @is_facet(stretch.facet), @are_shortcuts(shortcuts)
  claim @are_touched(stretch.facet.triangle, result) and @are_shortcuts(shortcuts)

  Stretch { facet, low, high, .. } = stretch
  key = (facet.triangle, line)
  if not shortcuts.has(key) {
    exits = @pass_sliver(line, Stretch { ..stretch, low: -F32.infinity(), high: F32.infinity() })
    found =
      @follow(line, exits, level_of(facet.triangle), edit shortcuts, proof_only(facet.triangle))
    shortcuts[key] = found
  }

  all = shortcuts.get(key) else panic("it has been added")
  first = all.partition_point(each => each.high <= low)
  end = all.partition_point(each => each.low < high)
  all[first..end].map(each => Stretch {
    ..each,
    low: max(low, each.low),
    high: min(high, each.high),
  })
}

// Returns the one or two stretches that lead out of a sliver.
fn Selector.pass_sliver(self, line: Line, stretch: Stretch) -> List<Stretch> {
  proved require @is_facet(stretch.facet)
  claim @are_touched(stretch.facet.triangle, result)

  sliver = stretch.facet
  [a, b, c] = sliver.vertices
  places = [line.place(@positions[a]), line.place(@positions[b]), line.place(@positions[c])]
  var onward = List<Stretch>()
  for i in 0..3 {
    (low, high) = (max(stretch.low, places[(i + 1) % 3]), min(stretch.high, places[(i + 2) % 3]))
    onward.push(@stretch_across(sliver, i, low, high) else continue)
  }

  onward
}
