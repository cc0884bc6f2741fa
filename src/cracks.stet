// Exporters close cracks with slivers, which are triangles with no area. Stopping at one could cut
// a face in two, and spreading freely through them could leak along a sharp edge. So this follows
// an edge through the slivers, to the real triangles that touch some length of it.

part of selection

import arrays

// A crack's slivers all lie on one line, so one coordinate orders their vertices exactly. It's
// negated if need be, to rise along the edge that's being followed.
type Line { axis: Axis, is_negated: Bool }

// Any two points of a line give the same axis.
fn Line.new(from: Vec3<F32>, to: Vec3<F32>) -> Line {
  axis: Axis = if from.x != to.x { 0 } else if from.y != to.y { 1 } else { 2 }
  Line { axis, is_negated: to.component(axis) < from.component(axis) }
}

fn Line.place(self, position: Vec3<F32>) -> F32 {
  if @is_negated { -position.component(@axis) } else { position.component(@axis) }
}

// From `low` to `high` along the line, the edge has been followed as far as this facet.
type Stretch { facet: Facet, low: F32, high: F32 }

// Returns the real triangles beyond the edge that a facet's corner i faces, in order along it.
fn Click.across_crack(self, facet: Facet, i: Slot) -> List<Stretch> {
  proved require @is_facet(facet)
  claim @are_touched(facet.triangle, result)

  (from, to) = (@positions[facet.vertices[(i + 1) % 3]], @positions[facet.vertices[(i + 2) % 3]])
  line = Line.new(from, to)
  proof neighbor_touches(self, facet, i)
  whole = Stretch { facet: @across(facet, i), low: line.place(from), high: line.place(to) }
  @follow(line, [whole], proof_only(facet.triangle))
}

// At any point of the line, a sliver has one edge that leads in and one that leads out. So no
// stretch can come back to a sliver that it has passed.
fn Click.follow(
  self,
  line: Line,
  take stretches: List<Stretch>,
  start: ProofOnly<u32>,
) -> List<Stretch> {
  proved require @are_touched(start, stretches)
  claim @are_touched(start, result)

  var pending = stretches, ends = List<Stretch>()
  while pending.pop() is some(stretch) {
    invariant @are_touched(start, pending) and @are_touched(start, ends)

    if @normal(stretch.facet) is not none {
      ends.push(stretch)
      continue
    }

    onward = @pass_sliver(line, stretch)
    proof stretches_go_on(self, start, stretch.facet.triangle, onward)
    pending.extend(onward)
  }

  ends.sort_by(end => end.low)
  ends
}

// Returns the one or two stretches that lead out of a sliver.
fn Click.pass_sliver(self, line: Line, stretch: Stretch) -> List<Stretch> {
  proved require @is_facet(stretch.facet)
  claim @are_touched(stretch.facet.triangle, result)

  sliver = stretch.facet
  places = arrays.map(sliver.vertices, vertex => line.place(@positions[vertex]))
  var onward = List<Stretch>()
  for i in 0..3 {
    invariant @are_touched(sliver.triangle, onward)

    proof neighbor_touches(self, sliver, i)
    (low, high) = (max(stretch.low, places[(i + 1) % 3]), min(stretch.high, places[(i + 2) % 3]))
    if low < high {
      onward.push(Stretch { facet: @across(sliver, i), low, high })
    }
  }

  onward
}
