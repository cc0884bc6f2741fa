// The second stage of a build, which gives each vertex a triangle of its own.
//
// Each shell is searched across its edges. The two vertices of an edge that's crossed are always
// paired already, so the triangle beyond it has at most one new vertex, and is paired with that.
// The search's order decides the triangles' numbers, so it stays on one core. Another follows it,
// and does the pairing.

import ./bits { Bits }
import ./corners {
  Corner, Vertex, at_corner, corner_at, next, next_slot, no_corner, prefetch_row, previous,
  previous_slot, slot_field, slot_of, triangle_of,
}
import ./problem { Problem }
import ./sides { is_at }

// Stands for the anchor of a vertex that no triangle uses.
pub const no_anchor = no_corner

// The search hands over the tips of about this many triangles at a time.
const stride = 1 << 14

// Returns each vertex's anchor, which is its corner in the triangle that it's paired with.
pub fn find_anchors(
  triangles: [[Vertex; 3]],
  opposites: [Corner],
  vertex_count: Size,
) -> List<Corner> fails Problem {
  claim if succeeds {
    result.size == vertex_count and is_pairing(triangles, result)
  }

  claim succeeds or fails :flat_shell(_, _)

  var anchors = List.filled(vertex_count, no_anchor), paired = Bits.new(vertex_count)
  var search = ShellSearch {
    opposites,
    visited: Bits.new(triangles.size),
    unvisited: triangles.size,
  }

  var buffers = List.filled(8, List<Corner>())
  _ = buffers.pipeline(
    triangles.size.ceil_div(stride),
    (_, edit tips) => {
      invariant search.is_orderly() and anchors.size == vertex_count
      invariant every vertex, anchor in anchors {
        anchor == no_anchor or is_at(triangles, anchor, vertex) and search.found.has(anchor)
      }

      search.go_on(edit tips)

      not tips.is_empty()
    },
    (_, edit tips) => {
      prove search.has_found(tips)
      pair_tips(triangles, tips, edit paired, edit anchors)
    },
  )

  anchors
}

// Each anchor is at its vertex, and no two are in the same triangle.
pub spec fn is_pairing(triangles: [[Vertex; 3]], anchors: [Corner]) -> Bool {
  every vertex, anchor in anchors {
    anchor == no_anchor
      or is_at(triangles, anchor, vertex) and every earlier in 0..vertex {
        anchors[earlier] == no_anchor or triangle_of(anchors[earlier]) != triangle_of(anchor)
      }
  }
}

// A triangle's tip is the corner that faces the edge it was entered by. Those of the triangles that
// wait their turn are at `head..tail` in the queue, and still count as unvisited.
type ShellSearch {
  opposites: [Corner],
  visited: Bits,
  unvisited: Size,
  seed: u32 = 0,
  queue: List<Corner> = [],
  head: Size = 0,
  tail: Size = 0,
  found: ProofOnly<List<Corner>> = proof_only([]),  // Every tip so far, whether or not it's queued.
}

// No triangle is found twice.
spec fn ShellSearch.is_orderly(self) -> Bool {
  @head <= @tail <= @queue.size
    and @found.all_distinct(tip => triangle_of(tip))
    and (every tip in @found { @visited.holds(triangle_of(tip)) })
    and every at in @head..@tail { @found.has(@queue[at]) }
}

const batch_size = 4096

// How many triangles ahead of its turn each one is prefetched.
const lookahead = 48

// Replaces `tips` with those of the next stride of triangles.
fn ShellSearch.go_on(edit self, edit tips: List<Corner>) fails Problem {
  spec was_orderly = (old self).is_orderly()
  claim if succeeds and was_orderly {
    @is_orderly() and @has_found(old @found) and @has_found(tips)
  }

  claim succeeds or fails :flat_shell(_, _)

  tips.clear()
  while tips.size < min(stride, @unvisited) {
    invariant if was_orderly {
      @is_orderly() and @has_found(old @found) and @has_found(tips)
    }

    if @head == @tail { tips.extend(@start_shell()) }
    @take_batch(edit tips)
  }

  @unvisited -= tips.size
}

spec fn ShellSearch.has_found(self, tips: [Corner]) -> Bool {
  every tip in tips { @found.has(tip) }
}

// Moves a batch from the queue to `tips`, and queues the new triangles beyond those.
inline fn ShellSearch.take_batch(edit self, edit tips: List<Corner>) {
  claim if (old self).is_orderly() and (old self).has_found(old tips) {
    @is_orderly() and @has_found(old @found) and @has_found(tips)
  }

  if @head > @tail - @head {
    @queue.copy_items(@head, 0, @tail - @head)
    (@head, @tail) = (0, @tail - @head)
  }

  count = min(@tail - @head, batch_size)
  tips.extend(@queue[@head..@head + count])
  @queue.grow_to(@tail + 2 * count, 0)
  edit entrances = @queue[@tail..@tail + 2 * count]
  find_entrances(@opposites, tips.last_items(count), edit entrances)
  new_count = @visited.add_triangles(edit entrances)
  @found = proof_only(@found + entrances[..new_count])
  @tail += new_count
  @head += count
}

// A shell's first triangle has three new vertices, so two of them take its neighbors. Those three
// triangles form a disk, which can't cut the rest of the shell in two. Only a shell of two
// triangles lacks them, and it has too few for any pairing. This queues the third neighbor, and
// returns the three anchors.
fn ShellSearch.start_shell(edit self) -> [Corner; 3] fails Problem {
  claim if succeeds and (old self).is_orderly() {
    @is_orderly() and @has_found(old @found) and @has_found(result)
  }

  claim succeeds or fails :flat_shell(_, _)

  var seed = @seed
  while @visited.has(seed) { seed += 1 }
  @seed = seed
  across = @opposites.chunk(@seed, 3)
  (first, second, third) = (corner_at(@seed, 0), next(across[2]), previous(across[1]))
  if triangle_of(second) == triangle_of(third) { fail :flat_shell(@seed, triangle_of(second)) }

  @visited.add(@seed)
  new_count = @visited.add(triangle_of(second))
    + @visited.add(triangle_of(third))
    + @visited.add(triangle_of(across[0]))
  if new_count < 3 { panic("a shell is searched all at once") }

  @found = proof_only(@found + [first, second, third, across[0]])
  @queue.grow_to(1, 0)
  (@queue[0], @head, @tail) = (across[0], 0, 1)
  [first, second, third]
}

// Lists the opposites of the two corners that follow each tip.
simd fn find_entrances(opposites: [Corner], tips: [Corner], edit entrances: [Corner]) {
  require entrances.size == 2 * tips.size

  for tip in tips.first_items(lookahead) { prefetch_row(opposites, triangle_of(tip)) }
  for i, tip in tips {
    if i + lookahead < tips.size { prefetch_row(opposites, triangle_of(tips[i + lookahead])) }
    first = 3 * Int(triangle_of(tip))
    entrances[2 * i] = opposites[first + next_slot(slot_of(tip))]
    entrances[2 * i + 1] = opposites[first + previous_slot(slot_of(tip))]
  }
}

// Pairs each tip's vertex with its triangle, if it's new. Each step has a loop of its own, so that
// it can prefetch far ahead.
simd fn pair_tips(
  triangles: [[Vertex; 3]],
  tips: [Corner],
  edit paired: Bits,
  edit anchors: [Corner],
) {
  claim every vertex, anchor in anchors {
    anchor == (old anchors)[vertex] or is_at(triangles, anchor, vertex) and tips.has(anchor)
  }

  var found = List.filled(tips.size, (Vertex(0), Corner(0)))
  for i, tip in tips {
    invariant every (vertex, each) in found[..i] {
      is_at(triangles, each, vertex) and tips.has(each)
    }

    if i + lookahead < tips.size {
      upcoming = tips[i + lookahead]
      triangles[triangle_of(upcoming)].prefetch(slot_field(upcoming))
    }

    found[i] = (at_corner(triangles, tip), tip)
  }

  var count = 0
  for i in 0..found.size {
    invariant every (vertex, tip) in found { is_at(triangles, tip, vertex) and tips.has(tip) }

    if i + lookahead < found.size { paired.prefetch(found[i + lookahead].0) }
    (vertex, tip) = found[i]
    found[count] = (vertex, tip)
    count += paired.add(vertex)
  }

  new = found[..count]
  for i, (vertex, tip) in new {
    if i + lookahead < new.size { anchors.prefetch(new[i + lookahead].0) }
    anchors[vertex] = tip
  }
}
