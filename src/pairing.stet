// The second stage of a build, which gives each vertex a triangle of its own.
//
// Each shell is searched across its edges. The two vertices of an edge that's crossed are always
// paired already, so the triangle beyond it has at most one new vertex, and is paired with that.
// The search's order decides the triangles' numbers, so it stays on one core. Another follows it,
// and does the pairing.

import ./bits { Bits }
import ./corners {
  Corner, Vertex, at_corner, corner_at, next, next_slot, previous, previous_slot, prefetch_row,
  slot_of, triangle_of,
}
import ./problem { Problem }

// Stands for the anchor of a vertex that no triangle uses. It isn't any corner.
pub const no_anchor: Corner = 0xffff_ffff

// The search hands over the tips of about this many triangles at a time.
const stride = 1 << 14

// Returns each vertex's anchor, which is its corner in the triangle that it's paired with.
pub fn find_anchors(
  triangles: [[Vertex; 3]],
  opposites: [Corner],
  vertex_count: Size,
) -> List<Corner> fails Problem {
  var anchors = List.filled(vertex_count, no_anchor), paired = Bits.new(vertex_count)
  var search = Search { opposites, visited: Bits.new(triangles.size), unvisited: triangles.size }
  var buffers = List.filled(8, List<Corner>())
  _ = buffers.pipeline(
    triangles.size.ceil_div(stride),
    (_, edit tips) => {
      search.go_on(edit tips)
      not tips.is_empty()
    },
    (_, edit tips) => pair_tips(triangles, tips, edit paired, edit anchors),
  )

  anchors
}

// A triangle's tip is the corner that faces the edge it was entered by. Those of the triangles that
// wait their turn are at `head..tail` in the queue, and still count as unvisited.
type Search {
  opposites: [Corner],
  visited: Bits,
  unvisited: Size,
  seed: u32 = 0,
  queue: List<Corner> = [],
  head: Size = 0,
  tail: Size = 0,
}

const batch_size = 4096

// How many triangles ahead of its turn each one is prefetched.
const lookahead = 48

// Replaces `tips` with those of the next stride of triangles.
fn Search.go_on(edit self, edit tips: List<Corner>) fails Problem {
  tips.clear()
  while tips.size < min(stride, @unvisited) {
    if @head == @tail { tips.extend(@start_shell()) }
    if @head > @tail - @head {
      @queue.copy_items(@head, 0, @tail - @head)
      (@head, @tail) = (0, @tail - @head)
    }

    count = min(@tail - @head, batch_size)
    tips.extend(@queue[@head..@head + count])
    @queue.grow_to(@tail + 2 * count, 0)
    edit entrances = @queue[@tail..@tail + 2 * count]
    find_entrances(@opposites, tips.last_items(count), edit entrances)
    @tail += @visited.add_triangles(edit entrances)
    @head += count
  }

  @unvisited -= tips.size
}

// A shell's first triangle has three new vertices, so two of them take its neighbors. Those three
// triangles form a disk, which can't cut the rest of the shell in two. Only a shell of two
// triangles lacks them, and it has too few for any pairing. This queues the third neighbor, and
// returns the three anchors.
fn Search.start_shell(edit self) -> [Corner; 3] fails Problem {
  while @visited.has(@seed) { @seed += 1 }
  across = @opposites.chunk(@seed, 3)
  (second, third) = (next(across[2]), previous(across[1]))
  if triangle_of(second) == triangle_of(third) { fail :flat_shell(@seed, triangle_of(second)) }

  @visited.add(@seed)
  for corner in across { @visited.add(triangle_of(corner)) }
  @queue.grow_to(1, 0)
  (@queue[0], @head, @tail) = (across[0], 0, 1)
  [corner_at(@seed, 0), second, third]
}

// Lists the opposites of the two corners that follow each tip.
simd fn find_entrances(opposites: [Corner], tips: [Corner], edit entrances: [Corner]) {
  require entrances.size == 2 * tips.size

  for tip in tips.first_items(lookahead) { prefetch_row(opposites, triangle_of(tip)) }
  for i, tip in tips {
    if i + lookahead < tips.size { prefetch_row(opposites, triangle_of(tips[i + lookahead])) }
    first = 3 * Int(triangle_of(tip))
    entrances[2 * i] = opposites[first + next_slot(slot_of(tip))]
    entrances[2 * i + 1] = opposites[first + previous_slot(slot_of(tip))]
  }
}

// Pairs each tip's vertex with its triangle, if it's new. Each step has a loop of its own, so that
// it can prefetch far ahead.
simd fn pair_tips(
  triangles: [[Vertex; 3]],
  tips: [Corner],
  edit paired: Bits,
  edit anchors: [Corner],
) {
  var found = List.filled(tips.size, (Vertex(0), Corner(0)))
  for i, tip in tips {
    if i + lookahead < tips.size {
      upcoming = tips[i + lookahead]
      triangles[triangle_of(upcoming)].prefetch(upcoming >> 30)
    }

    found[i] = (at_corner(triangles, tip), tip)
  }

  var count = 0
  for i in 0..found.size {
    if i + lookahead < found.size { paired.prefetch(found[i + lookahead].0) }
    (vertex, tip) = found[i]
    found[count] = (vertex, tip)
    count += paired.add(vertex)
  }

  new = found[..count]
  for i, (vertex, tip) in new {
    if i + lookahead < new.size { anchors.prefetch(new[i + lookahead].0) }
    anchors[vertex] = tip
  }
}
