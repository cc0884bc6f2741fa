// The second stage of a build, which gives each vertex a triangle of its own.
//
// Each shell is searched across its edges. The two vertices of an edge that's crossed are always
// paired already, so the triangle beyond it has at most one new vertex, and is paired with that.
// The search's order decides the triangles' numbers, so it stays on one core.

import ./bits { Bits }
import ./corners {
  Corner, Vertex, at_corner, corner_at, index_of, next, next_slot, previous, previous_slot, slot_of,
  triangle_of,
}
import ./problem { Problem }

// Stands for the anchor of a vertex that no triangle uses. It isn't any corner.
pub const no_anchor: Corner = 0xffff_ffff

// Returns each vertex's anchor, which is its corner in the triangle that it's paired with.
pub fn find_anchors(
  triangles: [[Vertex; 3]],
  opposites: [Corner],
  vertex_count: Size,
) -> List<Corner> fails Problem {
  var anchors = List.filled(vertex_count, no_anchor), paired = Bits.new(vertex_count)
  var visited = Bits.new(triangles.size), unvisited = triangles.size
  var queue = List<Corner>()
  for seed in 0..triangles.size {
    if unvisited == 0 { break }
    if visited.has(u32(seed)) { continue }

    // A shell's first triangle has three new vertices, so two of them take its neighbors. Those
    // three triangles form a disk, which can't cut the rest of the shell in two. Only a shell of
    // two triangles lacks them, and it has too few for any pairing.
    [entrance, left, right] = opposites.chunk(seed, 3) else panic("a triangle has three corners")
    (second, third) = (next(right), previous(left))
    if triangle_of(second) == triangle_of(third) { fail :flat_shell(seed, triangle_of(second)) }
    for corner in [corner_at(u32(seed), 0), second, third] {
      anchors[at_corner(triangles, corner)] = corner
      paired.add(at_corner(triangles, corner))
      unvisited -= visited.add(triangle_of(corner))
    }

    visited.add(triangle_of(entrance))
    queue.grow_to(1, 0)
    queue[0] = entrance
    var head = 0, tail = 1
    while head < tail {
      if head > tail - head {
        queue.copy_items(head, 0, tail - head)
        (head, tail) = (0, tail - head)
      }

      count = min(tail - head, batch_size)
      queue.grow_to(tail + 2 * count + lookahead, 0)
      pair_tips(triangles, queue[head..head + count + lookahead], edit paired, edit anchors)
      tail = enter_neighbors(opposites, edit queue, head, head + count, tail, edit visited)
      head += count
      unvisited -= count
    }
  }

  anchors
}

const batch_size = 256

// How many triangles ahead of its turn each one is prefetched.
const lookahead = 16

// Pairs each tip's vertex with its triangle, if it's new. The last few tips are only prefetched.
simd fn pair_tips(
  triangles: [[Vertex; 3]],
  tips: [Corner],
  edit paired: Bits,
  edit anchors: [Corner],
) {
  var found = [(u32(0), u32(0)); batch_size], count = 0
  for i in 0..tips.size - lookahead {
    triangles.prefetch(triangle_of(tips[i + lookahead]))
    vertex = at_corner(triangles, tips[i])
    found[count] = (vertex, tips[i])
    count += paired.add(vertex)
  }

  for (vertex, tip) in found[..count] { anchors[vertex] = tip }
}

// Queues the new neighbors of the triangles at `head..end`, and returns the queue's new tail.
simd fn enter_neighbors(
  opposites: [Corner],
  edit queue: [Corner],
  head: Size,
  end: Size,
  old_tail: Size,
  edit visited: Bits,
) -> Int {
  var tail = old_tail
  for i in head..end {
    opposites.prefetch(3 * Int(triangle_of(queue[i + lookahead])) + 1)
    tip = queue[i]
    first = 3 * Int(triangle_of(tip))
    for entrance in [
      opposites[first + next_slot(slot_of(tip))],
      opposites[first + previous_slot(slot_of(tip))],
    ] {
      queue[tail] = entrance
      tail += visited.add(triangle_of(entrance))
    }
  }

  tail
}
