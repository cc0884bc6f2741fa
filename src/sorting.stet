// The third stage of a build, which moves the paired triangles to the front, in the order of their
// vertices. Each is rotated so that its anchor comes first. The rest keep their order.

import parallel
import ./corners {
  Corner, Slot, corner_at, next_slot, previous_slot, prefetch_row, slot_of, triangle_of,
}
import ./jobs
import ./sharpness { Grade, grade_shift }

const triangles_per_job = 1 << 14

// How many items ahead of its turn each one is prefetched.
const lookahead = 48

// Returns the links of the sorted triangles, given the anchors of the vertices that are in use. A
// link is an opposite, with as much of its edge's grade as fits outside the mask.
pub fn sort_by_anchor(
  take opposites: List<Corner>,
  anchors: [Corner],
  take grades: List<Grade>,
  corner_mask: u32,
) -> List<u32> {
  unpaired = rename_corners(edit opposites, anchors, take grades, corner_mask)

  var bounds =
    List.filled_by(anchors.size.ceil_div(triangles_per_job), job => job * triangles_per_job)
  paired_jobs = bounds.size
  bounds.push(anchors.size)
  for job in unpaired { bounds.push(bounds[bounds.size - 1] + job.count) }

  var sorted = List.filled(opposites.size, u32(0))
  jobs.each_part(edit sorted, bounds.map(bound => 3 * bound), (job, edit part) => {
    if job < paired_jobs {
      copy_paired(opposites, anchors[bounds[job]..bounds[job + 1]], edit part)
    } else {
      k = job - paired_jobs
      copy_unpaired(opposites.chunk_up_to(k, 3 * triangles_per_job), unpaired[k].masks, edit part)
    }
  })

  sorted
}

// Has a bit for each of a job's triangles, which is set if it isn't paired.
type Unpaired { masks: List<u64>, count: Size }

// Gives each opposite the number that it will have after the sort.
fn rename_corners(
  edit opposites: [Corner],
  anchors: [Corner],
  take grades: List<Grade>,
  corner_mask: u32,
) -> List<Unpaired> {
  destinations = find_destinations(opposites.size / 3, anchors)
  opposites.parallel_chunks(3 * triangles_per_job, (start, edit job) => {
    rename(edit job, destinations, grades[start..start + job.size], corner_mask)
  })

  parallel.filled_by(destinations.size.ceil_div(triangles_per_job), job => {
    find_unpaired(destinations.chunk_up_to(job, triangles_per_job), u32(anchors.size))
  })
}

simd fn rename(edit corners: [Corner], destinations: [Corner], grades: [Grade], corner_mask: u32) {
  require grades.size == corners.size

  for i in 0..corners.size {
    if i + lookahead < corners.size { destinations.prefetch(triangle_of(corners[i + lookahead])) }
    corners[i] = moved(destinations, corners[i])
  }

  for i, edit corner in corners {
    corner |= u32((u64(grades[i]) << grade_shift) & u64(~corner_mask))
  }
}

// Returns what a corner becomes in the sort.
inline fn moved(destinations: [Corner], corner: Corner) -> Corner {
  // A triangle's corners stay together, and are rotated but never mirrored.
  claim triangle_of(result) == triangle_of(destinations[triangle_of(corner)])
  claim result >> 30 == ((destinations[triangle_of(corner)] >> 30) + (corner >> 30)) % 3
  require corner >> 30 < 3

  // The slots add up in the top bits. Taking 3 from them wraps round unless they've reached it.
  sum = u64(destinations[triangle_of(corner)]) + u64(corner & (3 << 30))
  u32.wrap(min(sum, sum -% (3 << 30)))
}

simd fn find_unpaired(destinations: [Corner], paired_count: u32) -> Unpaired {
  var masks = List.filled(destinations.size.ceil_div(64), u64(0))
  for i, edit mask in masks {
    var found: u64 = 0
    for k, destination in destinations.chunk_up_to(i, 64) {
      found |= u64(triangle_of(destination) >= paired_count) << k
    }

    mask = found
  }

  Unpaired { count: masks.sum(mask => mask.count_ones()), masks }
}

// No corner has a fourth slot.
const undecided: Corner = 0xffff_ffff

// Returns where each triangle's first corner goes, which gives both its new place and its rotation.
fn find_destinations(triangle_count: Size, anchors: [Corner]) -> List<Corner> {
  // A job can only write to its own triangles, and reads all the anchors to find theirs. So there
  // are only a few jobs.
  var destinations = List.filled(triangle_count, u32(0))
  destinations.parallel_chunks(
    max(triangle_count.ceil_div(4), triangles_per_job),
    (start, edit part) => { decide_part(u32(start), edit part, anchors) },
  )

  destinations
}

// Where a triangle's first corner ends up, given the slot of the anchor that takes its place.
const first_slots: [Slot; 3] = [0, 2, 1]

simd fn decide_part(start: u32, edit part: [Corner], anchors: [Corner]) {
  part.fill(undecided)
  size = u32(part.size)
  var paired_earlier = 0, own = [u32(0); 256]
  for first in 0..anchors.size by 256 {
    batch = anchors[first..min(first + 256, anchors.size)]
    var count = 0
    paired_earlier += batch.count(anchor => triangle_of(anchor) < start)
    for i, anchor in batch {
      own[count] = u32(i)
      count += Int(triangle_of(anchor) -% start < size)
    }

    for i in own[..count] { part.prefetch(triangle_of(batch[i]) - start) }
    for i in own[..count] {
      anchor = batch[i]
      part[triangle_of(anchor) - start] = corner_at(u32(first + i), first_slots[slot_of(anchor)])
    }
  }

  // The other triangles follow all the paired ones. `undecided` has every bit set, so flipping the
  // right ones gives it its number without a branch.
  var free = u32(anchors.size + start - paired_earlier)
  for edit destination in part {
    is_free = destination == undecided
    destination = destination ^ ((u32(0) -% u32(is_free)) & ~free)
    free += u32(is_free)
  }
}

simd fn copy_paired(opposites: [Corner], anchors: [Corner], edit sorted: [u32]) {
  require sorted.size == 3 * anchors.size

  for i, anchor in anchors {
    if anchors.get(i + lookahead) is some(upcoming) {
      prefetch_row(opposites, triangle_of(upcoming))
    }

    (first, slot) = (3 * Int(triangle_of(anchor)), slot_of(anchor))
    sorted[3 * i] = opposites[first + slot]
    sorted[3 * i + 1] = opposites[first + next_slot(slot)]
    sorted[3 * i + 2] = opposites[first + previous_slot(slot)]
  }
}

simd fn copy_unpaired(opposites: [Corner], masks: [u64], edit sorted: [u32]) {
  var count = 0
  for i, mask in masks {
    var left = mask
    while left != 0 {
      first = 3 * (64 * i + left.trailing_zeros())
      sorted.chunk(count, 3).copy_from(opposites[first..first + 3])
      count += 1
      left &= left - 1
    }
  }
}
