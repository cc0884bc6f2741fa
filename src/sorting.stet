// The third stage of a build, which moves the paired triangles to the front, in the order of their
// vertices. Each is rotated so that its anchor comes first. The rest keep their order.

part proofs/sorting

import parallel
import ./corners {
  Corner, Slot, Vertex, corner_at, has_slot, link_of, max_triangles, next_slot, no_corner,
  pack_link, prefetch_row, previous_slot, rotated_by, slot_field, slot_of, triangle_of,
}
import ./jobs
import ./sharpness { Grade }
import ./sides { is_rotation }

const triangles_per_job = 1 << 14

// How many items ahead of its turn each one is prefetched.
const lookahead = 48

// Says where a triangle's first corner goes. A paired triangle takes its anchor's place in the
// list.
pub spec fn is_destination(anchors: [Corner], triangle: Int, destination: Corner) -> Bool {
  place = triangle_of(destination)
  if is_paired(anchors, triangle) {
    place < anchors.size
      and triangle_of(anchors[place]) == triangle
      and slot_field(destination) == (3 - Int(slot_field(anchors[place]))) % 3
  } else {
    destination == anchors.size + unpaired_before(anchors, triangle) and destination < max_triangles
  }
}

// The corner that this one becomes in the sort.
pub spec fn renamed(destinations: [Corner], corner: Corner) -> Corner {
  opaque

  claim has_slot(result)
  claim if destinations.get(triangle_of(corner)) is some(destination) {
    triangle_of(result) == triangle_of(destination)
      and slot_field(result) == (slot_field(destination) + slot_field(corner)) % 3
  }

  destination = destinations.get(triangle_of(corner)) else return 0
  corner_at(triangle_of(destination), (Int(slot_field(destination)) + Int(slot_field(corner))) % 3)
}

// Each triangle has a place of its own, and its links have gone there with it.
pub spec fn is_sorted(
  opposites: [Corner],
  anchors: [Corner],
  grades: [Grade],
  corner_mask: u32,
  destinations: [Corner],
  links: [u32],
) -> Bool {
  are_destinations(anchors, destinations)
    and opposites.size == grades.size == links.size == 3 * destinations.size
    and every s in 0..opposites.size {
      moved_side(destinations, s) < links.size
        and links[moved_side(destinations, s)]
          == link_of(renamed(destinations, opposites[s]), grades[s], corner_mask)
    }
}

// Returns the links of the sorted triangles, given the anchors of the vertices that are in use.
pub fn sort_by_anchor(
  take opposites: List<Corner>,
  anchors: [Corner],
  take grades: List<Grade>,
  corner_mask: u32,
) -> (List<u32>, ProofOnly<List<Corner>>) {
  proved require opposites.size % 3 == 0, grades.size == opposites.size
  proved require are_anchors(anchors, opposites.size / 3)
  claim is_sorted(old opposites, anchors, old grades, corner_mask, result.1, result.0)

  (unpaired, destinations) = rename_corners(edit opposites, anchors, take grades, corner_mask)
  sorted = copy_rows(opposites, anchors, unpaired, destinations)
  (sorted, destinations)
}

// The order that a sort put the triangles in. Most builds never ask for it, so it's kept as the
// anchors that decided it.
pub data Order {
  anchors: List<Corner>,
  triangle_count: Size,
  destinations: ProofOnly<List<Corner>>,
}

// Sorting the given triangles into this order gives the sorted ones.
pub spec fn Order.sorts(self, given: [[Vertex; 3]], sorted: [[Vertex; 3]]) -> Bool {
  @is_valid()
    and given.size == sorted.size == @triangle_count
    and every source, destination in @destinations {
      sorted.get(triangle_of(destination)) is some(triangle)
        and is_rotation(triangle, given[source])
    }
}

pub spec fn Order.is_valid(self) -> Bool {
  @destinations.size == @triangle_count and are_destinations(@anchors, @destinations)
}

// Returns the number that each of the sorted triangles had before the sort.
pub fn Order.sources(self) -> List<u32> {
  proved require @is_valid()
  claim result.size == @triangle_count
  claim every t, source in result {
    source < @triangle_count and triangle_of(@destinations[source]) == t
  }

  claim every source, destination in @destinations {
    result.get(triangle_of(destination)) == u32(source)
  }

  destinations = find_destinations(@triangle_count, @anchors)
  prove every t, destination in destinations {
    triangle_of(destination) == triangle_of(@destinations[t])
  }

  proof destinations_are_a_shuffle(@anchors, destinations)
  proof pigeonhole_in_range(
    destinations,
    destination => triangle_of(destination),
    0,
    destinations.size,
  )
  var sources = List.filled(@triangle_count, u32(0))
  for source, destination in destinations {
    invariant every done in 0..source { sources[triangle_of(destinations[done])] == done }

    sources[triangle_of(destination)] = u32(source)
  }

  sources
}

// Copies each triangle's links to its new place.
fn copy_rows(
  opposites: [Corner],
  anchors: [Corner],
  unpaired: [Unpaired],
  destinations: ProofOnly<List<Corner>>,
) -> List<u32> {
  proved require opposites.size == 3 * destinations.size, are_destinations(anchors, destinations)
  proved require are_unpaired(anchors, destinations.size, unpaired)
  claim result.size == opposites.size
  claim every s in 0..opposites.size {
    moved_side(destinations, s) < result.size
      and result[moved_side(destinations, s)] == opposites[s]
  }

  var bounds =
    List.filled_by(anchors.size.ceil_div(triangles_per_job), job => job * triangles_per_job)
  paired_jobs = bounds.size
  bounds.push(anchors.size)
  for k, job in unpaired {
    invariant bounds.size == paired_jobs + k + 1
    invariant every j in 0..bounds.size { bounds[j] == job_start(anchors, destinations.size, j) }

    bounds.push(bounds[bounds.size - 1] + job.count)
  }

  proof destinations_are_a_shuffle(anchors, destinations)
  var sorted = List.filled(opposites.size, u32(0))
  jobs.each_part(edit sorted, bounds.map(bound => 3 * bound), (job, edit part) => {
    invariant sorted.size == opposites.size
    invariant is_copied(opposites, destinations, sorted, job_start(anchors, destinations.size, job))

    spec before = sorted
    if job < paired_jobs {
      copy_paired(opposites, anchors[bounds[job]..bounds[job + 1]], edit part)
      proof paired_job_copies(
        opposites,
        anchors,
        destinations,
        before,
        sorted,
        bounds[job],
        bounds[job + 1],
      )
    } else {
      k = job - paired_jobs
      prove is_job(anchors, destinations.size, k, unpaired[k])
      copy_unpaired(
        opposites.chunk_up_to(k, 3 * triangles_per_job),
        unpaired[k].masks,
        edit part,
        anchors,
        k * triangles_per_job,
      )
      proof unpaired_job_copies(
        opposites,
        anchors,
        destinations,
        before,
        sorted,
        k * triangles_per_job,
        min((k + 1) * triangles_per_job, destinations.size),
      )
    }
  })

  sorted
}

// Has a bit for each of a job's triangles, which is set if it isn't paired.
type Unpaired { masks: List<u64>, count: Size }

// Gives each opposite the number that it will have after the sort.
fn rename_corners(
  edit opposites: [Corner],
  anchors: [Corner],
  take grades: List<Grade>,
  corner_mask: u32,
) -> (List<Unpaired>, ProofOnly<List<Corner>>) {
  proved require opposites.size % 3 == 0,
    are_anchors(anchors, opposites.size / 3),
    grades.size == opposites.size
  claim 3 * result.1.size == opposites.size and are_destinations(anchors, result.1)
  claim are_unpaired(anchors, result.1.size, result.0)
  claim every s in 0..opposites.size {
    opposites[s] == link_of(renamed(result.1, (old opposites)[s]), (old grades)[s], corner_mask)
  }

  destinations = find_destinations(opposites.size / 3, anchors)
  opposites.parallel_chunks(3 * triangles_per_job, (start, edit job) => {
    invariant every s in 0..opposites.size {
      opposites[s]
        == if s < start {
          link_of(renamed(destinations, (old opposites)[s]), grades[s], corner_mask)
        } else {
          (old opposites)[s]
        }
    }

    rename(edit job, destinations, grades[start..start + job.size], corner_mask)
  })

  unpaired = parallel.filled_by(destinations.size.ceil_div(triangles_per_job), job => {
    find_unpaired(destinations, anchors, job)
  })

  (unpaired, proof_only(destinations))
}

simd fn rename(edit corners: [Corner], destinations: [Corner], grades: [Grade], corner_mask: u32) {
  require grades.size == corners.size
  claim every i, link in corners {
    link == link_of(renamed(destinations, (old corners)[i]), grades[i], corner_mask)
  }

  for i in 0..corners.size {
    invariant every j, corner in corners {
      corner == if j < i { renamed(destinations, (old corners)[j]) } else { (old corners)[j] }
    }

    if i + lookahead < corners.size { destinations.prefetch(triangle_of(corners[i + lookahead])) }
    corners[i] = moved(destinations, corners[i])
  }

  for i, edit corner in corners { corner = pack_link(corner, grades[i], corner_mask) }
}

// Returns what a corner becomes in the sort.
inline fn moved(destinations: [Corner], corner: Corner) -> Corner {
  // A triangle's corners stay together, and are rotated but never mirrored.
  claim triangle_of(result) == triangle_of(destinations[triangle_of(corner)])
  claim slot_field(result)
    == (slot_field(destinations[triangle_of(corner)]) + slot_field(corner)) % 3
  claim result == renamed(destinations, corner)
  require has_slot(corner)

  rotated_by(destinations[triangle_of(corner)], corner)
}

simd fn find_unpaired(all_destinations: [Corner], anchors: [Corner], job: Size) -> Unpaired {
  proved require are_destinations(anchors, all_destinations)
  claim is_job(anchors, all_destinations.size, job, result)

  (destinations, paired_count) =
    (all_destinations.chunk_up_to(job, triangles_per_job), u32(anchors.size))
  spec first = job * triangles_per_job
  prove every t, destination in destinations {
    (triangle_of(destination) >= paired_count) == not is_paired(anchors, first + t)
  }

  var masks = List.filled(destinations.size.ceil_div(64), u64(0)), count = 0
  for i, edit mask in masks {
    invariant every done in 0..i {
      is_mask(anchors, first + 64 * done, first + destinations.size, masks[done])
    }

    var found: u64 = 0
    for k, destination in destinations.chunk_up_to(i, 64) {
      invariant is_mask(anchors, first + 64 * i, first + 64 * i + k, found)
      invariant found.count_ones()
        == unpaired_before(anchors, first + 64 * i + k) - unpaired_before(anchors, first + 64 * i)

      proof mask_steps(anchors, first + 64 * i, k, found)
      found |= u64(triangle_of(destination) >= paired_count) << k
    }

    mask = found
    count += found.count_ones()
  }

  Unpaired { masks, count }
}

const undecided = no_corner

// Returns where each triangle's first corner goes, which gives both its new place and its rotation.
fn find_destinations(triangle_count: Size, anchors: [Corner]) -> List<Corner> {
  proved require are_anchors(anchors, triangle_count)
  claim result.size == triangle_count and are_destinations(anchors, result)

  // A job can only write to its own triangles, and reads all the anchors to find theirs. So there
  // are only a few jobs.
  var destinations = List.filled(triangle_count, u32(0))
  destinations.parallel_chunks(
    max(triangle_count.ceil_div(4), triangles_per_job),
    (start, edit part) => { decide_part(u32(start), edit part, anchors, triangle_count) },
  )

  destinations
}

// Where a triangle's first corner ends up, given the slot of the anchor that takes its place.
const first_slots: [Slot; 3] = [0, 2, 1]

simd fn decide_part(start: u32, edit part: [Corner], anchors: [Corner], _triangle_count: Size) {
  proved require are_anchors(anchors, _triangle_count), start + part.size <= _triangle_count
  claim every i, destination in part { is_destination(anchors, start + i, destination) }

  part.fill(undecided)
  size = u32(part.size)
  var paired_earlier = 0, own = [u32(0); 256]
  for first in 0..anchors.size by 256 {
    invariant paired_earlier == paired_before(anchors[..min(first, anchors.size)], start)

    batch = anchors[first..min(first + 256, anchors.size)]
    var count = 0
    paired_earlier += batch.count(anchor => triangle_of(anchor) < start)
    for i, anchor in batch {
      invariant 0 <= count <= i and is_selection(batch, start, size, own[..count], i)

      own[count] = u32(i)
      count += Int(triangle_of(anchor) -% start < size)
    }

    for i in own[..count] { part.prefetch(triangle_of(batch[i]) - start) }
    for k, i in own[..count] {
      invariant is_decided(anchors, start, part, first)
      invariant every done in own[..k] { part[triangle_of(batch[done]) - start] != undecided }

      anchor = batch[i]
      part[triangle_of(anchor) - start] = corner_at(u32(first + i), first_slots[slot_of(anchor)])
    }
  }

  spec decided = part
  prove every i, destination in decided {
    (destination == undecided) == not is_paired(anchors, start + i)
  }

  proof triangles_add_up(anchors, _triangle_count, start)

  // The other triangles follow all the paired ones. `undecided` has every bit set, so flipping the
  // right ones gives it its number without a branch.
  var free = u32(anchors.size + start - paired_earlier)
  for i, edit destination in part {
    invariant free == anchors.size + unpaired_before(anchors, start + i)

    is_free = destination == undecided
    destination = destination ^ ((u32(0) -% u32(is_free)) & ~free)
    prove destination == if is_free { free } else { decided[i] }
    free += u32(is_free)
  }
}

simd fn copy_paired(opposites: [Corner], anchors: [Corner], edit sorted: [u32]) {
  require sorted.size == 3 * anchors.size
  claim every i, anchor in anchors { is_row(opposites, anchor, sorted, i) }

  for i, anchor in anchors {
    if anchors.get(i + lookahead) is some(upcoming) {
      prefetch_row(opposites, triangle_of(upcoming))
    }

    (first, slot) = (3 * Int(triangle_of(anchor)), slot_of(anchor))
    sorted[3 * i] = opposites[first + slot]
    sorted[3 * i + 1] = opposites[first + next_slot(slot)]
    sorted[3 * i + 2] = opposites[first + previous_slot(slot)]
  }
}

// The job's triangles are numbered from `_first`.
simd fn copy_unpaired(
  opposites: [Corner],
  masks: [u64],
  edit sorted: [u32],
  _anchors: [Corner],
  _first: Size,
) {
  spec end = _first + opposites.size / 3
  proved require are_masks(_anchors, _first, end, masks)
  claim has_unpaired_rows(opposites, _anchors, _first, end, sorted)

  var count = 0
  for i, mask in masks {
    spec base = _first + 64 * i

    invariant count == unpaired_before(_anchors, min(base, end)) - unpaired_before(_anchors, _first)
    invariant has_unpaired_rows(opposites, _anchors, _first, min(base, end), sorted)

    var left = mask
    spec var passed = 0
    while left != 0 {
      invariant count
        == unpaired_before(_anchors, base + passed) - unpaired_before(_anchors, _first)
      invariant has_unpaired_rows(opposites, _anchors, _first, base + passed, sorted)

      proof lowest_is_next(_anchors, base, passed, end, left)
      first = 3 * (64 * i + left.trailing_zeros())
      sorted.chunk(count, 3).copy_from(opposites[first..first + 3])
      count += 1
      spec passed = left.trailing_zeros() + 1
      left &= left - 1
    }

    proof all_paired(_anchors, base + passed, min(base + 64, end))
  }
}
