// Why each triangle gets a place of its own, and its links get there.

part of sorting

// Each is a corner of a different one of the triangles.
pub spec fn are_anchors(anchors: [Corner], triangle_count: Int) -> Bool {
  0 <= triangle_count <= max_triangles
    and anchors.all_distinct(anchor => triangle_of(anchor))
    and every anchor in anchors { has_slot(anchor) and triangle_of(anchor) < triangle_count }
}

pub spec fn are_destinations(anchors: [Corner], destinations: [Corner]) -> Bool {
  are_anchors(anchors, destinations.size) and every triangle, destination in destinations {
    is_destination(anchors, triangle, destination)
  }
}

// The side that this one becomes in the sort.
pub spec fn moved_side(destinations: [Corner], s: Int) -> Int {
  claim result >= 0

  destination = destinations.get(s / 3) else return 0
  3 * Int(triangle_of(destination)) + (Int(slot_field(destination)) + s.abs()) % 3
}

spec fn is_paired(anchors: [Corner], triangle: Int) -> Bool {
  opaque
  any anchor in anchors { triangle_of(anchor) == triangle }
}

spec fn unpaired_before(anchors: [Corner], end: Int) -> Int {
  opaque

  decreases end
  claim 0 <= result <= max(end, 0)

  if end <= 0 {
    0
  } else {
    unpaired_before(anchors, end - 1) + Int(not is_paired(anchors, end - 1))
  }
}

spec fn paired_before(anchors: [Corner], end: Int) -> Int {
  anchors.count(anchor => triangle_of(anchor) < end)
}

proof fn unpaired_steps(anchors: [Corner], t: Int) {
  require t >= 0
  claim unpaired_before(anchors, t + 1)
    == unpaired_before(anchors, t) + Int(not is_paired(anchors, t))
}

proof fn unpaired_grows(anchors: [Corner], start: Int, end: Int) {
  require 0 <= start <= end

  about unpaired_before(anchors, start), unpaired_before(anchors, end)

  decreases end

  claim unpaired_before(anchors, start) <= unpaired_before(anchors, end)
  claim if start < end and not is_paired(anchors, start) {
    unpaired_before(anchors, start) < unpaired_before(anchors, end)
  }

  if start < end { unpaired_grows(anchors, start, end - 1) }
}

proof fn all_paired(anchors: [Corner], start: Int, end: Int) {
  require 0 <= start <= end, every t in start..end { is_paired(anchors, t) }
  decreases end
  claim unpaired_before(anchors, start) == unpaired_before(anchors, end)

  if start < end { all_paired(anchors, start, end - 1) }
}

proof fn each_is_paired_or_not(anchors: [Corner], end: Int) {
  require anchors.all_distinct(anchor => triangle_of(anchor)), end >= 0
  decreases end
  claim paired_before(anchors, end) + unpaired_before(anchors, end) == end

  if end > 0 { each_is_paired_or_not(anchors, end - 1) }
}

proof fn triangles_add_up(anchors: [Corner], triangle_count: Int, end: Int) {
  require are_anchors(anchors, triangle_count), 0 <= end <= triangle_count
  claim paired_before(anchors, end) + unpaired_before(anchors, end) == end
  claim anchors.size + unpaired_before(anchors, end) <= triangle_count
  claim anchors.size + unpaired_before(anchors, triangle_count) == triangle_count

  each_is_paired_or_not(anchors, triangle_count)
}

pub proof fn destinations_are_a_shuffle(anchors: [Corner], destinations: [Corner]) {
  require are_destinations(anchors, destinations)
  claim anchors.size + unpaired_before(anchors, destinations.size) == destinations.size
  claim every destination in destinations {
    has_slot(destination) and triangle_of(destination) < destinations.size
  }

  claim destinations.all_distinct(destination => triangle_of(destination))

  triangles_add_up(anchors, destinations.size, 0)
}

// Of the triangles from `start`, those of the anchors before `end` have their destinations.
spec fn is_decided(anchors: [Corner], start: Int, part: [Corner], end: Int) -> Bool {
  end <= anchors.size
    and (every i, destination in part {
      destination == undecided
        or is_paired(anchors, start + i) and is_destination(anchors, start + i, destination)
    })
    and every v in 0..end {
      if start <= triangle_of(anchors[v]) < start + part.size {
        part[triangle_of(anchors[v]) - start] != undecided
      }
    }
}

// `own` has the places before `end` of the anchors that are in this part.
spec fn is_selection(batch: [Corner], start: Int, size: Int, own: [u32], end: Int) -> Bool {
  end <= batch.size
    and (every i in own { i < end and start <= triangle_of(batch[i]) < start + size })
    and every i in 0..end {
      if start <= triangle_of(batch[i]) < start + size {
        any each in own { each == i }
      }
    }
}

// The mask has a bit for each unpaired triangle from `base`, apart from those before `passed`.
spec fn is_left(anchors: [Corner], base: Int, passed: Int, end: Int, mask: u64) -> Bool {
  every k in 0..64 {
    has_bit(mask, k) == (k >= passed and base + k < end and not is_paired(anchors, base + k))
  }
}

spec fn is_mask(anchors: [Corner], base: Int, end: Int, mask: u64) -> Bool {
  is_left(anchors, base, 0, end, mask)
}

spec fn are_masks(anchors: [Corner], first: Int, end: Int, masks: [u64]) -> Bool {
  first <= end
    and masks.size == (end - first + 63) / 64
    and every i, mask in masks { is_mask(anchors, first + 64 * i, end, mask) }
}

spec fn is_job(anchors: [Corner], triangle_count: Int, k: Int, job: Unpaired) -> Bool {
  opaque
  (first, end) = (k * triangles_per_job, min((k + 1) * triangles_per_job, triangle_count))
  are_masks(anchors, first, end, job.masks)
    and job.count == unpaired_before(anchors, end) - unpaired_before(anchors, first)
}

spec fn are_unpaired(anchors: [Corner], triangle_count: Int, unpaired: [Unpaired]) -> Bool {
  unpaired.size == (triangle_count + triangles_per_job - 1) / triangles_per_job
    and every k, job in unpaired { is_job(anchors, triangle_count, k, job) }
}

proof fn mask_steps(anchors: [Corner], base: Int, k: Int, mask: u64) {
  require base >= 0, 0 <= k < 64, is_mask(anchors, base, base + k, mask)

  spec longer = mask | (u64(not is_paired(anchors, base + k)) << k)
  claim is_mask(anchors, base, base + k + 1, longer)
  claim longer.count_ones() - mask.count_ones()
    == unpaired_before(anchors, base + k + 1) - unpaired_before(anchors, base + k)

  unpaired_steps(anchors, base + k)
  new_bit_counts(mask, k)
}

proof fn new_bit_counts(mask: u64, k: Int) {
  require 0 <= k < 64, not has_bit(mask, k)
  claim (mask | (u64(1) << k)).count_ones() == mask.count_ones() + 1
}

proof fn lowest_bit(mask: u64) {
  require mask != 0

  spec lowest = mask.trailing_zeros()
  claim lowest < 64 and has_bit(mask, lowest)
  claim every k in 0..64 {
    if k < lowest { not has_bit(mask, k) }
  }

  claim every k in 0..64 {
    has_bit(mask & u64(mask - 1), k) == (has_bit(mask, k) and k != lowest)
  }
}

proof fn lowest_is_next(anchors: [Corner], base: Int, passed: Int, end: Int, left: u64) {
  require base >= 0, 0 <= passed <= 64, left != 0, is_left(anchors, base, passed, end, left)

  spec lowest = left.trailing_zeros()
  claim passed <= lowest < 64 and base + lowest < end and not is_paired(anchors, base + lowest)
  claim every t in base + passed..base + lowest { is_paired(anchors, t) }
  claim unpaired_before(anchors, base + lowest) == unpaired_before(anchors, base + passed)
  claim unpaired_before(anchors, base + lowest + 1) == unpaired_before(anchors, base + passed) + 1
  claim is_left(anchors, base, lowest + 1, end, left & u64(left - 1))

  lowest_bit(left)

  all_paired(anchors, base + passed, base + lowest)
}

// Row i of `sorted` is the anchor's triangle's, starting from the anchor.
spec fn is_row(opposites: [Corner], anchor: Corner, sorted: [u32], i: Int) -> Bool {
  has_row(opposites, triangle_of(anchor), slot_field(anchor), sorted, i)
}

spec fn has_row(opposites: [Corner], triangle: Int, slot: Int, sorted: [u32], i: Int) -> Bool {
  0 <= i
    and 3 * i + 3 <= sorted.size
    and 0 <= triangle
    and 0 <= slot
    and 3 * triangle + 3 <= opposites.size
    and sorted[3 * i] == opposites[3 * triangle + slot % 3]
    and sorted[3 * i + 1] == opposites[3 * triangle + (slot + 1) % 3]
    and sorted[3 * i + 2] == opposites[3 * triangle + (slot + 2) % 3]
}

spec fn has_unpaired_rows(
  opposites: [Corner],
  anchors: [Corner],
  first: Int,
  end: Int,
  sorted: [u32],
) -> Bool {
  every t in first..end {
    is_paired(anchors, t)
      or has_row(
        opposites,
        t - first,
        0,
        sorted,
        unpaired_before(anchors, t) - unpaired_before(anchors, first),
      )
  }
}

// The first of the sorted triangles that a job copies.
spec fn job_start(anchors: [Corner], triangle_count: Int, job: Int) -> Int {
  paired_jobs = (anchors.size + triangles_per_job - 1) / triangles_per_job
  if job < paired_jobs { return job * triangles_per_job }
  anchors.size
    + unpaired_before(anchors, min((job - paired_jobs) * triangles_per_job, triangle_count))
}

// The sorted triangles before `end` have their links.
spec fn is_copied(opposites: [Corner], destinations: [Corner], sorted: [u32], end: Int) -> Bool {
  every t, destination in destinations {
    if triangle_of(destination) < end {
      has_row(opposites, t, 3 - Int(slot_field(destination)), sorted, triangle_of(destination))
    }
  }
}

proof fn paired_job_copies(
  opposites: [Corner],
  anchors: [Corner],
  destinations: [Corner],
  before: [u32],
  sorted: [u32],
  start: Int,
  end: Int,
) {
  require are_destinations(anchors, destinations), is_copied(opposites, destinations, before, start)
  require 0 <= start <= end <= anchors.size, 3 * end <= sorted.size, sorted.size == before.size
  require every at in 0..3 * start { sorted[at] == before[at] }
  require every i, anchor in anchors[start..end] {
    is_row(opposites, anchor, sorted[3 * start..3 * end], i)
  }

  claim is_copied(opposites, destinations, sorted, end)
}

proof fn unpaired_job_copies(
  opposites: [Corner],
  anchors: [Corner],
  destinations: [Corner],
  before: [u32],
  sorted: [u32],
  first: Int,
  last: Int,
) {
  spec start = anchors.size + unpaired_before(anchors, first)
  spec end = anchors.size + unpaired_before(anchors, last)

  require are_destinations(anchors, destinations), is_copied(opposites, destinations, before, start)
  require 0 <= first <= last <= destinations.size,
    start <= end,
    opposites.size == 3 * destinations.size
  require 3 * end <= sorted.size, sorted.size == before.size
  require every at in 0..3 * start { sorted[at] == before[at] }
  require has_unpaired_rows(
    opposites[3 * first..3 * last],
    anchors,
    first,
    last,
    sorted[3 * start..3 * end],
  )

  claim is_copied(opposites, destinations, sorted, end)
}
