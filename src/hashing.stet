// The quick way to match a range's sides, which is enough for nearly every sound mesh.

part of linking

// A rising side in a hash table. `earlier` is the one before it in its bucket, counting from 1.
type Rising { low: u32, high: u32, corner: Corner, earlier: u32 }

// Each bucket has its latest side, counting from 1.
type HashTable { bits: Int where 1 <= it <= 31, buckets: List<u32>, rising: List<Rising> }

const matched = no_corner

simd fn Sides.hash_rising(self, range: Size) -> HashTable {
  proved require @is_laid_out(), range < @range_count, @plan.awaits(range, @held)
  claim result.rising.size == @plan.count(2 * range)
  claim @plan.has_rising(range, result.rising, result.rising.size)
  claim is_chained(result.bits, result.buckets, result.rising, result.rising.size)

  count = @lane_sizes[2 * range]
  bits = min(count.bit_width() + 1, 31)
  var buckets = List.filled(1 << bits, u32(0))
  var rising = List.filled(count, Rising { low: 0, high: 0, corner: 0, earlier: 0 })
  for chunk in 0..@runs.size {
    spec done = rank(@plan.lanes, 2 * range, @plan.starts[chunk])

    invariant @plan.has_rising(range, rising, done) and is_chained(bits, buckets, rising, done)

    Batch { tags, highs, first_triangle, place } = @batch(chunk, 2 * range)
    for i, edit side in rising[place..place + tags.size] {
      invariant @plan.has_rising(range, rising, place + i)
        and is_chained(bits, buckets, rising, place + i)

      (low, high) = (low_of(tags[i]), highs[i])
      earlier = replace(edit buckets[bucket_of(low, high, bits)], u32(place + i + 1))
      side = Rising { low, high, corner: facing_corner(tags[i], first_triangle), earlier }
    }
  }

  HashTable { bits, buckets, rising }
}

// Returns the place of the latest side with these ends, or -1 if it runs out of sides or probes.
inline fn HashTable.find(
  self,
  low: u32,
  high: u32,
  edit probes_left: Int,
  built: ProofOnly<List<Rising>>,
) -> Int {
  proved require is_chained(@bits, @buckets, built, built.size), have_same_keys(@rising, built)
  claim result < 0
    or is_latest(built, result) and built[result].low == low and built[result].high == high

  bucket = bucket_of(low, high, @bits)
  prove bucket == bucket_for(low, high, @bits)
  var at = Int(@buckets[bucket]) - 1
  prove at < built.size and (at < 0 or built[at].bucket(@bits) == bucket)
  while at >= 0 and (@rising[at].high != high or @rising[at].low != low) {
    invariant at < 0
      or at < built.size
        and built[at].bucket(@bits) == bucket_for(low, high, @bits)
        and every later in at + 1..built.size {
          built[later].low != low or built[later].high != high
        }

    probes_left -= 1
    at = if probes_left < 0 { -1 } else { Int(@rising[at].earlier) - 1 }
  }

  at
}

// Matches each of a range's falling sides with a rising one. It gives up if an edge is bad, or if
// the buckets are so crowded that it could take quadratic time.
simd fn Sides.match_by_hashing(self, range: Size, edit answers: [Corner]) -> Bool {
  proved require @is_laid_out(), range < @range_count, @plan.awaits(range, @held)
  proved require answers.size == @plan.count(2 * range) + @plan.count(2 * range + 1)
  claim if result { @plan.is_answered(range, answers) }

  count = @lane_sizes[2 * range]
  if answers.size != 2 * count { return false }

  var table = @hash_rising(range), probes_left = @grain.probes_per_side * count
  built: ProofOnly<List<Rising>> = proof_only(table.rising)
  spec var partners: [Int] = []
  for chunk in 0..@runs.size {
    invariant partners.size == rank(@plan.lanes, 2 * range + 1, @plan.starts[chunk])
    invariant is_crossed_off(table.rising, built, partners)
      and @plan.has_pairs(range, built, partners, answers)

    Batch { tags, highs, first_triangle, place } = @batch(chunk, 2 * range + 1)
    for i, tag in tags {
      invariant partners.size == place + i

      at = table.find(low_of(tag), highs[i], edit probes_left, built)
      if at < 0 or table.rising[at].corner == matched { return false }
      answers[count + place + i] = replace(edit table.rising[at].corner, matched)
      answers[at] = facing_corner(tag, first_triangle)
      spec partners = partners + [at]
    }
  }

  proof pairs_answer_range(@plan, range, built, partners, answers)
  true
}

// In a mesh that's in order, edges often span the same numbers as their neighbors. This keeps those
// near in memory, and still spreads out the edges of a fan.
inline fn bucket_of(low: u32, high: u32, bits: Int) -> Int {
  Int((8 * low +% (((high -% low) *% 0x9e37_79b1) >> (32 - bits))) & ((u32(1) << bits) - 1))
}
