// Why hashing a range's sides finds their opposites.

part of linking

spec fn Plan.has_rising(self, range: Int, rising: [Rising], end: Int) -> Bool {
  end <= rising.size and every j in 0..end {
    @has_key(@member(2 * range, j), rising[j].low, rising[j].high)
      and is_facing(rising[j].corner, @member(2 * range, j))
  }
}

// Each bucket leads to all of its sides before `end`, the latest first.
spec fn is_chained(bits: Int, buckets: [u32], rising: [Rising], end: Int) -> Bool {
  1 <= bits <= 31
    and 0 <= end <= rising.size
    and (every b in 0..buckets.size {
      buckets[b] <= end and (buckets[b] == 0 or rising[buckets[b] - 1].bucket(bits) == b)
    })
    and every j in 0..end {
      0 <= rising[j].bucket(bits) < buckets.size
        and j < buckets[rising[j].bucket(bits)]
        and rising[j].earlier <= j
        and (rising[j].earlier == 0
          or rising[rising[j].earlier - 1].bucket(bits) == rising[j].bucket(bits))
        and every i in Int(rising[j].earlier)..j {
          rising[i].bucket(bits) != rising[j].bucket(bits)
        }
    }
}

spec fn Rising.bucket(self, bits: Int) -> Int { bucket_for(@low, @high, bits) }

// No proof depends on how a bucket is chosen.
spec fn bucket_for(low: u32, high: u32, bits: Int) -> Int {
  opaque
  if 1 <= bits <= 31 { bucket_of(low, high, bits) } else { 0 }
}

spec fn have_same_keys(a: [Rising], b: [Rising]) -> Bool {
  a.size == b.size and every j in 0..a.size {
    a[j].low == b[j].low and a[j].high == b[j].high and a[j].earlier == b[j].earlier
  }
}

spec fn is_latest(rising: [Rising], at: Int) -> Bool {
  0 <= at < rising.size and every later in at + 1..rising.size {
    rising[later].low != rising[at].low or rising[later].high != rising[at].high
  }
}

// `partners` has the rising side that each falling one has taken so far.
spec fn is_crossed_off(rising: [Rising], built: [Rising], partners: [Int]) -> Bool {
  have_same_keys(rising, built)
    and (every j in 0..rising.size {
      rising[j].corner == matched or rising[j].corner == built[j].corner
    })
    and (every at in partners { 0 <= at < rising.size and rising[at].corner == matched })
}

spec fn Plan.has_pairs(
  self,
  range: Int,
  built: [Rising],
  partners: [Int],
  answers: [Corner],
) -> Bool {
  answers.size == 2 * built.size
    and partners.size <= built.size
    and partners.all_distinct(at => at)
    and every j, at in partners {
      is_latest(built, at)
        and @has_key(@member(2 * range + 1, j), built[at].low, built[at].high)
        and answers[built.size + j] == built[at].corner
        and is_facing(answers[at], @member(2 * range + 1, j))
    }
}

// There are as many rising sides as falling ones, so each has been taken, and is the only one with
// its key.
proof fn pairs_answer_range(
  plan: Plan,
  range: Int,
  built: [Rising],
  partners: [Int],
  answers: [Corner],
) {
  require plan.is_valid(), range >= 0, plan.has_rising(range, built, built.size)
  require plan.has_pairs(range, built, partners, answers)
  require built.size == partners.size == plan.count(2 * range) == plan.count(2 * range + 1)
  claim plan.is_answered(range, answers)

  pigeonhole_in_range(partners, at => at, 0, built.size)
  prove every j in 0..built.size { plan.is_pair_answered(range, j, partners[j], answers) } by {
    pair_is_answered(plan, range, built, partners, answers, j)
  }

  prove every s in 0..plan.sides.size {
    if plan.lanes[s] / 2 == range {
      0 <= plan.place(s) < answers.size and is_opposite(plan.sides, s, answers[plan.place(s)])
    }
  } by {
    j = rank(plan.lanes, plan.lanes[s], s)
    if plan.lanes[s] == 2 * range {
      prove any at in partners { at == j }
    }
  }
}

spec fn Plan.is_pair_answered(self, range: Int, j: Int, at: Int, answers: [Corner]) -> Bool {
  0 <= at < answers.size
    and 0 <= @count(2 * range) + j < answers.size
    and is_opposite(@sides, @member(2 * range, at), answers[at])
    and is_opposite(@sides, @member(2 * range + 1, j), answers[@count(2 * range) + j])
}

proof fn pair_is_answered(
  plan: Plan,
  range: Int,
  built: [Rising],
  partners: [Int],
  answers: [Corner],
  j: Int,
) {
  require plan.is_valid(), range >= 0, plan.has_rising(range, built, built.size)
  require plan.has_pairs(range, built, partners, answers), 0 <= j < partners.size
  require built.size == partners.size == plan.count(2 * range) == plan.count(2 * range + 1)
  require every at in 0..built.size { is_latest(built, at) }
  claim plan.is_pair_answered(range, j, partners[j], answers)

  at = partners[j]
  (up, down) = (plan.member(2 * range, at), plan.member(2 * range + 1, j))
  key_names_side(plan, up, built[at].low, built[at].high)
  key_names_side(plan, down, built[at].low, built[at].high)
  prove every other in 0..plan.sides.size {
    if plan.sides[other] == plan.sides[up] { other == up }
  } by {
    side_is_member(plan, other)
  }

  prove every other in 0..plan.sides.size {
    if plan.sides[other] == plan.sides[down] { other == down }
  } by {
    side_is_member(plan, other)
  }
}
