// Why sorting a range's sides finds their opposites, or else an edge that's really bad.

part of linking

// With no problem, the range has its answers. A problem is true, and hides no open edge.
spec fn Plan.is_settled(self, range: Int, problem: Problem?, answers: [Corner]) -> Bool {
  opaque
  found = problem else return @is_answered(range, answers)
  is_bad_edge(@sides, found)
    and (found is :open_edge(_) or every s in 0..@lanes.size {
      if @lanes[s] / 2 == range { not is_lone(@sides, s) }
    })
}

spec fn Plan.lists(self, range: Int, side: Side) -> Bool {
  s = side_of(side.corner)
  has_slot(side.corner)
    and s < @sides.size
    and s < @lanes.size
    and @lanes[s] / 2 == range
    and @sides[s] == side.edge
    and @place(s) == side.place
}

// The list has each of the range's sides once.
spec fn Plan.is_list(self, range: Int, listed: [Side]) -> Bool {
  (every side in listed { @lists(range, side) and side.place < listed.size })
    and listed.all_distinct(side => side.place)
    and @is_covered(range, listed)
}

spec fn Plan.is_covered(self, range: Int, listed: [Side]) -> Bool {
  opaque
  every s in 0..@lanes.size {
    if @lanes[s] / 2 == range {
      any side in listed { side_of(side.corner) == s }
    }
  }
}

proof fn sorting_keeps_list(plan: Plan, range: Int, unsorted: [Side], listed: [Side]) {
  require plan.is_valid(), range >= 0, is_permutation(listed, unsorted)
  require unsorted.size == plan.count(2 * range) + plan.count(2 * range + 1)
  require every j, side in unsorted { side.place == j and plan.lists(range, side) }
  claim plan.is_list(range, listed) and listed.size == unsorted.size

  permutation_distinct(listed, unsorted, side => side.place)
  prove every s in 0..plan.lanes.size {
    if plan.lanes[s] / 2 == range {
      any side in listed { side_of(side.corner) == s }
    }
  } by {
    side_is_member(plan, s)
    side_is_member(plan, side_of(unsorted[plan.place(s)].corner))
    prove side_of(unsorted[plan.place(s)].corner) == s
    prove listed.has(unsorted[plan.place(s)])
  }
}

spec fn is_grouped(listed: [Side]) -> Bool {
  every j in 0..listed.size {
    every i in 0..j { ends_of(listed[i].edge) <= ends_of(listed[j].edge) }
  }
}

spec fn is_group_start(listed: [Side], at: Int) -> Bool {
  at <= 0 or at >= listed.size or ends_of(listed[at - 1].edge) != ends_of(listed[at].edge)
}

spec fn Plan.is_matched_up_to(
  self,
  listed: [Side],
  end: Int,
  problem: Problem?,
  answers: [Corner],
) -> Bool {
  end <= listed.size
    and answers.size == listed.size
    and (every i in 0..end { not is_lone(@sides, side_of(listed[i].corner)) })
    and match problem {
      some(found) => is_bad_edge(@sides, found) and found is not :open_edge(_)
      none => every i in 0..end {
        listed[i].place < answers.size
          and is_opposite(@sides, side_of(listed[i].corner), answers[listed[i].place])
      }
    }
}

// A group is all the sides along one edge, so its size says what kind of edge that is.
proof fn judge_group(plan: Plan, range: Int, listed: [Side], start: Int, end: Int) {
  require plan.is_valid(), plan.is_list(range, listed), is_grouped(listed)
  require 0 <= start < end <= listed.size,
    is_group_start(listed, start),
    is_group_start(listed, end)
  require every i in start..end { ends_of(listed[i].edge) == ends_of(listed[start].edge) }

  spec first = listed[start]
  claim if end == start + 1 { is_open(plan.sides, first.edge) }
  claim if end > start + 1 {
    every i in start..end { not is_lone(plan.sides, side_of(listed[i].corner)) }
  }

  claim if end > start + 1 and listed[start + 1].edge == first.edge {
    is_doubled(plan.sides, first.edge)
  }

  claim if end > start + 2 { is_branching(plan.sides, first.edge) }
  claim if end == start + 2 and listed[start + 1].edge != first.edge {
    is_opposite(plan.sides, side_of(first.corner), listed[start + 1].corner)
      and is_opposite(plan.sides, side_of(listed[start + 1].corner), first.corner)
  }

  a = side_of(first.corner)
  prove every i in 0..listed.size {
    if have_same_ends(listed[i].edge, first.edge) { start <= i < end }
  }

  prove every s in 0..plan.sides.size {
    if have_same_ends(plan.sides[s], first.edge) {
      any i in start..end { side_of(listed[i].corner) == s }
    }
  }

  if end == start + 1 { prove is_lone(plan.sides, a) }
  if end > start + 1 {
    b = side_of(listed[start + 1].corner)
    prove a != b
      and have_same_ends(plan.sides[b], first.edge)
      and have_same_ends(plan.sides[a], first.edge)
    if end > start + 2 {
      c = side_of(listed[start + 2].corner)
      prove c != a and c != b and have_same_ends(plan.sides[c], first.edge)
    }
  }
}

proof fn list_settles_range(
  plan: Plan,
  range: Int,
  listed: [Side],
  problem: Problem?,
  answers: [Corner],
) {
  require plan.is_list(range, listed), plan.is_matched_up_to(listed, listed.size, problem, answers)
  claim plan.is_settled(range, problem, answers)
}
