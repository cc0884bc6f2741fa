// Why a search only crosses smooth edges, and crosses all of them.

part of selection

// This doesn't call `Judge.new`, since each step would then have to show that `Bands.new` returns.
pub spec fn Selector.judge(self) -> Judge {
  Judge { positions: @positions, triangles: @links.triangles, limit: @limit, bands: @bands }
}

spec fn Selector.is_facet(self, facet: Facet) -> Bool {
  facet.triangle < @links.triangles.size and facet.vertices == @links.triangles[facet.triangle]
}

pub spec fn numbers_of(face: [Triangle]) -> [Int] {
  opaque

  claim result.size == face.size and every i, triangle in face { result[i] == Int(triangle) }

  face.map(triangle => Int(triangle))
}

// The triangle across the edge that a corner faces.
spec fn Selector.behind(self, corner: Corner) -> u32 {
  triangle_of(@links.opposites.get(side_of(corner)) else 0)
}

// The entries so far are of a smooth face, which is just what has been reached.
spec fn Selector.is_growing(self, clicked: u32, reached: Reached, found: [Corner]) -> Bool {
  found.size > 0
    and clicked < @links.triangles.size
    and reached.holds(clicked)
    and @is_face(clicked, reached, found)
}

spec fn Selector.is_face(self, clicked: u32, reached: Reached, found: [Corner]) -> Bool {
  opaque
  found.size > 0
    and triangle_of(found[0]) == clicked
    and found.all_distinct(entry => triangle_of(entry))
    and (every entry in found {
      triangle_of(entry) < @links.triangles.size and reached.holds(triangle_of(entry))
    })
    and (every number: u32 {
      if reached.holds(number) {
        any entry in found { triangle_of(entry) == number }
      }
    })
    and (every i in 1..found.size {
      any earlier in 0..i {
        @judge().joins(triangle_of(found[earlier]), triangle_of(found[i]))
      }
    })
    and every entry in found { entry >= no_way_back or reached.holds(@behind(entry)) }
}

// The face has the triangles of the first entries, and the rest are waiting.
spec fn FaceSearch.is_queued(self) -> Bool {
  @head <= @queue.size
    and @face.size + @queue.size - @head == @found.size
    and (every i, triangle in @face { u32(triangle) == triangle_of(@found[i]) })
    and @queue[@head..] == @found[@face.size..]
}

spec fn FaceSearch.is_growing(self, selector: Selector) -> Bool {
  selector.is_growing(@clicked, @reached, @found)
    and @is_queued()
    and selector.are_shortcuts(@shortcuts)
}

spec fn FaceSearch.extends(self, before: FaceSearch) -> Bool {
  @clicked == before.clicked
    and @face.size == before.face.size
    and before.found.size <= @found.size
    and (every i, entry in before.found { @found[i] == entry })
    and every number: u32 {
      if before.reached.holds(number) { @reached.holds(number) }
    }
}

// The side's other triangle has been reached, or else there's a reason not to.
spec fn Selector.is_side_settled(self, reached: Reached, s: Int) -> Bool {
  0 <= s < @links.opposites.size
    and (reached.holds(triangle_of(@links.opposites[s]))
      or @judge().stops(s / 3, triangle_of(@links.opposites[s])))
}

spec fn Selector.is_spread(self, reached: Reached, found: [Corner], done: Int) -> Bool {
  done <= found.size and every i in 0..done {
    every slot in 0..3 { @is_side_settled(reached, 3 * triangle_of(found[i]) + slot) }
  }
}

// The side that a link belongs to, which is its opposite's opposite.
spec fn Selector.side_with(self, link: u32) -> Int {
  side_of(@links.opposites.get(side_of(@links.corner_in(link))) else 0)
}

spec fn Selector.target(self, link: u32) -> u32 { triangle_of(@links.corner_in(link)) }

spec fn Selector.is_link(self, link: u32) -> Bool {
  s = @side_with(link)
  s < @links.opposites.size
    and link == @links.link_at(s)
    and @links.corner_in(link) == @links.opposites[s]
}

// It's a link of a triangle that has been reached.
spec fn Selector.is_exit(self, reached: Reached, link: u32) -> Bool {
  @is_link(link) and reached.holds(@behind(@links.corner_in(link)))
}

spec fn Selector.is_entrance(self, reached: Reached, corner: Corner) -> Bool {
  reached.holds(@behind(corner))
}

spec fn Selector.is_settled(self, reached: Reached, link: u32) -> Bool {
  reached.holds(@target(link)) or @judge().stops(@behind(@links.corner_in(link)), @target(link))
}

spec fn Selector.is_crossed(self, reached: Reached, link: u32) -> Bool {
  not @verdicts.may_pass(link) or reached.holds(@target(link))
}

spec fn Selector.may_cross(self, reached: Reached, link: u32) -> Bool {
  not @verdicts.may_pass(link) or @may_enter(reached, @links.corner_in(link))
}

spec fn Selector.may_enter(self, reached: Reached, corner: Corner) -> Bool {
  reached.holds(triangle_of(corner))
    or has_slot(corner)
      and triangle_of(corner) < @links.triangles.size
      and reached.holds(@behind(corner))
      and @judge().joins(@behind(corner), triangle_of(corner))
}

// A link has been replaced by one that's safe to cross, and crossing that will settle it.
spec fn Selector.is_vetted(self, reached: Reached, link: u32, vetted: u32) -> Bool {
  @may_cross(reached, vetted)
    and (@is_settled(reached, link) or vetted == link and @verdicts.may_pass(link))
}

spec fn Selector.is_doubtful(self, reached: Reached, link: u32) -> Bool {
  @verdicts.needs_measuring(link) and not reached.holds(@target(link))
}

spec fn Selector.is_measured(self, link: u32, crossing: Crossing) -> Bool {
  crossing is not :unmeasured
    and (crossing is :smooth)
      == @judge().measures_smooth(@behind(@links.corner_in(link)), @target(link))
}

spec fn Selector.are_beside(self, link: u32, inside: Facet, beyond: Facet) -> Bool {
  @is_facet(inside)
    and @is_facet(beyond)
    and inside.triangle == @behind(@links.corner_in(link))
    and beyond.triangle == @target(link)
}

// Nothing but slivers lies between the start and each stretch's facet.
spec fn Selector.are_touched(self, start: u32, stretches: [Stretch]) -> Bool {
  every stretch in stretches {
    @is_facet(stretch.facet) and @judge().touches(start, stretch.facet.triangle)
  }
}

spec fn Selector.are_shortcuts(self, shortcuts: Shortcuts) -> Bool {
  opaque
  every (sliver, _), stretches in shortcuts { @are_touched(sliver, stretches) }
}

proof fn opposites_are_neighbors(selector: Selector, s: Int) {
  require 0 <= s < selector.links.opposites.size

  spec across = selector.links.opposites[s]
  claim has_slot(across) and triangle_of(across) < selector.links.triangles.size
  claim selector.judge().are_neighbors(s / 3, triangle_of(across))
  claim side_of(selector.links.opposites[side_of(across)]) == s and selector.behind(across) == s / 3

  unfold selector.judge().are_neighbors(s / 3, triangle_of(across))
}

proof fn neighbors_are_opposite(selector: Selector, a: Int, b: Int) {
  require selector.judge().are_neighbors(a, b)
  claim any slot in 0..3 { triangle_of(selector.links.opposites[3 * a + slot]) == b }

  sides = sides_of(selector.links.triangles)
  prove every slot in 0..3 {
    every other in 0..3 {
      if sides[3 * b + other].from == sides[3 * a + slot].to
          and sides[3 * b + other].to == sides[3 * a + slot].from {
        triangle_of(selector.links.opposites[3 * a + slot]) == b
      }
    }
  }

  prove sides[3 * a].from == selector.links.triangles[a][1]
    and sides[3 * a + 1].from == selector.links.triangles[a][2]
    and sides[3 * a + 2].from == selector.links.triangles[a][0]
}

proof fn neighbor_touches(selector: Selector, facet: Facet, slot: Slot) {
  require selector.is_facet(facet)

  spec beyond = triangle_of(selector.links.opposites[3 * facet.triangle + slot])
  claim selector.judge().touches(facet.triangle, beyond)

  neighbors_touch(selector.judge(), facet.triangle, beyond)
}

proof fn stretches_go_on(selector: Selector, start: u32, sliver: u32, onward: [Stretch]) {
  require selector.judge().touches(start, sliver), selector.judge().normal(sliver) is none
  require selector.are_touched(sliver, onward)
  claim selector.are_touched(start, onward)

  prove every stretch in onward { selector.judge().touches(start, stretch.facet.triangle) } by {
    touch_goes_on(selector.judge(), start, sliver, stretch.facet.triangle)
  }
}

proof fn exit_has_verdict(selector: Selector, reached: Reached, link: u32) {
  require selector.is_exit(reached, link)
  claim selector.is_doubtful(reached, link) or selector.is_vetted(reached, link, link)
  claim selector.verdicts.may_pass(link) or selector.is_settled(reached, link)

  s = selector.side_with(link)
  opposites_are_neighbors(selector, s)
  verdict_suits_link(selector.links, selector.positions, selector.verdicts, selector.bands, s)
}

proof fn measured_exit_is_vetted(
  selector: Selector,
  clicked: u32,
  reached: Reached,
  link: u32,
  crossing: Crossing,
) {
  require selector.is_exit(reached, link), selector.is_measured(link, crossing)
  require clicked < selector.links.triangles.size, reached.holds(clicked)
  claim selector.is_vetted(reached, link, if crossing is :smooth { link } else { clicked })

  s = selector.side_with(link)
  exit_has_verdict(selector, reached, link)
  opposites_are_neighbors(selector, s)
  neighbors_touch(selector.judge(), s / 3, selector.target(link))
  prove selector.target(clicked) == clicked
  unfold selector.judge().joins(s / 3, selector.target(link))
  unfold selector.judge().stops(s / 3, selector.target(link))
}

proof fn exit_leads_in(selector: Selector, search: FaceSearch, link: u32) {
  require search.is_growing(selector), selector.may_cross(search.reached, link)

  spec entrance = if selector.verdicts.may_pass(link) {
    selector.links.corner_in(link)
  } else {
    search.clicked
  }

  claim selector.may_enter(search.reached, entrance)
}

proof fn face_grows(selector: Selector, before: FaceSearch, after: FaceSearch, added: [Corner]) {
  require after.face.size == before.face.size, after.clicked == before.clicked
  require selector.is_growing(before.clicked, before.reached, before.found),
    has_gained(after.reached, before.reached, added)
  require after.found == before.found + added
  require every corner in added {
    triangle_of(corner) < selector.links.triangles.size
      and (corner >= no_way_back or before.reached.holds(selector.behind(corner)))
      and any from: u32 {
        before.reached.holds(from) and selector.judge().joins(from, triangle_of(corner))
      }
  }

  claim selector.is_growing(after.clicked, after.reached, after.found) and after.extends(before)

  prove after.found.all_distinct(entry => triangle_of(entry))
  prove every number: u32 {
    if after.reached.holds(number) {
      any entry in after.found { triangle_of(entry) == number }
    }
  }
}

// The links of a queued triangle, apart from the way back.
spec fn Selector.exits_from(self, entry: u32) -> [u32] {
  first = 3 * Int(triangle_of(entry))
  (a, b, c) = (@links.link_at(first), @links.link_at(first + 1), @links.link_at(first + 2))
  match slot_field(entry) {
    0 => [b, c]
    1 => [a, c]
    2 => [a, b]
    else => [a, b, c]
  }
}

spec fn Selector.are_exits(self, batch: [Corner], exits: [u32]) -> Bool {
  (every link in exits {
    any entry in batch { @exits_from(entry).has(link) }
  })
    and every entry in batch {
      every link in @exits_from(entry) { exits.has(link) }
    }
}

proof fn side_has_link(selector: Selector, s: Int) {
  require 0 <= s < selector.links.opposites.size

  spec link = selector.links.link_at(s)
  claim selector.is_link(link) and selector.links.corner_in(link) == selector.links.opposites[s]
  claim selector.behind(selector.links.opposites[s]) == s / 3

  opposites_are_neighbors(selector, s)
  verdict_suits_link(selector.links, selector.positions, selector.verdicts, selector.bands, s)
}

proof fn batch_has_exits(selector: Selector, search: FaceSearch, count: Int, exits: [u32]) {
  require search.is_growing(selector), 0 <= count, search.head + count <= search.queue.size

  spec batch = search.queue[search.head..search.head + count]

  require selector.are_exits(batch, exits)

  claim batch == search.found[search.face.size..search.face.size + count]
  claim every link in exits { selector.is_exit(search.reached, link) }

  prove every entry in search.found {
    every link in selector.exits_from(entry) { selector.is_exit(search.reached, link) }
  } by {
    side_has_link(selector, 3 * triangle_of(entry))
    side_has_link(selector, 3 * triangle_of(entry) + 1)
    side_has_link(selector, 3 * triangle_of(entry) + 2)
  }
}

proof fn batch_is_spread(
  selector: Selector,
  before: FaceSearch,
  after: FaceSearch,
  count: Int,
  exits: [u32],
) {
  spec done = before.face.size

  require selector.is_growing(before.clicked, before.reached, before.found),
    selector.is_spread(before.reached, before.found, done)
  require 0 <= count, done + count <= before.found.size <= after.found.size
  require selector.are_exits(before.found[done..done + count], exits),
    every link in exits { selector.is_settled(after.reached, link) }
  require every i, entry in before.found { after.found[i] == entry }
  require every number: u32 {
    if before.reached.holds(number) { after.reached.holds(number) }
  }

  claim selector.is_spread(after.reached, after.found, done + count)

  unfold selector.is_face(before.clicked, before.reached, before.found)
  prove every i in done..done + count {
    every slot in 0..3 {
      selector.is_side_settled(after.reached, 3 * triangle_of(before.found[i]) + slot)
    }
  } by {
    entry = before.found[done..done + count][i - done]
    s = 3 * triangle_of(entry) + slot
    side_has_link(selector, s)
    if slot != slot_field(entry) {
      prove selector.exits_from(entry).has(selector.links.link_at(s))
      prove exits.has(selector.links.link_at(s))
    }
  }
}

proof fn search_found_face(selector: Selector, search: FaceSearch) {
  require search.is_growing(selector), search.face.size == search.found.size
  require selector.is_spread(search.reached, search.found, search.found.size)

  spec face = numbers_of(search.face)
  claim u32(search.face[0]) == search.clicked and search.face.all_distinct(triangle => triangle)
  claim selector.judge().is_smooth_face(face) and selector.judge().is_whole_face(face)

  prove every i, entry in search.found { face[i] == triangle_of(entry) }
  prove every inside in face {
    every beyond in 0..selector.links.triangles.size {
      if selector.judge().are_neighbors(inside, beyond) {
        face.has(beyond) or selector.judge().stops(inside, beyond)
      }
    }
  } by {
    neighbors_are_opposite(selector, inside, beyond)
  }
}
