// Where a walk around a vertex gets to.

part of opposite_table

spec fn OppositeTable.is_same_mesh(self, other: OppositeTable) -> Bool {
  @triangles == other.triangles
    and @opposites == other.opposites
    and @grades == other.grades
    and @numbering == other.numbering
}

proof fn read_link(links: OppositeTable, s: Int) {
  spec is_side = 0 <= s < links.links.size
  claim if is_side {
    whole = link_of(links.opposites[s], links.grades[s], links.corner_mask)
    whole < first_signpost and whole & links.corner_mask == links.opposites[s]
  }

  claim if is_side {
    whole = link_of(links.opposites[s], links.grades[s], links.corner_mask)
    if links.links[s] < first_signpost {
      links.links[s] == whole
    } else {
      links.signposts.get(links.links[s] - first_signpost) is some(signpost)
        and signpost.link == whole
        and signpost.vertex == vertex_at(links.triangles, s)
    }
  }
}

spec fn OppositeTable.are_signposts(self, signposts: [(Vertex, Corner)]) -> Bool {
  every (vertex, corner) in signposts { is_at(@triangles, corner, vertex) }
}

spec fn OppositeTable.is_survey(self, survey: Survey, start: Int, end: Int) -> Bool {
  survey.corner_count == ring_total(@opposites, start, end)
    and @are_signposts(survey.signposts)
    and signpost_spacing * survey.signposts.size <= survey.corner_count
}

// The walk has passed this many of its ring's corners, and has more to go.
spec fn OppositeTable.is_walk(self, tip: Corner, home: Corner, passed: Int) -> Bool {
  opaque
  slot_field(home) == 2
    and triangle_of(home) < @numbering.count
    and 1 <= passed < ring_size(@opposites, 3 * triangle_of(home))
    and has_slot(tip)
    and after(side_of(tip)) == turns(@opposites, 3 * triangle_of(home), passed)
}

spec fn OppositeTable.are_walks(self, walks: [Walk], passed: Int) -> Bool {
  every (tip, home) in walks { @is_walk(tip, home, passed) }
}

spec fn OppositeTable.corners_left(self, walks: [Walk], passed: Int) -> Int {
  walks.sum(walk => ring_size(@opposites, 3 * Int(triangle_of(walk.1))) - passed)
}

proof fn walk_starts(links: OppositeTable, anchor: u32) {
  require links.signposts.is_empty(), anchor < links.numbering.count
  claim links.is_walk(links.links[3 * anchor + 1] & links.corner_mask, anchor | slot_bits(2), 1)

  read_link(links, 3 * anchor + 1)
  ring_is_long(links.triangles, links.opposites, 3 * anchor)
}

proof fn walk_steps(links: OppositeTable, tip: Corner, home: Corner, passed: Int) {
  require links.signposts.is_empty(), links.is_walk(tip, home, passed)

  spec exit = 3 * triangle_of(tip) + (Int(slot_field(tip)) + 2) % 3
  claim has_slot(tip) and exit < links.links.size
  claim if links.links[exit] & links.corner_mask == home {
    passed + 1 == ring_size(links.opposites, 3 * triangle_of(home))
  } else {
    links.is_walk(links.links[exit] & links.corner_mask, home, passed + 1)
  }

  turns_step(links.triangles, links.opposites, 3 * triangle_of(home), passed)
  ring_closes(links.triangles, links.opposites, 3 * triangle_of(home))
  read_link(links, exit)
}

// The vertex that a walk is going round, if it has come ahead to this link's corner. It's -1 for a
// signpost.
spec fn OppositeTable.ahead_of(self, link: u32) -> Int {
  opaque
  if link >= first_signpost {
    -1
  } else {
    vertex_at(@triangles, after(side_of(link & @corner_mask)))
  }
}

spec fn OppositeTable.back_of(self, link: u32) -> Int {
  opaque
  if link >= first_signpost {
    -1
  } else {
    vertex_at(@triangles, after(after(side_of(link & @corner_mask))))
  }
}

spec fn OppositeTable.leads_ahead(self, link: u32, vertex: Int) -> Bool {
  @ahead_of(link) == -1 or @ahead_of(link) == vertex
}

spec fn OppositeTable.leads_back(self, link: u32, vertex: Int) -> Bool {
  @back_of(link) == -1 or @back_of(link) == vertex
}

// If the rank is a paired triangle, it's this vertex's.
spec fn OppositeTable.is_rank(self, rank: u32, vertex: Int) -> Bool {
  rank >= @numbering.count or @numbering.vertices[rank] == vertex
}

spec fn OppositeTable.is_tip(self, corner: Corner) -> Bool {
  has_slot(corner) and triangle_of(corner) < @triangles.size
}

// The two edges at a corner lead to other corners at its vertex.
proof fn edges_meet(links: OppositeTable, s: Int) {
  spec vertex = vertex_at(links.triangles, s)
  claim if 0 <= s < links.opposites.size {
    (ahead, back) = (links.opposites[after(s)], links.opposites[after(after(s))])
    links.is_tip(ahead)
      and links.is_tip(back)
      and vertex_at(links.triangles, after(side_of(ahead))) == vertex
      and vertex_at(links.triangles, after(after(side_of(back)))) == vertex
  }
}

proof fn corner_has_links(links: OppositeTable, s: Int) {
  spec vertex = vertex_at(links.triangles, s)
  claim if 0 <= s < links.links.size {
    links.leads_ahead(links.links[after(s)], vertex)
      and links.leads_back(links.links[after(after(s))], vertex)
  }

  if 0 <= s < links.links.size {
    edges_meet(links, s)
    read_link(links, after(s))
    read_link(links, after(after(s)))
  }
}

proof fn link_steps(links: OppositeTable, link: u32) {
  spec row = 3 * Int(link & triangle_of(links.corner_mask))
  spec slot = Int(slot_field(link))
  claim if slot < 3 and row < links.links.size {
    links.ahead_of(link) >= 0
      and links.back_of(link) >= 0
      and links.leads_ahead(links.links[row + (slot + 2) % 3], links.ahead_of(link))
      and links.leads_back(links.links[row + (slot + 1) % 3], links.back_of(link))
  }

  if slot < 3 and row < links.links.size {
    prove side_of(link & links.corner_mask) == row + slot
    corner_has_links(links, after(row + slot))
    corner_has_links(links, after(after(row + slot)))
  }
}

spec fn OppositeTable.are_ranks(self, first: Int, ranks: [u32]) -> Bool {
  every place, rank in ranks { @is_rank(rank, vertex_at(@triangles, 3 * first + place)) }
}

spec fn OppositeTable.is_search(
  self,
  first: Int,
  size: Int,
  search: VertexSearch,
  is_ahead: Bool,
) -> Bool {
  vertex = vertex_at(@triangles, 3 * first + search.place)
  search.place < size
    and if is_ahead {
      @leads_ahead(search.next_link, vertex) and @leads_back(search.other_link, vertex)
    } else {
      @leads_back(search.next_link, vertex) and @leads_ahead(search.other_link, vertex)
    }
}

// Each corner of the batch has found its paired triangle, or still has a search.
spec fn OppositeTable.is_searching(
  self,
  first: Int,
  ranks: [u32],
  searches: [VertexSearch],
  is_ahead: Bool,
) -> Bool {
  @are_ranks(first, ranks)
    and (every search in searches { @is_search(first, ranks.size, search, is_ahead) })
    and every place, rank in ranks {
      rank < @numbering.count or any search in searches { search.place == place }
    }
}

pub proof fn ring_is_whole(links: OppositeTable, vertex: Vertex) {
  require links.has_whole_rings()
  claim is_whole_ring(links.triangles, vertex, links.ring_at(vertex))

  if links.numbering.vertices.find(vertex) is some(anchor) {
    anchor_has_whole_ring(links.triangles, links.opposites, links.numbering.count, anchor)
  } else {
    prove every corner in 0..3 * links.triangles.size {
      vertex_at(links.triangles, corner) != vertex
    } by {
      corner_has_anchor(links.triangles, links.opposites, links.numbering.count, corner)
    }
  }
}

// A swing takes one corner off what's left of a ring, and only gets to the anchor at the end.
proof fn ring_steps(
  links: OppositeTable,
  anchor: Corner,
  passed: Int,
  corner: Corner,
  following: Corner,
) {
  spec ring = ring_of(links.opposites, 3 * anchor)

  require anchor < links.numbering.count, 0 <= passed < ring_size(links.opposites, 3 * anchor)
  require is_facing(corner, turns(links.opposites, 3 * anchor, passed))
  require is_facing(following, turn(links.opposites, side_of(corner)))

  claim passed < ring.size <= 1 << 32 and ring[passed..] == [side_of(corner)] + ring[passed + 1..]
  claim (following == anchor) == (passed + 1 == ring.size)
  claim is_facing(following, turns(links.opposites, 3 * anchor, passed + 1))

  turns_step(links.triangles, links.opposites, 3 * anchor, passed)
  ring_closes(links.triangles, links.opposites, 3 * anchor)
}
