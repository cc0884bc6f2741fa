// The triangles that a search has reached. A bit for each of the mesh's triangles is quickest, but
// clearing those would be nearly all of a small face's work. So it begins as a hash set.

import ./bits { Bits, NumberSet, has_gained }
import ./corners { Corner, triangle_of }

// Clearing this many bits takes a little longer than hashing a triangle.
const bits_per_triangle = 16_384

pub type Reached { limit: Size, few: Set<u32> = Set(), many: Bits? = none }

pub Reached is NumberSet {
  spec fn holds(self, triangle: u32) -> Bool {
    opaque
    if @many is some(bits) { bits.holds(triangle) } else { @few.has(triangle) }
  }
}

pub fn Reached.new(limit: Size) -> Reached {
  claim every triangle: u32 { not result.holds(triangle) }

  Reached { limit }
}

pub inline fn Reached.has(self, triangle: u32) -> Bool {
  claim result == @holds(triangle)

  if @many is some(bits) { bits.has(triangle) } else { @few.has(triangle) }
}

// Returns whether the triangle is new.
pub inline fn Reached.add(edit self, triangle: u32) -> ignorable Bool {
  claim result == not (old self).holds(triangle)
  claim every other: u32 {
    @holds(other) == (other == triangle or (old self).holds(other))
  }

  @make_room(1)
  if edit @many is some(bits) { bits.add(triangle) == 1 } else { @few.add(triangle) }
}

// Adds each corner's triangle in turn. It moves the corners whose triangles were new to the front,
// and counts them.
pub inline fn Reached.add_triangles(edit self, edit corners: [Corner]) -> Size {
  claim result <= corners.size and has_gained(self, old self, corners[..result])
  claim every kept in corners[..result] { (old corners).has(kept) }
  claim every corner in old corners { @holds(triangle_of(corner)) }

  @make_room(corners.size)
  if edit @many is some(bits) { return bits.add_triangles(edit corners) }

  var count = 0
  for i in 0..corners.size {
    corner = corners[i]
    corners[count] = corner
    count += Int(@add(triangle_of(corner)))
  }

  count
}

// Changes to bits, once there may be enough triangles to pay for them.
fn Reached.make_room(edit self, more: Size) {
  claim every triangle: u32 { @holds(triangle) == (old self).holds(triangle) }

  if @many is not none or @few.size + more <= @limit / bits_per_triangle { return }
  var bits = Bits.new(@limit)
  for triangle in @few { bits.add(triangle) }
  @many = bits
}
