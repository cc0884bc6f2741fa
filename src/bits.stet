// A set of numbers below a fixed limit. Unlike a BitSet it never grows, and adding to it takes no
// branch, which matters in a search that can't predict whether a triangle is new.

import ./corners { Corner, triangle_of }

pub type Bits { words: List<u64> }

// What claims ask of a set, however it's stored.
pub trait NumberSet {
  spec holds(self, number: u32) -> Bool
}

pub Bits is NumberSet {
  spec fn holds(self, number: u32) -> Bool {
    opaque
    @words.get(number >> 6) is some(word) and (word >> (number & 63)) & 1 == 1
  }
}

pub fn Bits.new(limit: Size) -> Bits {
  claim every number: u32 { not result.holds(number) }

  Bits { words: List.filled(limit.ceil_div(64), u64(0)) }
}

pub inline fn Bits.has(self, number: u32) -> Bool {
  claim result == @holds(number)

  (@words[number >> 6] >> (number & 63)) & 1 == 1
}

// Returns 1 if the number is new, and otherwise 0.
pub inline fn Bits.add(edit self, number: u32) -> ignorable Int {
  claim result == Int(not (old self).holds(number))
  claim every other: u32 {
    @holds(other) == (other == number or (old self).holds(other))
  }

  edit word = @words[number >> 6]
  before = word
  word = before | (u64(1) << (number & 63))
  Int(word != before)
}

pub inline fn Bits.prefetch(self, number: u32) { @words.prefetch(number >> 6) }

// How many corners ahead of its turn each one's word is prefetched.
const lookahead = 64

// Adds each corner's triangle in turn. It moves the corners whose triangles were new to the front,
// and counts them.
pub simd fn Bits.add_triangles(edit self, edit corners: [Corner]) -> Size {
  claim result <= corners.size and has_gained(self, old self, corners[..result])
  claim every kept in corners[..result] { (old corners).has(kept) }
  claim every corner in old corners { @holds(triangle_of(corner)) }

  var count = 0
  for i in 0..corners.size {
    invariant 0 <= count <= i and has_gained(self, old self, corners[..count])
    invariant every kept in corners[..count] { (old corners).has(kept) }

    if i + lookahead < corners.size { @prefetch(triangle_of(corners[i + lookahead])) }
    corner = corners[i]
    corners[count] = corner
    count += @add(triangle_of(corner))
  }

  count
}

// The set is an earlier one with these corners' triangles added, each of which was new.
pub spec fn has_gained<S: NumberSet>(after: S, before: S, corners: [Corner]) -> Bool {
  corners.all_distinct(corner => triangle_of(corner))
    and (every corner in corners {
      after.holds(triangle_of(corner)) and not before.holds(triangle_of(corner))
    })
    and (every number: u32 {
      if before.holds(number) { after.holds(number) }
    })
    and every number: u32 {
      if after.holds(number) {
        before.holds(number) or any corner in corners { triangle_of(corner) == number }
      }
    }
}
