// A set of numbers below a fixed limit. Unlike a BitSet it never grows, and adding to it takes no
// branch, which matters in a search that can't predict whether a triangle is new.

import ./corners { Corner, triangle_of }

pub type Bits { words: List<u64> }

pub fn Bits.new(limit: Size) -> Bits { Bits { words: List.filled(limit.ceil_div(64), u64(0)) } }

pub inline fn Bits.has(self, number: u32) -> Bool {
  (@words[number >> 6] >> (number & 63)) & 1 == 1
}

// Returns 1 if the number is new, and otherwise 0.
pub inline fn Bits.add(edit self, number: u32) -> ignorable Int {
  edit word = @words[number >> 6]
  before = word
  word = before | (u64(1) << (number & 63))
  Int(word != before)
}

pub inline fn Bits.prefetch(self, number: u32) { @words.prefetch(number >> 6) }

// How many corners ahead of its turn each one's word is prefetched.
const lookahead = 64

// Adds each corner's triangle in turn. It moves the corners whose triangles were new to the front,
// and counts them.
pub simd fn Bits.add_triangles(edit self, edit corners: [Corner]) -> Size {
  var count = 0
  for i in 0..corners.size {
    if i + lookahead < corners.size { @prefetch(triangle_of(corners[i + lookahead])) }
    corner = corners[i]
    corners[count] = corner
    count += @add(triangle_of(corner))
  }

  count
}
