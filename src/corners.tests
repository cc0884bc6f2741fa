test "a link gives up a bit of its grade just when a triangle's number needs it" {
  bits = each(25..30)
  expect triangle_of(corner_mask_for(1 << bits, grade_bits)) == (1 << bits) - 1
  expect triangle_of(corner_mask_for((1 << bits) + 1, grade_bits)) == (2 << bits) - 1
}
