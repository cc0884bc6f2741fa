import random
import ./corners { corner_at }

test "it answers as a plain set does, before and after it changes to bits" (seed: u32) {
  var rng = random.new(seed)
  limit = 1 + rng.below(100 * bits_per_triangle)
  pool = List.filled_by(200, _ => u32(rng.below(limit)))
  var reached = Reached.new(limit), plain = Set<u32>()
  for _ in 0..20 {
    single = pool[rng.below(pool.size)]
    expect reached.add(single) == plain.add(single)

    given = List.filled_by(rng.below(20), _ => corner_at(pool[rng.below(pool.size)], rng.below(3)))
    var corners = copy given, new = List<Corner>()
    for corner in given {
      if plain.add(triangle_of(corner)) { new.push(corner) }
    }

    count = reached.add_triangles(edit corners)
    expect corners[..count] == new
    expect pool.all(triangle => reached.has(triangle) == plain.has(triangle))
  }
}
