// Parallel loops that stay on one core for a small mesh, where waking the others would take longer
// than the work.

import parallel

pub const min_items_for_threads = 1 << 13

pub inline fn find_where<T: Any>(items: [T], is_wanted: pure fn(T) -> Bool) -> Int? {
  if items.size < min_items_for_threads {
    items.find_where(item => is_wanted(item))
  } else {
    parallel.find_where(items, item => is_wanted(item))
  }
}

pub inline fn each_part(edit items: [u32], bounds: [Int], work: pure fn(Int, edit [u32])) {
  if items.size < min_items_for_threads {
    for k in 1..bounds.size { work(k - 1, edit items[bounds[k - 1]..bounds[k]]) }
  } else {
    parallel.parts(edit items, bounds, (k, edit part) => work(k, edit part))
  }
}
