// Why a draft's triangles can be found again in the table that's built from it.

part of merging

proof fn shuffle_keeps_places(
  before: [u32],
  after: [u32],
  sources: [u32],
  left_out: [u32],
  count: Int,
) {
  require are_all_places(before, left_out, count), after.size == sources.size == before.size
  require sources.all_distinct(source => source)
  require every t, source in sources { source < before.size and after[t] == before[source] }
  require every i in 0..before.size {
    any source in sources { source == i }
  }

  claim are_all_places(after, left_out, count)
}
