// The lemmas behind the search's claims.
part of search

proof fn start_is_in_order(shape: [Segment], size: Int) {
  require 0 <= size <= shape.size, radicals_in(shape) is not none

  claim radicals_in(shape[..size]) is not none
}

proof fn counted_radicals_fit(shape: [Segment], count: Size) {
  require radicals_in(shape) == count

  claim fits(shape, count)

  if shape.size > 0 {
    start = shape[..shape.size - 1]
    prove shape == start + [shape[shape.size - 1]]
    if radicals_in(start) is some(before) { counted_radicals_fit(start, before) }
  }
}
