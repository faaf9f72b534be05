// A lemma about the occupancy that a space ends with.
part of space

// The last part reaches back from the last span to the last real empty period, if there's one.
proof fn last_part_is_the_tail(spans: [Span], flicker: Duration) {
  claim spans.split_where(span => span.is_real_empty(flicker)).last() is some(tail)
    and tail.size <= spans.size
    and tail == spans[spans.size - tail.size..]
    and (tail.size == spans.size or spans[spans.size - tail.size - 1].is_real_empty(flicker))
  decreases spans.size

  if spans.find_where(span => span.is_real_empty(flicker)) is some(end) {
    last_part_is_the_tail(spans[end + 1..], flicker)
  }
}
