import ./reminder { max_time }

test "a line keeps its kind, position and value at their limits, whether or not it's matched" {
  (kind, position) = (each(Kind.all), each(0, (1 << position_bits) - 1))
  value = match kind {
    :cancel => 0
    :hold => position
    else => each(0, max_time)
  }

  var line = Line(7, kind, position, value)
  is_matched = line.has_ack() and each(false, true)
  if is_matched { line.mark_matched() }
  expect line.kind() == kind and line.position() == position
  expect line.has_matched_ack() == is_matched
  expect value == if kind is :hold { line.hold_index() } else { line.last_time() }
}
