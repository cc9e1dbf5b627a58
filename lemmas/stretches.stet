// Lemmas on where the stretches of a stream lie.

part of framing

// A caller's end at the end of the stream, or beyond it, changes none of its stretches.
internal proof fn a_later_caller_end_changes_nothing(
  timing: Timing,
  stream: [TimedByte],
  caller_ends: [Int],
  stretches: [Span],
  at: Int,
) {
  require is_splitting(timing, stream, caller_ends, stretches), at >= stream.size
  claim is_splitting(timing, stream, caller_ends + [at], stretches)

  if stretches.last() is some(last) {
    start = stream.size - last.bytes.size
    a_later_caller_end_changes_nothing(
      timing,
      stream[..start],
      caller_ends,
      stretches[..stretches.size - 1],
      at,
    )
  }
}

internal proof fn ends_at_boundaries_change_nothing(
  timing: Timing,
  stream: [TimedByte],
  caller_ends: [Int],
  stretches: [Span],
) {
  require is_splitting(timing, stream, caller_ends, stretches),
    are_at_boundaries(timing, stream, caller_ends)
  claim is_splitting(timing, stream, [], stretches)

  if stretches.last() is some(last) {
    start = stream.size - last.bytes.size
    ends_at_boundaries_change_nothing(
      timing,
      stream[..start],
      caller_ends,
      stretches[..stretches.size - 1],
    )
  }
}

internal proof fn stretches_hold_every_byte(
  timing: Timing,
  stream: [TimedByte],
  caller_ends: [Int],
  stretches: [Span],
) {
  require is_splitting(timing, stream, caller_ends, stretches)
  claim stretches.flat_map(stretch => stretch.bytes) == stream.map(byte => byte.value)
  claim stretches.sum(stretch => stretch.bytes.size) == stream.size

  if stretches.last() is some(last) {
    start = stream.size - last.bytes.size
    stretches_hold_every_byte(timing, stream[..start], caller_ends, stretches[..stretches.size - 1])
  }
}

// Each stretch lies in the stream just after those before it.
proof fn stretch_is_in_place(
  timing: Timing,
  stream: [TimedByte],
  caller_ends: [Int],
  stretches: [Span],
  at: Int,
) {
  spec (start, end) = (size_of(stretches[..at]), size_of(stretches[..at + 1]))

  require is_splitting(timing, stream, caller_ends, stretches), 0 <= at < stretches.size

  claim 0 <= start < end <= stream.size and is_stretch_of(timing, stream[start..end], stretches[at])
  claim is_boundary(timing, stream[..start], stream[start].at) or caller_ends.has(start)

  front = stretches[..stretches.size - 1]
  rest = stream[..stream.size - stretches[front.size].bytes.size]
  stretches_hold_every_byte(timing, rest, caller_ends, front)
  if at < front.size { stretch_is_in_place(timing, rest, caller_ends, front, at) }
}

proof fn later_stretches_are_in_place(
  timing: Timing,
  stream: [TimedByte],
  caller_ends: [Int],
  front: [Span],
  middle: [Span],
  back: [Span],
) {
  spec (stretches, done) = (front + middle + back, size_of(front))

  require is_splitting(timing, stream, caller_ends, stretches), done <= stream.size

  claim are_in_place(timing, stream[done..], middle)

  prove every at in 0..middle.size {
    (start, end) = (size_of(middle[..at]), size_of(middle[..at + 1]))
    0 <= start < end <= stream.size - done
      and is_stretch_of(timing, stream[done..][start..end], middle[at])
  } by {
    stretch_is_in_place(timing, stream, caller_ends, stretches, front.size + at)
  }
}

// Which of the stretches of a stream of this size holds the byte before `end`.
internal spec fn position_of_stretch(size: Int, stretches: [Span], end: Int) -> Int {
  decreases stretches.size

  last = stretches.last() else return 0
  start = size - last.bytes.size
  if end > start {
    stretches.size - 1
  } else {
    position_of_stretch(start, stretches[..stretches.size - 1], end)
  }
}

// Bytes that stand alone are one of the stretches, which lies just where they do.
internal proof fn such_bytes_are_a_stretch(
  timing: Timing,
  stream: [TimedByte],
  caller_ends: [Int],
  stretches: [Span],
  start: Int,
  end: Int,
) {
  spec at = position_of_stretch(stream.size, stretches, end)

  require is_splitting(timing, stream, caller_ends, stretches),
    stands_alone(timing, stream, caller_ends, start, end)

  claim 0 <= at < stretches.size
    and is_stretch_of(timing, stream[start..end], stretches[at])
    and (at == stretches.size - 1) == (end == stream.size)
    and size_of(stretches[..at]) == start
    and size_of(stretches[..at + 1]) == end

  stretches_hold_every_byte(timing, stream, caller_ends, stretches)

  // If they reach into the last stretch then they're that stretch, since neither can have an end
  // inside the other.
  last_start = stream.size - stretches[stretches.size - 1].bytes.size
  if end <= last_start {
    such_bytes_are_a_stretch(
      timing,
      stream[..last_start],
      caller_ends,
      stretches[..stretches.size - 1],
      start,
      end,
    )
  }
}
