// Lemmas on the frames of a stretch, and of a stream.

part of framing

// With no latency, the only way that a stretch can have is to be one good frame.
internal proof fn without_doubts_nothing_is_cut(timing: Timing, timed: [TimedByte], stretch: Span) {
  require timing.latency == 0s, is_stretch_of(timing, timed, stretch)
  claim is_good(stretch) or not divides(timing, timed, 0, timed.size)
  claim frames_without_skipping(timing, timed, stretch) == [stretch]
}

// If no shorter piece begins a stretch, its only way can be to stay whole.
internal proof fn with_no_first_cut_it_is_whole(timing: Timing, timed: [TimedByte], stretch: Span) {
  require is_stretch_of(timing, timed, stretch)
  require every end in 1..timed.size { not is_piece(timing, timed, 0, end) }
  claim frames_without_skipping(timing, timed, stretch) == [stretch]

  prove every end in 1..timed.size { not divides(timing, timed, 0, end) }
}

// With no latency and no skipping, each of the first `count` stretches is one frame.
internal proof fn without_latency_or_skipping_nothing_is_cut(
  timing: Timing,
  stream: [TimedByte],
  caller_ends: [Int],
  stretches: [Span],
  count: Int,
) {
  require timing.latency == 0s,
    not timing.skips_stray_zero,
    is_splitting(timing, stream, caller_ends, stretches),
    0 <= count <= stretches.size
  claim frames_of_stream(timing, stream, stretches[..count]) == stretches[..count]

  if count > 0 {
    without_latency_or_skipping_nothing_is_cut(timing, stream, caller_ends, stretches, count - 1)
    stretch_is_in_place(timing, stream, caller_ends, stretches, count - 1)
    timed = stream[size_of(stretches[..count - 1])..size_of(stretches[..count])]
    without_doubts_nothing_is_cut(timing, timed, stretches[count - 1])
  }
}

proof fn later_bytes_change_no_frame(
  timing: Timing,
  stream: [TimedByte],
  longer: [TimedByte],
  stretches: [Span],
) {
  require stream.is_prefix_of(longer), size_of(stretches) <= stream.size
  claim frames_of_stream(timing, longer, stretches) == frames_of_stream(timing, stream, stretches)

  if stretches.size > 0 {
    front = stretches[..stretches.size - 1]
    later_bytes_change_no_frame(timing, stream, longer, front)
  }
}

internal proof fn later_frames_follow(
  timing: Timing,
  stream: [TimedByte],
  first: [Span],
  second: [Span],
) {
  spec middle = size_of(first)

  require middle + size_of(second) <= stream.size

  claim frames_of_stream(timing, stream, first + second)
    == frames_of_stream(timing, stream, first) + frames_of_stream(timing, stream[middle..], second)

  if second.size > 0 {
    front = second[..second.size - 1]
    later_frames_follow(timing, stream, first, front)
  }
}

// The frames in the first `count` stretches have just their bytes.
internal proof fn cutting_keeps_the_stretches(
  timing: Timing,
  stream: [TimedByte],
  caller_ends: [Int],
  stretches: [Span],
  count: Int,
) {
  spec frames = frames_of_stream(timing, stream, stretches[..count])

  require is_splitting(timing, stream, caller_ends, stretches), 0 <= count <= stretches.size

  claim frames.flat_map(frame => frame.bytes) == stretches[..count].flat_map(frame => frame.bytes)

  if count > 0 {
    cutting_keeps_the_stretches(timing, stream, caller_ends, stretches, count - 1)
    stretch_is_in_place(timing, stream, caller_ends, stretches, count - 1)
    timed = stream[size_of(stretches[..count - 1])..size_of(stretches[..count])]
    shortest_pieces_are_a_way(timing, timed, timed.size)
    shortest_pieces_are_a_way(timing, timed[1..], timed.size - 1)
  }
}

// A frame in one of the first `count` stretches is among the frames of them all.
internal proof fn a_stretchs_frame_is_counted(
  timing: Timing,
  stream: [TimedByte],
  caller_ends: [Int],
  stretches: [Span],
  count: Int,
  at: Int,
  frame: Span,
) {
  spec (start, end) = (size_of(stretches[..at]), size_of(stretches[..at + 1]))

  require is_splitting(timing, stream, caller_ends, stretches), 0 <= at < count <= stretches.size
  require 0 <= start <= end <= stream.size,
    frames_of_stretch(timing, stream[start..end], stretches[at]).has(frame)

  claim frames_of_stream(timing, stream, stretches[..count]).has(frame)

  stretch_is_in_place(timing, stream, caller_ends, stretches, count - 1)
  if at < count - 1 {
    a_stretchs_frame_is_counted(timing, stream, caller_ends, stretches, count - 1, at, frame)
  }
}
