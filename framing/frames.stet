// The frames that a stretch becomes, by its ways and any stray 00, and how they're counted.

part of framing

internal spec fn is_good(frame: Span) -> Bool {
  not frame.is_broken and passes_checksum(frame.bytes)
}

// A stretch is the frames of its finest way, or one frame if it has none.
internal spec fn frames_without_skipping(
  timing: Timing,
  timed: [TimedByte],
  stretch: Span,
) -> [Span] {
  if has_finest_way(timing, timed, timed.size) {
    shortest_pieces(timing, timed, timed.size)
  } else {
    [stretch]
  }
}

// The line skips a stray 00, and the stretch has a 00 in front of its other bytes. That may be the
// first byte of a frame, so it's only stray if the stretch can't be good frames with it.
internal spec fn has_stray(timing: Timing, timed: [TimedByte], stretch: Span) -> Bool {
  timing.skips_stray_zero
    and 1 < timed.size == stretch.bytes.size
    and timed[0].value == 0
    and not is_good(stretch)
    and not divides(timing, timed, 0, timed.size)
}

// A stray 00 is a frame of its own, and the rest of its stretch is judged as if it had come alone.
internal spec fn frames_of_stretch(timing: Timing, timed: [TimedByte], stretch: Span) -> [Span] {
  if has_stray(timing, timed, stretch) {
    [as_frame(timed[..1])]
      + frames_without_skipping(timing, timed[1..], as_stretch(timing, timed[1..]))
  } else {
    frames_without_skipping(timing, timed, stretch)
  }
}

// The frames in stretches that lie end to end from the start of the stream.
internal spec fn frames_of_stream(
  timing: Timing,
  stream: [TimedByte],
  stretches: [Span],
) -> [Span] {
  decreases stretches.size

  last = stretches.last() else return []
  front = stretches[..stretches.size - 1]
  (start, end) = (size_of(front), size_of(stretches))
  if not (0 <= start <= end <= stream.size) { return [] }
  frames_of_stream(timing, stream, front) + frames_of_stretch(timing, stream[start..end], last)
}

// Each of the frames is counted once, under what became of it.
internal spec fn is_count_of(counts: Counts, frames: [Span]) -> Bool {
  counts.delivered == frames.count(is_good)
    and counts.broken == frames.count(frame => frame.is_broken)
    and counts.bad_checksum
      == frames.count(frame => not frame.is_broken and not passes_checksum(frame.bytes))
}
