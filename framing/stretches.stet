// What it means to split a stream into stretches, in the terms of NOTES.md's rule 1.

part of framing

// How long the line was idle between two bytes, in microseconds.
internal spec fn silence(timing: Timing, earlier: Duration, later: Duration) -> Int {
  later.micros() - earlier.micros() - timing.character.micros()
}

internal spec fn has_no_silence_over(timing: Timing, timed: [TimedByte], limit: Duration) -> Bool {
  every i in 1..timed.size {
    silence(timing, timed[i - 1].at, timed[i].at) <= limit.micros()
  }
}

// Whether a byte that arrived at `next_at`, after this stream, would have to start a stretch.
internal spec fn is_boundary(timing: Timing, stream: [TimedByte], next_at: Duration) -> Bool {
  stream.size == 0
    or silence(timing, stream[stream.size - 1].at, next_at) > timing.frame_gap.micros()
}

// The stretch holds just these bytes, none of which should have started another, and it's broken
// exactly if there's too long a pause between two of them.
internal spec fn is_stretch_of(timing: Timing, timed: [TimedByte], stretch: Span) -> Bool {
  timed.size > 0
    and stretch.bytes == timed.map(byte => byte.value)
    and stretch.first_at == timed[0].at
    and stretch.last_at == timed[timed.size - 1].at
    and has_no_silence_over(timing, timed, timing.frame_gap)
    and stretch.is_broken == not has_no_silence_over(timing, timed, timing.longest_pause)
}

// The stretch that these bytes would be if they had come alone.
internal spec fn as_stretch(timing: Timing, timed: [TimedByte]) -> Span {
  require 0 < timed.size <= 1 << 48

  Span {
    bytes: timed.map(byte => byte.value),
    first_at: timed[0].at,
    last_at: timed[timed.size - 1].at,
    is_broken: not has_no_silence_over(timing, timed, timing.longest_pause),
  }
}

internal spec fn size_of(frames: [Span]) -> Int { frames.sum(frame => frame.bytes.size) }

// The stretches lie end to end over the whole stream. Each one starts at a boundary or at one of
// `caller_ends`, and has none of those inside it. They're the positions at which the caller ended a
// stretch, by `finish` or `quiet_until`.
internal spec fn is_splitting(
  timing: Timing,
  stream: [TimedByte],
  caller_ends: [Int],
  stretches: [Span],
) -> Bool {
  decreases stretches.size

  last = stretches.last() else return stream.size == 0
  start = stream.size - last.bytes.size
  0 <= start < stream.size
    and is_stretch_of(timing, stream[start..], last)
    and (is_boundary(timing, stream[..start], stream[start].at) or caller_ends.has(start))
    and (every at in caller_ends { not (start < at < stream.size) })
    and is_splitting(timing, stream[..start], caller_ends, stretches[..stretches.size - 1])
}

// The stretches lie end to end from the start of the stream, which may go on after them.
internal spec fn are_in_place(timing: Timing, stream: [TimedByte], stretches: [Span]) -> Bool {
  every at in 0..stretches.size {
    (start, end) = (size_of(stretches[..at]), size_of(stretches[..at + 1]))
    0 <= start < end <= stream.size and is_stretch_of(timing, stream[start..end], stretches[at])
  }
}

// There's a long silence or a caller's end on each side of these bytes, and neither among them.
internal spec fn stands_alone(
  timing: Timing,
  stream: [TimedByte],
  caller_ends: [Int],
  start: Int,
  end: Int,
) -> Bool {
  0 <= start < end <= stream.size
    and (is_boundary(timing, stream[..start], stream[start].at) or caller_ends.has(start))
    and (end == stream.size
      or is_boundary(timing, stream[..end], stream[end].at)
      or caller_ends.has(end))
    and has_no_silence_over(timing, stream[start..end], timing.frame_gap)
    and every at in caller_ends { not (start < at < end) }
}

internal spec fn are_at_boundaries(
  timing: Timing,
  stream: [TimedByte],
  caller_ends: [Int],
) -> Bool {
  every at in caller_ends {
    if 0 < at < stream.size {
      silence(timing, stream[at - 1].at, stream[at].at) > timing.frame_gap.micros()
    }
  }
}
