// What it means to frame a stream correctly, in the terms of SPEC.md. None of this is compiled, and
// it calls none of the code that it judges.

part lemmas/stretches, lemmas/ways, lemmas/frames, lemmas/history

import ./checksum { passes_checksum }
import ./splitter { Span, TimedByte }
import ./tally { Counts }
import ./timing { Timing }

// How long the line was idle between two bytes, in microseconds.
internal spec fn silence(timing: Timing, earlier: Duration, later: Duration) -> Int {
  later.micros() - earlier.micros() - timing.character.micros()
}

// Whether a byte that arrived at `next_at`, after this stream, would have to start a stretch.
internal spec fn is_boundary(timing: Timing, stream: [TimedByte], next_at: Duration) -> Bool {
  stream.size == 0
    or silence(timing, stream[stream.size - 1].at, next_at) > timing.frame_gap.micros()
}

// The stretch holds just these bytes, none of which should have started another, and it's broken
// exactly if there's too long a pause between two of them.
internal spec fn is_stretch_of(timing: Timing, timed: [TimedByte], stretch: Span) -> Bool {
  timed.size > 0
    and stretch.bytes == timed.map(byte => byte.value)
    and stretch.first_at == timed[0].at
    and stretch.last_at == timed[timed.size - 1].at
    and has_no_silence_over(timing, timed, timing.frame_gap)
    and stretch.is_broken == not has_no_silence_over(timing, timed, timing.longest_pause)
}

internal spec fn has_no_silence_over(timing: Timing, timed: [TimedByte], limit: Duration) -> Bool {
  every i in 1..timed.size {
    silence(timing, timed[i - 1].at, timed[i].at) <= limit.micros()
  }
}

// The stretches lie end to end over the whole stream. Each one starts at a boundary or at one of
// `caller_ends`, and has none of those inside it. They're the positions at which the caller ended a
// stretch, by `finish` or `quiet_until`.
internal spec fn is_splitting(
  timing: Timing,
  stream: [TimedByte],
  caller_ends: [Int],
  stretches: [Span],
) -> Bool {
  decreases stretches.size

  last = stretches.last() else return stream.size == 0
  start = stream.size - last.bytes.size
  0 <= start < stream.size
    and is_stretch_of(timing, stream[start..], last)
    and (is_boundary(timing, stream[..start], stream[start].at) or caller_ends.has(start))
    and (every at in caller_ends { not (start < at < stream.size) })
    and is_splitting(timing, stream[..start], caller_ends, stretches[..stretches.size - 1])
}

internal spec fn is_good(frame: Span) -> Bool {
  not frame.is_broken and passes_checksum(frame.bytes)
}

// The silence between two bytes, plus the latency, exceeds the line's own frame gap.
internal spec fn is_doubtful(timing: Timing, earlier: Duration, later: Duration) -> Bool {
  own_frame_gap = timing.frame_gap.micros() - timing.latency.micros()
  silence(timing, earlier, later) + timing.latency.micros() > own_frame_gap
}

// These bytes of a stretch are a good frame of at most 256, which begins where a cut is allowed.
internal spec fn is_piece(timing: Timing, timed: [TimedByte], start: Int, end: Int) -> Bool {
  0 <= start < end <= min(timed.size, start + 256)
    and (start == 0 or is_doubtful(timing, timed[start - 1].at, timed[start].at))
    and has_no_silence_over(timing, timed[start..end], timing.longest_pause)
    and passes_checksum(timed[start..end].map(byte => byte.value))
}

// The bytes from `from` to `to` are pieces, end to end. A way is such a division of all of a
// stretch.
internal spec fn divides(timing: Timing, timed: [TimedByte], from: Int, to: Int) -> Bool {
  decreases to
  claim if result { from <= to }

  from == to or any start in 0..to {
    is_piece(timing, timed, start, to) and divides(timing, timed, from, start)
  }
}

// Some way to divide the bytes before `end` cuts at `at`, or begins or ends there.
internal spec fn is_cut(timing: Timing, timed: [TimedByte], end: Int, at: Int) -> Bool {
  divides(timing, timed, 0, at) and divides(timing, timed, at, end)
}

// One way to divide the bytes before `end` has the cuts of them all, so the others only join its
// frames.
internal spec fn has_finest_way(timing: Timing, timed: [TimedByte], end: Int) -> Bool {
  divides(timing, timed, 0, end) and every earlier in 0..end, later in earlier..end {
    if is_cut(timing, timed, end, earlier) and is_cut(timing, timed, end, later) {
      divides(timing, timed, earlier, later)
    }
  }
}

// Some way to divide the bytes before `end` has a last piece that begins at `start`.
internal spec fn is_last_piece(timing: Timing, timed: [TimedByte], start: Int, end: Int) -> Bool {
  is_piece(timing, timed, start, end) and divides(timing, timed, 0, start)
}

// The latest such start before `limit`, or -1 if there's none.
internal spec fn last_cut(timing: Timing, timed: [TimedByte], end: Int, limit: Int) -> Int {
  decreases limit
  claim result == -1 or 0 <= result < limit and is_last_piece(timing, timed, result, end)
  claim every start in result + 1..limit { not is_last_piece(timing, timed, start, end) }

  if limit <= 0 { return -1 }
  start = limit - 1
  if is_last_piece(timing, timed, start, end) { start } else { last_cut(timing, timed, end, start) }
}

// The frames of the way that goes back from `end` by the shortest pieces. If there's a finest way,
// it's this one.
internal spec fn shortest_pieces(timing: Timing, timed: [TimedByte], end: Int) -> [Span] {
  decreases end

  start = last_cut(timing, timed, end, end)
  if start < 0 { return [] }
  shortest_pieces(timing, timed, start) + [as_frame(timed[start..end])]
}

internal spec fn as_frame(piece: [TimedByte]) -> Span {
  require 0 < piece.size <= 256

  Span {
    bytes: piece.map(byte => byte.value),
    first_at: piece[0].at,
    last_at: piece[piece.size - 1].at,
    is_broken: false,
  }
}

// A stretch is the frames of its finest way, or one frame if it has none.
internal spec fn frames_without_skipping(
  timing: Timing,
  timed: [TimedByte],
  stretch: Span,
) -> [Span] {
  if has_finest_way(timing, timed, timed.size) {
    shortest_pieces(timing, timed, timed.size)
  } else {
    [stretch]
  }
}

// The line skips a stray 00, and the stretch has a 00 in front of its other bytes. That may be the
// first byte of a frame, so it's only stray if the stretch can't be good frames with it.
internal spec fn has_stray(timing: Timing, timed: [TimedByte], stretch: Span) -> Bool {
  timing.skips_stray_zero
    and 1 < timed.size == stretch.bytes.size
    and timed[0].value == 0
    and not is_good(stretch)
    and not divides(timing, timed, 0, timed.size)
}

// The stretch that these bytes would be if they had come alone.
internal spec fn as_stretch(timing: Timing, timed: [TimedByte]) -> Span {
  require 0 < timed.size <= 1 << 48

  Span {
    bytes: timed.map(byte => byte.value),
    first_at: timed[0].at,
    last_at: timed[timed.size - 1].at,
    is_broken: not has_no_silence_over(timing, timed, timing.longest_pause),
  }
}

// A stray 00 is a frame of its own, and the rest of its stretch is judged as if it had come alone.
internal spec fn frames_of_stretch(timing: Timing, timed: [TimedByte], stretch: Span) -> [Span] {
  if has_stray(timing, timed, stretch) {
    [as_frame(timed[..1])]
      + frames_without_skipping(timing, timed[1..], as_stretch(timing, timed[1..]))
  } else {
    frames_without_skipping(timing, timed, stretch)
  }
}

internal spec fn size_of(frames: [Span]) -> Int { frames.sum(frame => frame.bytes.size) }

// The frames in stretches that lie end to end from the start of the stream.
internal spec fn frames_of_stream(
  timing: Timing,
  stream: [TimedByte],
  stretches: [Span],
) -> [Span] {
  decreases stretches.size

  last = stretches.last() else return []
  front = stretches[..stretches.size - 1]
  (start, end) = (size_of(front), size_of(stretches))
  if not (0 <= start <= end <= stream.size) { return [] }
  frames_of_stream(timing, stream, front) + frames_of_stretch(timing, stream[start..end], last)
}

// The stretches lie end to end from the start of the stream, which may go on after them.
internal spec fn are_in_place(timing: Timing, stream: [TimedByte], stretches: [Span]) -> Bool {
  every at in 0..stretches.size {
    (start, end) = (size_of(stretches[..at]), size_of(stretches[..at + 1]))
    0 <= start < end <= stream.size and is_stretch_of(timing, stream[start..end], stretches[at])
  }
}

// Each of the frames is counted once, under what became of it.
internal spec fn is_count_of(counts: Counts, frames: [Span]) -> Bool {
  counts.delivered == frames.count(is_good)
    and counts.broken == frames.count(frame => frame.is_broken)
    and counts.bad_checksum
      == frames.count(frame => not frame.is_broken and not passes_checksum(frame.bytes))
}

// What a splitter has been given so far, and the stretches that it has returned.
internal spec data History {
  stream: List<TimedByte> = [],
  caller_ends: List<Int> = [],
  ended: List<Span> = [],
}

internal spec fn History.frames(self, timing: Timing) -> [Span] {
  frames_of_stream(timing, @stream, @ended)
}

internal spec fn History.then(self, batch: [TimedByte], ended: [Span]) -> History {
  History { stream: @stream + batch, caller_ends: @caller_ends, ended: @ended + ended }
}

// The history after the caller ends these stretches, at the end of the stream.
internal spec fn History.then_caller_ends(self, ended: [Span]) -> History {
  History { stream: @stream, caller_ends: @caller_ends + [@stream.size], ended: @ended + ended }
}

// The stretches that were returned, and then the open one, are the stream's stretches. One is open
// unless the stream is empty, or the caller has ended it since its last byte.
internal spec fn History.is_right(self, timing: Timing, open: Span?) -> Bool {
  is_splitting(timing, @stream, @caller_ends, @ended + as_list(open))
    and (open is none) == (@stream.size == 0 or @caller_ends.has(@stream.size))
    and every at in @caller_ends { at <= @stream.size }
}

internal spec fn as_list(open: Span?) -> [Span] {
  if open is some(stretch) { [stretch] } else { [] }
}

// Whatever came earlier, it's right for `batch` to end these stretches, and to turn the open
// stretch from `before` into `after`.
internal spec fn carries_on(
  timing: Timing,
  before: Span?,
  batch: [TimedByte],
  ended: [Span],
  after: Span?,
) -> Bool {
  every past: History {
    if past.is_right(timing, before) { past.then(batch, ended).is_right(timing, after) }
  }
}
