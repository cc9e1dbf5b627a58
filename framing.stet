// What it means to frame a stream correctly, in the terms of SPEC.md. None of this is compiled, and
// it calls none of the code that it judges.

import ./checksum { passes_checksum }
import ./splitter { Span, TimedByte }
import ./tally { Counts }
import ./timing { Timing }

// How long the line was idle between two bytes, in microseconds.
internal spec fn silence(timing: Timing, earlier: Duration, later: Duration) -> Int {
  later.micros() - earlier.micros() - timing.character.micros()
}

// Whether a byte that arrived at `next_at`, after this stream, would have to start a stretch.
internal spec fn is_boundary(timing: Timing, stream: [TimedByte], next_at: Duration) -> Bool {
  stream.size == 0
    or silence(timing, stream[stream.size - 1].at, next_at) > timing.frame_gap.micros()
}

// The stretch holds just these bytes, none of which should have started another, and it's broken
// exactly if there's too long a pause between two of them.
internal spec fn is_stretch_of(timing: Timing, timed: [TimedByte], stretch: Span) -> Bool {
  timed.size > 0
    and stretch.bytes == timed.map(byte => byte.value)
    and stretch.first_at == timed[0].at
    and stretch.last_at == timed[timed.size - 1].at
    and has_no_silence_over(timing, timed, timing.frame_gap)
    and stretch.is_broken == not has_no_silence_over(timing, timed, timing.longest_pause)
}

internal spec fn has_no_silence_over(timing: Timing, timed: [TimedByte], limit: Duration) -> Bool {
  every i in 1..timed.size {
    silence(timing, timed[i - 1].at, timed[i].at) <= limit.micros()
  }
}

// The stretches lie end to end over the whole stream. Each one starts at a boundary or at one of
// `caller_ends`, and has none of those inside it. They're the positions at which the caller ended a
// stretch, by `finish` or `quiet_until`.
internal spec fn is_splitting(
  timing: Timing,
  stream: [TimedByte],
  caller_ends: [Int],
  stretches: [Span],
) -> Bool {
  decreases stretches.size

  last = stretches.last() else return stream.size == 0
  start = stream.size - last.bytes.size
  0 <= start < stream.size
    and is_stretch_of(timing, stream[start..], last)
    and (is_boundary(timing, stream[..start], stream[start].at) or caller_ends.has(start))
    and (every at in caller_ends { not (start < at < stream.size) })
    and is_splitting(timing, stream[..start], caller_ends, stretches[..stretches.size - 1])
}

internal spec fn is_good(frame: Span) -> Bool {
  not frame.is_broken and passes_checksum(frame.bytes)
}

// The silence between two bytes, plus the latency, exceeds the line's own frame gap.
internal spec fn is_doubtful(timing: Timing, earlier: Duration, later: Duration) -> Bool {
  own_frame_gap = timing.frame_gap.micros() - timing.latency.micros()
  silence(timing, earlier, later) + timing.latency.micros() > own_frame_gap
}

// These bytes of a stretch are a good frame of at most 256, which begins where a cut is allowed.
internal spec fn is_piece(timing: Timing, timed: [TimedByte], start: Int, end: Int) -> Bool {
  0 <= start < end <= min(timed.size, start + 256)
    and (start == 0 or is_doubtful(timing, timed[start - 1].at, timed[start].at))
    and has_no_silence_over(timing, timed[start..end], timing.longest_pause)
    and passes_checksum(timed[start..end].map(byte => byte.value))
}

// The bytes from `from` to `to` are pieces, end to end. A way is such a division of all of a
// stretch.
internal spec fn divides(timing: Timing, timed: [TimedByte], from: Int, to: Int) -> Bool {
  decreases to
  claim if result { from <= to }

  from == to or any start in 0..to {
    is_piece(timing, timed, start, to) and divides(timing, timed, from, start)
  }
}

// Some way to divide the bytes before `end` cuts at `at`, or begins or ends there.
internal spec fn is_cut(timing: Timing, timed: [TimedByte], end: Int, at: Int) -> Bool {
  divides(timing, timed, 0, at) and divides(timing, timed, at, end)
}

// One way to divide the bytes before `end` has the cuts of them all, so the others only join its
// frames.
internal spec fn has_finest_way(timing: Timing, timed: [TimedByte], end: Int) -> Bool {
  divides(timing, timed, 0, end) and every earlier in 0..end, later in earlier..end {
    if is_cut(timing, timed, end, earlier) and is_cut(timing, timed, end, later) {
      divides(timing, timed, earlier, later)
    }
  }
}

// Some way to divide the bytes before `end` has a last piece that begins at `start`.
internal spec fn is_last_piece(timing: Timing, timed: [TimedByte], start: Int, end: Int) -> Bool {
  is_piece(timing, timed, start, end) and divides(timing, timed, 0, start)
}

// The latest such start before `limit`, or -1 if there's none.
internal spec fn last_cut(timing: Timing, timed: [TimedByte], end: Int, limit: Int) -> Int {
  decreases limit
  claim result == -1 or 0 <= result < limit and is_last_piece(timing, timed, result, end)
  claim every start in result + 1..limit { not is_last_piece(timing, timed, start, end) }

  if limit <= 0 { return -1 }
  start = limit - 1
  if is_last_piece(timing, timed, start, end) { start } else { last_cut(timing, timed, end, start) }
}

// The frames of the way that goes back from `end` by the shortest pieces. If there's a finest way,
// it's this one.
internal spec fn shortest_pieces(timing: Timing, timed: [TimedByte], end: Int) -> [Span] {
  decreases end

  start = last_cut(timing, timed, end, end)
  if start < 0 { return [] }
  shortest_pieces(timing, timed, start) + [as_frame(timed[start..end])]
}

internal spec fn as_frame(piece: [TimedByte]) -> Span {
  require 0 < piece.size <= 256

  Span {
    bytes: piece.map(byte => byte.value),
    first_at: piece[0].at,
    last_at: piece[piece.size - 1].at,
    is_broken: false,
  }
}

// A stretch is the frames of its finest way, or one frame if it has none.
internal spec fn frames_without_skipping(
  timing: Timing,
  timed: [TimedByte],
  stretch: Span,
) -> [Span] {
  if has_finest_way(timing, timed, timed.size) {
    shortest_pieces(timing, timed, timed.size)
  } else {
    [stretch]
  }
}

// The line skips a stray 00, and the stretch has a 00 in front of its other bytes. That may be the
// first byte of a frame, so it's only stray if the stretch can't be good frames with it.
internal spec fn has_stray(timing: Timing, timed: [TimedByte], stretch: Span) -> Bool {
  timing.skips_stray_zero
    and 1 < timed.size == stretch.bytes.size
    and timed[0].value == 0
    and not is_good(stretch)
    and not divides(timing, timed, 0, timed.size)
}

// The stretch that these bytes would be if they had come alone.
internal spec fn as_stretch(timing: Timing, timed: [TimedByte]) -> Span {
  require 0 < timed.size <= 1 << 48

  Span {
    bytes: timed.map(byte => byte.value),
    first_at: timed[0].at,
    last_at: timed[timed.size - 1].at,
    is_broken: not has_no_silence_over(timing, timed, timing.longest_pause),
  }
}

// A stray 00 is a frame of its own, and the rest of its stretch is judged as if it had come alone.
internal spec fn frames_of_stretch(timing: Timing, timed: [TimedByte], stretch: Span) -> [Span] {
  if has_stray(timing, timed, stretch) {
    [as_frame(timed[..1])]
      + frames_without_skipping(timing, timed[1..], as_stretch(timing, timed[1..]))
  } else {
    frames_without_skipping(timing, timed, stretch)
  }
}

internal spec fn size_of(frames: [Span]) -> Int { frames.sum(frame => frame.bytes.size) }

// The frames in stretches that lie end to end from the start of the stream.
internal spec fn frames_of_stream(
  timing: Timing,
  stream: [TimedByte],
  stretches: [Span],
) -> [Span] {
  decreases stretches.size

  last = stretches.last() else return []
  front = stretches[..stretches.size - 1]
  (start, end) = (size_of(front), size_of(stretches))
  if not (0 <= start <= end <= stream.size) { return [] }
  frames_of_stream(timing, stream, front) + frames_of_stretch(timing, stream[start..end], last)
}

// The stretches lie end to end from the start of the stream, which may go on after them.
internal spec fn are_in_place(timing: Timing, stream: [TimedByte], stretches: [Span]) -> Bool {
  every at in 0..stretches.size {
    (start, end) = (size_of(stretches[..at]), size_of(stretches[..at + 1]))
    0 <= start < end <= stream.size and is_stretch_of(timing, stream[start..end], stretches[at])
  }
}

// Each of the frames is counted once, under what became of it.
internal spec fn is_count_of(counts: Counts, frames: [Span]) -> Bool {
  counts.delivered == frames.count(is_good)
    and counts.broken == frames.count(frame => frame.is_broken)
    and counts.bad_checksum
      == frames.count(frame => not frame.is_broken and not passes_checksum(frame.bytes))
}

// What a splitter has been given so far, and the stretches that it has returned.
internal spec data History {
  stream: List<TimedByte> = [],
  caller_ends: List<Int> = [],
  ended: List<Span> = [],
}

internal spec fn History.frames(self, timing: Timing) -> [Span] {
  frames_of_stream(timing, @stream, @ended)
}

internal spec fn History.then(self, batch: [TimedByte], ended: [Span]) -> History {
  History { stream: @stream + batch, caller_ends: @caller_ends, ended: @ended + ended }
}

// The history after the caller ends these stretches, at the end of the stream.
internal spec fn History.then_caller_ends(self, ended: [Span]) -> History {
  History { stream: @stream, caller_ends: @caller_ends + [@stream.size], ended: @ended + ended }
}

// The stretches that were returned, and then the open one, are the stream's stretches. One is open
// unless the stream is empty, or the caller has ended it since its last byte.
internal spec fn History.is_right(self, timing: Timing, open: Span?) -> Bool {
  is_splitting(timing, @stream, @caller_ends, @ended + as_list(open))
    and (open is none) == (@stream.size == 0 or @caller_ends.has(@stream.size))
    and every at in @caller_ends { at <= @stream.size }
}

internal spec fn as_list(open: Span?) -> [Span] {
  if open is some(stretch) { [stretch] } else { [] }
}

// Whatever came earlier, it's right for `batch` to end these stretches, and to turn the open
// stretch from `before` into `after`.
internal spec fn carries_on(
  timing: Timing,
  before: Span?,
  batch: [TimedByte],
  ended: [Span],
  after: Span?,
) -> Bool {
  every past: History {
    if past.is_right(timing, before) { past.then(batch, ended).is_right(timing, after) }
  }
}

// The rest of this file is lemmas.

// A gap-free run either joins the open stretch, or ends it and starts the next.
internal proof fn run_carries_on(
  timing: Timing,
  before: Span?,
  run: [TimedByte],
  ended: [Span],
  after: Span,
) {
  require run.size > 0, has_no_silence_over(timing, run, timing.longest_pause)
  require after.last_at == run[run.size - 1].at
  require if before is some(stretch)
      and silence(timing, stretch.last_at, run[0].at) <= timing.frame_gap.micros() {
    ended.size == 0
      and after.bytes == stretch.bytes + run.map(byte => byte.value)
      and after.first_at == stretch.first_at
      and after.is_broken
        == (stretch.is_broken
          or silence(timing, stretch.last_at, run[0].at) > timing.longest_pause.micros())
  } else {
    is_stretch_of(timing, run, after)
      and if before is some(stretch) { ended == [stretch] } else { ended.size == 0 }
  }

  claim carries_on(timing, before, run, ended, after)
}

// Two right steps in a row make one.
internal proof fn carries_on_twice(
  timing: Timing,
  before: Span?,
  front: [TimedByte],
  front_ended: [Span],
  middle: Span?,
  back: [TimedByte],
  back_ended: [Span],
  after: Span?,
) {
  require carries_on(timing, before, front, front_ended, middle),
    carries_on(timing, middle, back, back_ended, after)
  claim carries_on(timing, before, front + back, front_ended + back_ended, after)
}

// A caller's end at the end of the stream, or beyond it, changes none of its stretches.
internal proof fn a_later_caller_end_changes_nothing(
  timing: Timing,
  stream: [TimedByte],
  caller_ends: [Int],
  stretches: [Span],
  at: Int,
) {
  require is_splitting(timing, stream, caller_ends, stretches), at >= stream.size
  claim is_splitting(timing, stream, caller_ends + [at], stretches)

  if stretches.last() is some(last) {
    start = stream.size - last.bytes.size
    a_later_caller_end_changes_nothing(
      timing,
      stream[..start],
      caller_ends,
      stretches[..stretches.size - 1],
      at,
    )
  }
}

internal proof fn stretches_hold_every_byte(
  timing: Timing,
  stream: [TimedByte],
  caller_ends: [Int],
  stretches: [Span],
) {
  require is_splitting(timing, stream, caller_ends, stretches)
  claim stretches.flat_map(stretch => stretch.bytes) == stream.map(byte => byte.value)
  claim stretches.sum(stretch => stretch.bytes.size) == stream.size

  if stretches.last() is some(last) {
    start = stream.size - last.bytes.size
    stretches_hold_every_byte(timing, stream[..start], caller_ends, stretches[..stretches.size - 1])
  }
}

// When more stretches end, the frames so far stay as they were, and the new ones follow.
internal proof fn frames_carry_on(
  timing: Timing,
  past: History,
  now: History,
  ended: [Span],
  open: Span?,
) {
  spec done = size_of(past.ended)

  require now.is_right(timing, open), now.ended == past.ended + ended
  require past.stream.is_prefix_of(now.stream), done <= past.stream.size

  claim size_of(now.ended) == done + size_of(ended) and size_of(now.ended) <= now.stream.size
  claim are_in_place(timing, now.stream[done..], ended)
  claim now.frames(timing)
    == past.frames(timing)
      + if timing.may_cut() { frames_of_stream(timing, now.stream[done..], ended) } else { ended }

  later_stretches_are_in_place(
    timing,
    now.stream,
    now.caller_ends,
    past.ended,
    ended,
    as_list(open),
  )
  later_bytes_change_no_frame(timing, past.stream, now.stream, past.ended)
  later_frames_follow(timing, now.stream, past.ended, ended)
  if not timing.may_cut() {
    stretches = now.ended + as_list(open)
    without_latency_or_skipping_nothing_is_cut(
      timing, now.stream, now.caller_ends, stretches, now.ended.size,
    )
    without_latency_or_skipping_nothing_is_cut(
      timing, now.stream, now.caller_ends, stretches, past.ended.size,
    )
  }
}

proof fn later_bytes_change_no_frame(
  timing: Timing,
  stream: [TimedByte],
  longer: [TimedByte],
  stretches: [Span],
) {
  require stream.is_prefix_of(longer), size_of(stretches) <= stream.size
  claim frames_of_stream(timing, longer, stretches) == frames_of_stream(timing, stream, stretches)

  if stretches.size > 0 {
    front = stretches[..stretches.size - 1]
    later_bytes_change_no_frame(timing, stream, longer, front)
  }
}

internal proof fn later_frames_follow(
  timing: Timing,
  stream: [TimedByte],
  first: [Span],
  second: [Span],
) {
  spec middle = size_of(first)

  require middle + size_of(second) <= stream.size

  claim frames_of_stream(timing, stream, first + second)
    == frames_of_stream(timing, stream, first) + frames_of_stream(timing, stream[middle..], second)

  if second.size > 0 {
    front = second[..second.size - 1]
    later_frames_follow(timing, stream, first, front)
  }
}

// Each stretch lies in the stream just after those before it.
internal proof fn stretch_is_in_place(
  timing: Timing,
  stream: [TimedByte],
  caller_ends: [Int],
  stretches: [Span],
  at: Int,
) {
  spec (start, end) = (size_of(stretches[..at]), size_of(stretches[..at + 1]))

  require is_splitting(timing, stream, caller_ends, stretches), 0 <= at < stretches.size

  claim 0 <= start < end <= stream.size and is_stretch_of(timing, stream[start..end], stretches[at])
  claim is_boundary(timing, stream[..start], stream[start].at) or caller_ends.has(start)

  front = stretches[..stretches.size - 1]
  rest = stream[..stream.size - stretches[front.size].bytes.size]
  stretches_hold_every_byte(timing, rest, caller_ends, front)
  if at < front.size { stretch_is_in_place(timing, rest, caller_ends, front, at) }
}

proof fn later_stretches_are_in_place(
  timing: Timing,
  stream: [TimedByte],
  caller_ends: [Int],
  front: [Span],
  middle: [Span],
  back: [Span],
) {
  spec (stretches, done) = (front + middle + back, size_of(front))

  require is_splitting(timing, stream, caller_ends, stretches), done <= stream.size

  claim are_in_place(timing, stream[done..], middle)

  prove every at in 0..middle.size {
    (start, end) = (size_of(middle[..at]), size_of(middle[..at + 1]))
    0 <= start < end <= stream.size - done
      and is_stretch_of(timing, stream[done..][start..end], middle[at])
  } by {
    stretch_is_in_place(timing, stream, caller_ends, stretches, front.size + at)
  }
}

// With no latency and no skipping, each of the first `count` stretches is one frame.
internal proof fn without_latency_or_skipping_nothing_is_cut(
  timing: Timing,
  stream: [TimedByte],
  caller_ends: [Int],
  stretches: [Span],
  count: Int,
) {
  require timing.latency == 0s,
    not timing.skips_stray_zero,
    is_splitting(timing, stream, caller_ends, stretches),
    0 <= count <= stretches.size
  claim frames_of_stream(timing, stream, stretches[..count]) == stretches[..count]

  if count > 0 {
    without_latency_or_skipping_nothing_is_cut(timing, stream, caller_ends, stretches, count - 1)
    stretch_is_in_place(timing, stream, caller_ends, stretches, count - 1)
    timed = stream[size_of(stretches[..count - 1])..size_of(stretches[..count])]
    without_doubts_nothing_is_cut(timing, timed, stretches[count - 1])
  }
}

// With no latency, the only way that a stretch can have is to be one good frame.
internal proof fn without_doubts_nothing_is_cut(timing: Timing, timed: [TimedByte], stretch: Span) {
  require timing.latency == 0s, is_stretch_of(timing, timed, stretch)
  claim is_good(stretch) or not divides(timing, timed, 0, timed.size)
  claim frames_without_skipping(timing, timed, stretch) == [stretch]
}

// If no shorter piece begins a stretch, its only way can be to stay whole.
internal proof fn with_no_first_cut_it_is_whole(timing: Timing, timed: [TimedByte], stretch: Span) {
  require is_stretch_of(timing, timed, stretch)
  require every end in 1..timed.size { not is_piece(timing, timed, 0, end) }
  claim frames_without_skipping(timing, timed, stretch) == [stretch]

  prove every end in 1..timed.size { not divides(timing, timed, 0, end) }
}

internal proof fn divisions_join(timing: Timing, timed: [TimedByte], from: Int, at: Int, to: Int) {
  require divides(timing, timed, from, at), divides(timing, timed, at, to)
  decreases to
  claim divides(timing, timed, from, to)

  prove every start in 0..to {
    if is_piece(timing, timed, start, to) and divides(timing, timed, at, start) {
      divides(timing, timed, from, start)
    }
  } by {
    divisions_join(timing, timed, from, at, start)
  }
}

// If there's a finest way, it has one to each of its cuts, and goes through the latest.
internal proof fn a_finest_way_goes_back(timing: Timing, timed: [TimedByte], end: Int, at: Int) {
  spec latest = last_cut(timing, timed, end, end)

  require has_finest_way(timing, timed, end), is_cut(timing, timed, end, at), at < end

  claim has_finest_way(timing, timed, at)
  claim is_last_piece(timing, timed, latest, end) and divides(timing, timed, at, latest)

  prove every cut in 0..at {
    if is_cut(timing, timed, at, cut) { is_cut(timing, timed, end, cut) }
  } by {
    divisions_join(timing, timed, cut, at, end)
  }

  prove is_cut(timing, timed, end, latest)
}
