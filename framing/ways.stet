// What a way to cut a stretch is, and which one is taken. The first half is in the words of
// NOTES.md's rule 4.

part of framing

// The silence between two bytes, plus the latency, exceeds the line's own frame gap.
internal spec fn is_doubtful(timing: Timing, earlier: Duration, later: Duration) -> Bool {
  own_frame_gap = timing.frame_gap.micros() - timing.latency.micros()
  silence(timing, earlier, later) + timing.latency.micros() > own_frame_gap
}

// These bytes of a stretch are a good frame of at most 256, which begins where a cut is allowed.
internal spec fn is_piece(timing: Timing, timed: [TimedByte], start: Int, end: Int) -> Bool {
  0 <= start < end <= min(timed.size, start + 256)
    and (start == 0 or is_doubtful(timing, timed[start - 1].at, timed[start].at))
    and has_no_silence_over(timing, timed[start..end], timing.longest_pause)
    and passes_checksum(timed[start..end].map(byte => byte.value))
}

spec fn as_frame(piece: [TimedByte]) -> Span {
  require 0 < piece.size <= 256

  Span {
    bytes: piece.map(byte => byte.value),
    first_at: piece[0].at,
    last_at: piece[piece.size - 1].at,
    is_broken: false,
  }
}

// A list of frames of any length, for a claim about every way to cut a stretch.
internal spec data FrameList { frames: List<Span> }

// These frames are a way to cut the bytes before `end` into pieces.
internal spec fn is_way(timing: Timing, timed: [TimedByte], end: Int, frames: [Span]) -> Bool {
  decreases frames.size
  claim if result { size_of(frames) == end and frames.size <= end }

  last = frames.last() else return end == 0
  start = end - last.bytes.size
  is_piece(timing, timed, start, end)
    and last == as_frame(timed[start..end])
    and is_way(timing, timed, start, frames[..frames.size - 1])
}

// Where the frames begin and end, if they're laid end to end from 0.
internal spec fn cuts_of(frames: [Span]) -> [Int] {
  decreases frames.size
  claim result.has(0) and result.has(size_of(frames))
  claim every at in result { 0 <= at <= size_of(frames) }

  if frames.size == 0 { [0] } else { cuts_of(frames[..frames.size - 1]) + [size_of(frames)] }
}

// `way` cuts nowhere that `other` doesn't. So it's the same way, or only joins the other's frames.
internal spec fn joins(way: [Span], other: [Span]) -> Bool {
  every at in cuts_of(way) { cuts_of(other).has(at) }
}

// This is a way to cut the stretch, and isn't set aside for only joining frames of another.
spec fn is_left(timing: Timing, timed: [TimedByte], way: [Span]) -> Bool {
  is_way(timing, timed, timed.size, way) and every other: FrameList {
    if is_way(timing, timed, timed.size, other.frames) and joins(way, other.frames) {
      other.frames == way
    }
  }
}

internal spec fn is_only_way_left(timing: Timing, timed: [TimedByte], way: [Span]) -> Bool {
  is_left(timing, timed, way) and every other: FrameList {
    if is_left(timing, timed, other.frames) { other.frames == way }
  }
}

// The second half says the same by positions, which is how the search works. Exactly one way is
// left just when there's a finest way, as the laws in proved/ways.stet show.

// The bytes from `from` to `to` are pieces, end to end. A way is such a division of all of a
// stretch.
internal spec fn divides(timing: Timing, timed: [TimedByte], from: Int, to: Int) -> Bool {
  decreases to
  claim if result { from <= to }

  from == to or any start in 0..to {
    is_piece(timing, timed, start, to) and divides(timing, timed, from, start)
  }
}

// Some way to divide the bytes before `end` cuts at `at`, or begins or ends there.
internal spec fn is_cut(timing: Timing, timed: [TimedByte], end: Int, at: Int) -> Bool {
  divides(timing, timed, 0, at) and divides(timing, timed, at, end)
}

// One way to divide the bytes before `end` has the cuts of them all, so the others only join its
// frames.
internal spec fn has_finest_way(timing: Timing, timed: [TimedByte], end: Int) -> Bool {
  divides(timing, timed, 0, end) and every earlier in 0..end, later in earlier..end {
    if is_cut(timing, timed, end, earlier) and is_cut(timing, timed, end, later) {
      divides(timing, timed, earlier, later)
    }
  }
}

// Some way to divide the bytes before `end` has a last piece that begins at `start`.
internal spec fn is_last_piece(timing: Timing, timed: [TimedByte], start: Int, end: Int) -> Bool {
  is_piece(timing, timed, start, end) and divides(timing, timed, 0, start)
}

// The latest such start before `limit`, or -1 if there's none.
internal spec fn last_cut(timing: Timing, timed: [TimedByte], end: Int, limit: Int) -> Int {
  decreases limit
  claim result == -1 or 0 <= result < limit and is_last_piece(timing, timed, result, end)
  claim every start in result + 1..limit { not is_last_piece(timing, timed, start, end) }

  if limit <= 0 { return -1 }
  start = limit - 1
  if is_last_piece(timing, timed, start, end) { start } else { last_cut(timing, timed, end, start) }
}

// The frames of the way that goes back from `end` by the shortest pieces. If there's a finest way,
// it's this one.
internal spec fn shortest_pieces(timing: Timing, timed: [TimedByte], end: Int) -> [Span] {
  decreases end

  start = last_cut(timing, timed, end, end)
  if start < 0 { return [] }
  shortest_pieces(timing, timed, start) + [as_frame(timed[start..end])]
}
