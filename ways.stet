// Which way a stretch is cut, in the words of NOTES.md's rule 4.

part of proved

// If exactly one way is left, the stretch is cut that way, even if it's good as a whole.
pub proof fn the_only_way_is_taken(timing: Timing, timed: [TimedByte], stretch: Span, way: [Span]) {
  require is_only_way_left(timing, timed, way)

  claim frames_without_skipping(timing, timed, stretch) == way

  size = timed.size
  prove every at in 0..size + 1 {
    if is_cut(timing, timed, size, at) { cuts_of(way).has(at) }
  } by {
    each_cut_has_a_way(timing, timed, size, at)
    every_way_joins_the_one_left(timing, timed, way_through(timing, timed, size, at), way)
  }

  a_way_divides(timing, timed, size, way)

  shortest_pieces_are_a_way(timing, timed, size)
  every_way_joins_the_finest(timing, timed, way)
}

// No other stretch is cut up, and nothing is picked out of one.
pub proof fn no_guess_is_made(timing: Timing, timed: [TimedByte], stretch: Span) {
  spec frames = frames_without_skipping(timing, timed, stretch)

  claim frames == [stretch] or is_only_way_left(timing, timed, frames)

  if has_finest_way(timing, timed, timed.size) {
    finest = FrameList { frames }
    shortest_pieces_are_a_way(timing, timed, timed.size)
    prove every other: FrameList {
      if is_way(timing, timed, timed.size, other.frames) {
        joins(other.frames, finest.frames)
          and (other.frames == frames or not joins(frames, other.frames))
      }
    } by {
      every_way_joins_the_finest(timing, timed, other.frames)
      joining_leaves_fewer(timing, timed, other.frames, frames)
      if joins(frames, other.frames) { joining_leaves_fewer(timing, timed, frames, other.frames) }
    }
  }
}

// The rest of this file is lemmas.

proof fn a_way_divides(timing: Timing, timed: [TimedByte], end: Int, way: [Span]) {
  require is_way(timing, timed, end, way)
  decreases way.size
  claim every from in cuts_of(way), to in cuts_of(way) {
    if from <= to { divides(timing, timed, from, to) }
  }

  if way.last() is some(last) {
    (start, front) = (end - last.bytes.size, way[..way.size - 1])
    a_way_divides(timing, timed, start, front)
  }
}

proof fn shortest_pieces_are_a_way(timing: Timing, timed: [TimedByte], end: Int) {
  spec way = shortest_pieces(timing, timed, end)

  require 0 <= end <= timed.size
  decreases end

  claim if divides(timing, timed, 0, end) {
    is_way(timing, timed, end, way)
      and way.flat_map(frame => frame.bytes) == timed[..end].map(byte => byte.value)
      and every frame in way { is_good(frame) }
  }

  start = last_cut(timing, timed, end, end)
  if start >= 0 { shortest_pieces_are_a_way(timing, timed, start) }
}

proof fn the_finest_way_has_every_cut(timing: Timing, timed: [TimedByte], end: Int, at: Int) {
  require has_finest_way(timing, timed, end), is_cut(timing, timed, end, at), end <= timed.size
  decreases end
  claim cuts_of(shortest_pieces(timing, timed, end)).has(at)

  shortest_pieces_are_a_way(timing, timed, end)
  if at < end {
    latest = last_cut(timing, timed, end, end)
    a_finest_way_goes_back(timing, timed, end, at)
    a_finest_way_goes_back(timing, timed, end, latest)
    the_finest_way_has_every_cut(timing, timed, latest, at)
  }
}

proof fn every_way_joins_the_finest(timing: Timing, timed: [TimedByte], way: [Span]) {
  spec finest = shortest_pieces(timing, timed, timed.size)

  require has_finest_way(timing, timed, timed.size), is_way(timing, timed, timed.size, way)

  claim joins(way, finest)

  a_way_divides(timing, timed, timed.size, way)
  prove every at in cuts_of(way) { cuts_of(finest).has(at) } by {
    the_finest_way_has_every_cut(timing, timed, timed.size, at)
  }
}

// A way to cut the bytes before `end` that cuts at `at`, if there is one.
spec fn way_through(timing: Timing, timed: [TimedByte], end: Int, at: Int) -> [Span] {
  decreases end

  if end <= max(at, 0) { return shortest_pieces(timing, timed, end) }
  start = range_list(0, end).find_where(from => {
    is_piece(timing, timed, from, end) and divides(timing, timed, at, from)
  }) else return []

  way_through(timing, timed, start, at) + [as_frame(timed[start..end])]
}

proof fn each_cut_has_a_way(timing: Timing, timed: [TimedByte], end: Int, at: Int) {
  spec way = way_through(timing, timed, end, at)

  require is_cut(timing, timed, end, at), end <= timed.size
  decreases end

  claim is_way(timing, timed, end, way) and cuts_of(way).has(at)

  shortest_pieces_are_a_way(timing, timed, at)
  prove every start in 0..end {
    if divides(timing, timed, at, start) {
      front = way_through(timing, timed, start, at)
      is_way(timing, timed, start, front) and cuts_of(front).has(at)
    }
  } by {
    each_cut_has_a_way(timing, timed, start, at)
  }
}

// The two ways may end at different positions.
proof fn joining_leaves_fewer(timing: Timing, timed: [TimedByte], way: [Span], other: [Span]) {
  require is_way(timing, timed, size_of(way), way), is_way(timing, timed, size_of(other), other)
  require joins(way, other)
  decreases other.size
  claim way == other or way.size < other.size

  if way.size > 0 and other.size > 0 {
    front = if size_of(way) == size_of(other) { way[..way.size - 1] } else { way }
    joining_leaves_fewer(timing, timed, front, other[..other.size - 1])
  }
}

// Each way that's set aside joins one with more frames, which can't go on forever.
proof fn every_way_joins_the_one_left(
  timing: Timing,
  timed: [TimedByte],
  way: [Span],
  left: [Span],
) {
  require is_only_way_left(timing, timed, left), is_way(timing, timed, timed.size, way)
  decreases timed.size - way.size
  claim joins(way, left)

  prove every other: FrameList {
    if is_way(timing, timed, timed.size, other.frames)
        and joins(way, other.frames)
        and other.frames != way {
      joins(way, left)
    }
  } by {
    joining_leaves_fewer(timing, timed, way, other.frames)
    every_way_joins_the_one_left(timing, timed, other.frames, left)
  }
}
