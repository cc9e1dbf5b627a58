// Lemmas on the ways to cut a stretch.

part of framing

internal proof fn divisions_join(timing: Timing, timed: [TimedByte], from: Int, at: Int, to: Int) {
  require divides(timing, timed, from, at), divides(timing, timed, at, to)
  decreases to
  claim divides(timing, timed, from, to)

  prove every start in 0..to {
    if is_piece(timing, timed, start, to) and divides(timing, timed, at, start) {
      divides(timing, timed, from, start)
    }
  } by {
    divisions_join(timing, timed, from, at, start)
  }
}

// If there's a finest way, it has one to each of its cuts, and goes through the latest.
internal proof fn a_finest_way_goes_back(timing: Timing, timed: [TimedByte], end: Int, at: Int) {
  spec latest = last_cut(timing, timed, end, end)

  require has_finest_way(timing, timed, end), is_cut(timing, timed, end, at), at < end

  claim has_finest_way(timing, timed, at)
  claim is_last_piece(timing, timed, latest, end) and divides(timing, timed, at, latest)

  prove every cut in 0..at {
    if is_cut(timing, timed, at, cut) { is_cut(timing, timed, end, cut) }
  } by {
    divisions_join(timing, timed, cut, at, end)
  }

  prove is_cut(timing, timed, end, latest)
}

internal proof fn a_way_divides(timing: Timing, timed: [TimedByte], end: Int, way: [Span]) {
  require is_way(timing, timed, end, way)
  decreases way.size
  claim every from in cuts_of(way), to in cuts_of(way) {
    if from <= to { divides(timing, timed, from, to) }
  }

  if way.last() is some(last) {
    (start, front) = (end - last.bytes.size, way[..way.size - 1])
    a_way_divides(timing, timed, start, front)
  }
}

internal proof fn shortest_pieces_are_a_way(timing: Timing, timed: [TimedByte], end: Int) {
  spec way = shortest_pieces(timing, timed, end)

  require 0 <= end <= timed.size
  decreases end

  claim if divides(timing, timed, 0, end) {
    is_way(timing, timed, end, way)
      and way.flat_map(frame => frame.bytes) == timed[..end].map(byte => byte.value)
      and every frame in way { is_good(frame) }
  }

  start = last_cut(timing, timed, end, end)
  if start >= 0 { shortest_pieces_are_a_way(timing, timed, start) }
}

proof fn the_finest_way_has_every_cut(timing: Timing, timed: [TimedByte], end: Int, at: Int) {
  require has_finest_way(timing, timed, end), is_cut(timing, timed, end, at), end <= timed.size
  decreases end
  claim cuts_of(shortest_pieces(timing, timed, end)).has(at)

  shortest_pieces_are_a_way(timing, timed, end)
  if at < end {
    latest = last_cut(timing, timed, end, end)
    a_finest_way_goes_back(timing, timed, end, at)
    a_finest_way_goes_back(timing, timed, end, latest)
    the_finest_way_has_every_cut(timing, timed, latest, at)
  }
}

internal proof fn every_way_joins_the_finest(timing: Timing, timed: [TimedByte], way: [Span]) {
  spec finest = shortest_pieces(timing, timed, timed.size)

  require has_finest_way(timing, timed, timed.size), is_way(timing, timed, timed.size, way)

  claim joins(way, finest)

  a_way_divides(timing, timed, timed.size, way)
  prove every at in cuts_of(way) { cuts_of(finest).has(at) } by {
    the_finest_way_has_every_cut(timing, timed, timed.size, at)
  }
}

// A way to cut the bytes before `end` that cuts at `at`, if there is one.
internal spec fn way_through(timing: Timing, timed: [TimedByte], end: Int, at: Int) -> [Span] {
  decreases end

  if end <= max(at, 0) { return shortest_pieces(timing, timed, end) }
  start = range_list(0, end).find_where(from => {
    is_piece(timing, timed, from, end) and divides(timing, timed, at, from)
  }) else return []

  way_through(timing, timed, start, at) + [as_frame(timed[start..end])]
}

internal proof fn each_cut_has_a_way(timing: Timing, timed: [TimedByte], end: Int, at: Int) {
  spec way = way_through(timing, timed, end, at)

  require is_cut(timing, timed, end, at), end <= timed.size
  decreases end

  claim is_way(timing, timed, end, way) and cuts_of(way).has(at)

  shortest_pieces_are_a_way(timing, timed, at)
  prove every start in 0..end {
    if divides(timing, timed, at, start) {
      front = way_through(timing, timed, start, at)
      is_way(timing, timed, start, front) and cuts_of(front).has(at)
    }
  } by {
    each_cut_has_a_way(timing, timed, start, at)
  }
}

// The two ways may end at different positions.
internal proof fn joining_leaves_fewer(
  timing: Timing,
  timed: [TimedByte],
  way: [Span],
  other: [Span],
) {
  require is_way(timing, timed, size_of(way), way), is_way(timing, timed, size_of(other), other)
  require joins(way, other)
  decreases other.size
  claim way == other or way.size < other.size

  if way.size > 0 and other.size > 0 {
    front = if size_of(way) == size_of(other) { way[..way.size - 1] } else { way }
    joining_leaves_fewer(timing, timed, front, other[..other.size - 1])
  }
}

// Each way that's set aside joins one with more frames, which can't go on forever.
internal proof fn every_way_joins_the_one_left(
  timing: Timing,
  timed: [TimedByte],
  way: [Span],
  left: [Span],
) {
  require is_only_way_left(timing, timed, left), is_way(timing, timed, timed.size, way)
  decreases timed.size - way.size
  claim joins(way, left)

  prove every other: FrameList {
    if is_way(timing, timed, timed.size, other.frames)
        and joins(way, other.frames)
        and other.frames != way {
      joins(way, left)
    }
  } by {
    joining_leaves_fewer(timing, timed, way, other.frames)
    every_way_joins_the_one_left(timing, timed, other.frames, left)
  }
}
