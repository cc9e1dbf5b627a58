// Which way a stretch is cut, in the words of NOTES.md's rule 4.

part of proved

// If exactly one way is left, the stretch is cut that way, even if it's good as a whole.
pub proof fn the_only_way_is_taken(timing: Timing, timed: [TimedByte], stretch: Span, way: [Span]) {
  require is_only_way_left(timing, timed, way)

  claim frames_without_skipping(timing, timed, stretch) == way

  size = timed.size
  prove every at in 0..size + 1 {
    if is_cut(timing, timed, size, at) { cuts_of(way).has(at) }
  } by {
    each_cut_has_a_way(timing, timed, size, at)
    every_way_joins_the_one_left(timing, timed, way_through(timing, timed, size, at), way)
  }

  a_way_divides(timing, timed, size, way)

  shortest_pieces_are_a_way(timing, timed, size)
  every_way_joins_the_finest(timing, timed, way)
}

// No other stretch is cut up, and nothing is picked out of one.
pub proof fn no_guess_is_made(timing: Timing, timed: [TimedByte], stretch: Span) {
  spec frames = frames_without_skipping(timing, timed, stretch)

  claim frames == [stretch] or is_only_way_left(timing, timed, frames)

  if has_finest_way(timing, timed, timed.size) {
    finest = FrameList { frames }
    shortest_pieces_are_a_way(timing, timed, timed.size)
    prove every other: FrameList {
      if is_way(timing, timed, timed.size, other.frames) {
        joins(other.frames, finest.frames)
          and (other.frames == frames or not joins(frames, other.frames))
      }
    } by {
      every_way_joins_the_finest(timing, timed, other.frames)
      joining_leaves_fewer(timing, timed, other.frames, frames)
      if joins(frames, other.frames) { joining_leaves_fewer(timing, timed, frames, other.frames) }
    }
  }
}
