// Lemmas on the ways to cut a stretch.

part of framing

internal proof fn divisions_join(timing: Timing, timed: [TimedByte], from: Int, at: Int, to: Int) {
  require divides(timing, timed, from, at), divides(timing, timed, at, to)
  decreases to
  claim divides(timing, timed, from, to)

  prove every start in 0..to {
    if is_piece(timing, timed, start, to) and divides(timing, timed, at, start) {
      divides(timing, timed, from, start)
    }
  } by {
    divisions_join(timing, timed, from, at, start)
  }
}

// If there's a finest way, it has one to each of its cuts, and goes through the latest.
internal proof fn a_finest_way_goes_back(timing: Timing, timed: [TimedByte], end: Int, at: Int) {
  spec latest = last_cut(timing, timed, end, end)

  require has_finest_way(timing, timed, end), is_cut(timing, timed, end, at), at < end

  claim has_finest_way(timing, timed, at)
  claim is_last_piece(timing, timed, latest, end) and divides(timing, timed, at, latest)

  prove every cut in 0..at {
    if is_cut(timing, timed, at, cut) { is_cut(timing, timed, end, cut) }
  } by {
    divisions_join(timing, timed, cut, at, end)
  }

  prove is_cut(timing, timed, end, latest)
}
