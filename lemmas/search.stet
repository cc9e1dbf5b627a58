// Lemmas on the entries that search.stet keeps for a stretch's positions.

part of search

// Once every piece that ends at `end` has been added, its ways say whether there's a finest.
proof fn ways_are_settled(ways: WaysLeft, timing: Timing, timed: [TimedByte], end: Int) {
  spec latest = last_cut(timing, timed, end, end)

  require end >= 0, ways.are_right(timing, timed, end, end)

  claim (ways is :no_way) == not divides(timing, timed, 0, end)
  claim (ways is :one(_)) == has_finest_way(timing, timed, end)

  if ways is :one(_) and end > 0 {
    prove every at in 0..end {
      if is_cut(timing, timed, end, at) { is_cut(timing, timed, latest, at) }
    } by {
      prove every start in 0..end {
        if is_piece(timing, timed, start, end) and divides(timing, timed, at, start) {
          divides(timing, timed, at, latest)
        }
      } by {
        divisions_join(timing, timed, 0, at, start)
      }
    }
  }
}

// What the ways to `end` become with the piece from `start`. Those so far have a longer last piece,
// which begins at `earlier`.
proof fn a_piece_carries_the_ways_on(
  timing: Timing,
  timed: [TimedByte],
  to_start: WaysLeft,
  so_far: WaysLeft,
  start: Int,
  end: Int,
) {
  spec earlier = last_cut(timing, timed, end, start)
  spec is_only_way = to_start is :one(_)
    and (so_far is :no_way or so_far is :one(_) and divides(timing, timed, earlier, start))

  require is_piece(timing, timed, start, end), to_start is not :no_way
  require to_start.are_right(timing, timed, start, start),
    so_far.are_right(timing, timed, end, start)

  claim (to_start is :one(_)) == has_finest_way(timing, timed, start)
  claim if is_only_way {
    WaysLeft.one(u16(end - start)).are_right(timing, timed, end, start + 1)
  } else {
    WaysLeft.many.are_right(timing, timed, end, start + 1)
  }

  ways_are_settled(to_start, timing, timed, start)
  prove is_last_piece(timing, timed, start, end) and is_cut(timing, timed, end, start)
  prove if earlier >= 0 { is_cut(timing, timed, end, earlier) }
  prove every at in 0..start {
    if divides(timing, timed, at, earlier) and divides(timing, timed, earlier, start) {
      divides(timing, timed, at, start)
    }
  } by {
    divisions_join(timing, timed, at, earlier, start)
  }
}
