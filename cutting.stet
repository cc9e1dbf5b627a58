// Finds the frames in a stretch whose silences a latency has hidden.

import ./checksum { intact_sizes }
import ./splitter { TimedByte, run_end }
import ./timing { Timing }

// The most bytes in a frame that's cut from a stretch. It also bounds the work for each byte.
const longest_piece = 256

// How many ways there are to cut the bytes before some position into good frames. If there's just
// one, this is the size of its last frame.
type Ways = no_way | one(u16) | many

// Returns the pieces, if there's exactly one way to cut all of a stretch into good frames at its
// doubtful silences.
internal fn only_way_to_cut(timing: Timing, timed: [TimedByte]) -> List<[TimedByte]>? {
  if timed.is_empty() { return none }

  ways = count_ways(timing, timed)
  var pieces = List<[TimedByte]>(), end = timed.size
  while end > 0 {
    :one(size) = ways[end] else return none
    pieces.push(timed[end - size..end])
    end -= size
  }

  pieces.reverse()
  pieces
}

// Returns the ways for each position, from 0 to the stretch's size.
fn count_ways(timing: Timing, timed: [TimedByte]) -> List<Ways> {
  bytes = timed.map(byte => byte.value)
  var ways = List.filled(timed.size + 1, Ways.no_way)
  ways[0] = :one(0)
  for start in 0..timed.size {
    if ways[start] is :no_way { continue }
    if start > 0 and not timing.is_doubtful(timed[start - 1].at, timed[start].at) { continue }

    reach = run_end(timing, timed.first_items(start + longest_piece), start)
    for size in intact_sizes(bytes[start..reach]) {
      is_only = ways[start] is :one(_) and ways[start + size] is :no_way
      ways[start + size] = if is_only { :one(u16(size)) } else { :many }
    }
  }

  ways
}
