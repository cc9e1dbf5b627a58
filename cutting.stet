// Finds the frames in a stretch whose silences a latency has hidden, or that has a stray 00 in
// front.

import ./checksum { intact_sizes, is_intact }
import ./framing {
  a_finest_way_goes_back, are_in_place, as_stretch, divides, divisions_join, frames_of_stream,
  frames_of_stretch, frames_without_skipping, has_finest_way, has_stray, is_cut, is_last_piece,
  is_piece, is_stretch_of, last_cut, shortest_pieces, size_of, with_no_first_cut_it_is_whole,
  without_doubts_nothing_is_cut,
}
import ./splitter { Span, TimedByte, run_end }
import ./timing { Timing }

// The most bytes in a frame that's cut from a stretch. It also bounds the work for each byte.
const longest_piece = 256

// How many ways are left to cut the bytes before some position into good frames, once those that
// only join another's frames are set aside. If there's just one, this is the size of its last
// frame.
type WaysLeft = no_way | one(u16) | many

// These are the ways to cut the bytes before `end`, if the last piece has to start before `limit`.
spec fn WaysLeft.are_right(self, timing: Timing, timed: [TimedByte], end: Int, limit: Int) -> Bool {
  latest = last_cut(timing, timed, end, limit)
  match self {
    :no_way => end > 0 and latest < 0
    :many => latest >= 0 and not has_finest_way(timing, timed, end)
    :one(size) => end == 0
      or latest == end - size >= 0
        and has_finest_way(timing, timed, latest)
        and every start in 0..latest {
          if is_last_piece(timing, timed, start, end) { divides(timing, timed, start, latest) }
        }
  }
}

// The bytes that aren't in a frame yet, each with its own time, which a Span doesn't keep. If no
// stretch of the line can be cut, it holds nothing.
internal type Cutter { pub readonly timing: Timing, pub readonly held: List<TimedByte> }

internal fn Cutter.new(timing: Timing) -> Cutter { Cutter { timing, held: [] } }

internal fn Cutter.hold(edit self, batch: [TimedByte]) {
  claim @timing == old @timing
  claim if @timing.may_cut() { @held == old @held + batch }

  if @timing.may_cut() { @held.extend(batch) }
}

// Returns the frames in the next stretches, good or not, and lets go of their bytes.
internal fn Cutter.cut(edit self, take stretches: List<Span>) -> List<Span> {
  spec all = old stretches

  proved require not @timing.may_cut()
    or size_of(stretches) <= @held.size and are_in_place(@timing, @held, stretches)

  claim @timing == old @timing
  claim if @timing.may_cut() {
    result == frames_of_stream(@timing, old @held, all) and @held == (old @held)[size_of(all)..]
  } else {
    result == all
  }

  if not @timing.may_cut() or stretches.is_empty() { return stretches }

  var frames = List<Span>(), start = 0
  for stretch in take stretches {
    end = start + stretch.bytes.size
    frames.append(find_frames(@timing, @held[start..end], stretch))
    start = end
  }

  @held = @held.split_off(start)
  frames
}

// Cuts off a stray 00 if there is one, and then cuts up the rest if it can.
inline fn find_frames(timing: Timing, timed: [TimedByte], take stretch: Span) -> List<Span> {
  proved require is_stretch_of(timing, timed, stretch)
  claim result == frames_of_stretch(timing, timed, old stretch)

  if not starts_with_stray(timing, timed, stretch) { return cut_stretch(timing, timed, stretch) }

  rest = timed[1..]
  var frames: List<Span> = [alone(timing, timed[..1])]
  frames.append(cut_stretch(timing, rest, alone(timing, rest)))
  frames
}

// A broadcast begins with 00 too, so that's only stray if the stretch can't be good frames with it.
fn starts_with_stray(timing: Timing, timed: [TimedByte], stretch: Span) -> Bool {
  proved require is_stretch_of(timing, timed, stretch)
  claim result == has_stray(timing, timed, stretch)

  timing.skips_stray_zero
    and timed.size > 1
    and timed[0].value == 0
    and (stretch.is_broken or not is_intact(stretch.bytes))
    and (timing.latency == 0s or count_ways(timing, timed)[timed.size] is :no_way)
}

// Returns part of a stretch as if it had come alone.
fn alone(timing: Timing, part: [TimedByte]) -> Span {
  proved require not part.is_empty()
  claim result == as_stretch(timing, part)

  Span {
    bytes: part.map(byte => byte.value),
    first_at: part[0].at,
    last_at: part[part.size - 1].at,
    is_broken: run_end(timing, part, 0) < part.size,
  }
}

// A stretch stays whole unless exactly one way to cut it is left. Its passing the checksum as a
// whole settles nothing, since good frames of some sizes always pass it together.
fn cut_stretch(timing: Timing, timed: [TimedByte], take stretch: Span) -> List<Span> {
  proved require is_stretch_of(timing, timed, stretch)
  claim result == frames_without_skipping(timing, timed, old stretch)

  proof if timing.latency == 0s { without_doubts_nothing_is_cut(timing, timed, stretch) }

  // With no latency no silence in a stretch is doubtful, so there's no cut to look for.
  if timing.latency == 0s { return [stretch] }

  // Most stretches are one frame, and it's quicker to see that no shorter one begins them.
  if intact_sizes(stretch.bytes[..min(timed.size - 1, longest_piece)]).is_empty() {
    proof with_no_first_cut_it_is_whole(timing, timed, stretch)
    return [stretch]
  }

  ways = count_ways(timing, timed)
  var frames = List<Span>(), end = timed.size
  while end > 0 {
    invariant end == timed.size and frames.is_empty()
      or has_finest_way(timing, timed, timed.size) and has_finest_way(timing, timed, end)
    invariant shortest_pieces(timing, timed, timed.size)
      == shortest_pieces(timing, timed, end) + frames.reversed()

    proof ways_are_settled(ways[end], timing, timed, end)
    :one(size) = ways[end] else return [stretch]
    piece = timed[end - size..end]
    frames.push(Span {
      bytes: piece.map(byte => byte.value),
      first_at: piece[0].at,
      last_at: piece[piece.size - 1].at,
      is_broken: false,
    })

    end -= size
  }

  frames.reverse()
  frames
}

// Returns the ways for each position, from 0 to the stretch's size.
fn count_ways(timing: Timing, timed: [TimedByte]) -> List<WaysLeft> {
  claim result.size == timed.size + 1
  claim every end in 0..result.size { result[end].are_right(timing, timed, end, end) }
  claim (result[timed.size] is :no_way) == not divides(timing, timed, 0, timed.size)

  bytes = timed.map(byte => byte.value)
  var ways = List.filled(timed.size + 1, WaysLeft.no_way)
  ways[0] = :one(0)
  for start in 0..timed.size {
    // Every piece that begins before `start` has been added, so the ways to `start` are settled.
    invariant every end in 0..ways.size { ways[end].are_right(timing, timed, end, min(start, end)) }

    if ways[start] is not :no_way {
      add_pieces(timing, timed, edit ways, start, piece_sizes(timing, timed, bytes, start))
    }
  }

  ways
}

// Returns the size of each good frame that may be cut from `start` on. `bytes` are the values of
// `timed`.
fn piece_sizes(timing: Timing, timed: [TimedByte], bytes: [u8], start: Size) -> List<Int> {
  proved require start < timed.size, bytes == timed.map(byte => byte.value)
  claim every size: Int {
    result.has(size) == is_piece(timing, timed, start, start + size)
  }

  claim every i in 0..result.size, j in 0..i { result[j] < result[i] }

  if start > 0 and not timing.is_doubtful(timed[start - 1].at, timed[start].at) { return [] }
  reach = run_end(timing, timed.first_items(start + longest_piece), start)

  intact_sizes(bytes[start..reach])
}

// Carries the ways to `start` on to the end of each piece that begins there. From here down,
// `timing` and `timed` are only for the proofs.
fn add_pieces(
  timing: Timing,
  timed: [TimedByte],
  edit ways: List<WaysLeft>,
  start: Size,
  sizes: [Int],
) {
  proved require start < timed.size == ways.size - 1, ways[start] is not :no_way
  proved require every end in 0..ways.size {
    ways[end].are_right(timing, timed, end, min(start, end))
  }

  proved require every size: Int {
    sizes.has(size) == is_piece(timing, timed, start, start + size)
  }

  proved require every i in 0..sizes.size, j in 0..i { sizes[j] < sizes[i] }
  claim ways.size == (old ways).size
  claim every end in 0..ways.size { ways[end].are_right(timing, timed, end, min(start + 1, end)) }

  for i, size in sizes {
    invariant every end in 0..ways.size {
      if sizes[..i].has(end - start) {
        ways[end].are_right(timing, timed, end, start + 1)
      } else {
        ways[end] == (old ways)[end]
      }
    }

    ways[start + size] = with_piece(timing, timed, ways, start, start + size)
  }
}

// Returns the ways to `end`, with those added whose last piece begins at `start`. Any so far have a
// longer last piece, so they're set aside if the way to `start` cuts where that begins.
fn with_piece(
  timing: Timing,
  timed: [TimedByte],
  ways: [WaysLeft],
  start: Size,
  end: Size,
) -> WaysLeft {
  proved require is_piece(timing, timed, start, end), end < ways.size
  proved require every at in 0..start + 1 { ways[at].are_right(timing, timed, at, at) }
  proved require ways[start] is not :no_way, ways[end].are_right(timing, timed, end, start)
  claim result.are_right(timing, timed, end, start + 1)

  spec earlier = last_cut(timing, timed, end, start)
  proof {
    ways_are_settled(ways[start], timing, timed, start)
    prove is_last_piece(timing, timed, start, end) and is_cut(timing, timed, end, start)
    prove if earlier >= 0 { is_cut(timing, timed, end, earlier) }
    if has_finest_way(timing, timed, end) { a_finest_way_goes_back(timing, timed, end, start) }
    prove every at in 0..start {
      if divides(timing, timed, at, earlier) and divides(timing, timed, earlier, start) {
        divides(timing, timed, at, start)
      }
    } by {
      divisions_join(timing, timed, at, earlier, start)
    }
  }

  is_only_way = ways[start] is :one(_) and match ways[end] {
    :no_way => true
    :one(longer) => cuts_at(timing, timed, ways, start, end - longer)
    :many => false
  }

  if is_only_way { :one(u16(end - start)) } else { :many }
}

// Whether the one way to `end` cuts at `at`. For the pieces that end at any one position, these
// walks don't overlap, so together they go back over at most `longest_piece` bytes.
fn cuts_at(timing: Timing, timed: [TimedByte], ways: [WaysLeft], end: Size, at: Int) -> Bool {
  proved require end < ways.size, at >= 0
  proved require every cut in 0..end + 1 { ways[cut].are_right(timing, timed, cut, cut) }
  proved require has_finest_way(timing, timed, end), divides(timing, timed, 0, at)
  claim result == divides(timing, timed, at, end)

  var cut: Int = end
  while cut > at {
    invariant divides(timing, timed, at, cut) == divides(timing, timed, at, end)

    proof if divides(timing, timed, at, cut) { a_finest_way_goes_back(timing, timed, cut, at) }
    :one(size) = ways[cut] else panic("one way is left to each cut of a finest way")
    cut -= size
  }

  cut == at
}

// Once every piece that ends at `end` has been added, its ways say whether there's a finest.
proof fn ways_are_settled(ways: WaysLeft, timing: Timing, timed: [TimedByte], end: Int) {
  spec latest = last_cut(timing, timed, end, end)

  require end >= 0, ways.are_right(timing, timed, end, end)

  claim (ways is :no_way) == not divides(timing, timed, 0, end)
  claim (ways is :one(_)) == has_finest_way(timing, timed, end)

  if ways is :one(_) and end > 0 {
    prove every at in 0..end {
      if is_cut(timing, timed, end, at) { is_cut(timing, timed, latest, at) }
    } by {
      prove every start in 0..end {
        if is_piece(timing, timed, start, end) and divides(timing, timed, at, start) {
          divides(timing, timed, at, latest)
        }
      } by {
        divisions_join(timing, timed, 0, at, start)
      }
    }
  }
}
