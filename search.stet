// Searches a stretch for the ways to cut it into good frames, in one pass from its start.
//
// A piece is a good frame that a way could have: it has at most 256 bytes, and begins the stretch
// or follows a doubtful silence. A stretch can have far too many ways to list. So for each
// position, the search only keeps how many ways to get there are left, once those that only join
// another's frames are set aside: none, one or many.
//
// 1. It visits the positions in order. By then each piece that ends at one has been added, so its
//    ways are settled. If it has any, the search adds each piece that begins there (`Search.new`).
// 2. The pieces that end at one position therefore come longest first. The new piece leaves one way
//    there if its start has one way, and that sets aside the way so far, by cutting where the
//    longer piece began. Otherwise there are many (`add_piece`).
// 3. If one way is left at the stretch's end, its frames are read off backward, each from the size
//    that's kept at its own end (`only_way_left`).
//
// Take good frames of 8, 3, 13, 12 and 5 bytes, of which the last four also pass the checksum
// together. The piece from 8 reaches position 41 first, and leaves one way, which cuts at 8. Then
// the piece from 36 does. The one way to 36 cuts at 8 too, so the way so far only joins frames of
// the new one, and is set aside.

part lemmas/search

import ./checksum { intact_sizes }
import ./framing {
  a_finest_way_goes_back, divides, divisions_join, has_finest_way, is_cut, is_last_piece, is_piece,
  last_cut, shortest_pieces,
}
import ./splitter { Span, TimedByte, run_end }
import ./timing { Timing }

// The most bytes in a frame that's cut from a stretch. It also bounds the work for each byte.
internal const longest_piece = 256

// Whether the stretch has any way at all, however many are left.
internal fn has_a_way(timing: Timing, timed: [TimedByte]) -> Bool {
  claim result == divides(timing, timed, 0, timed.size)

  Search(timing, timed).ways[timed.size] is not :no_way
}

// Returns the frames of the stretch's one way that's left, or none unless there's exactly one.
internal fn only_way_left(timing: Timing, timed: [TimedByte]) -> List<Span>? {
  claim (result is not none) == has_finest_way(timing, timed, timed.size)
  claim if result is some(frames) { frames == shortest_pieces(timing, timed, timed.size) }

  search = Search(timing, timed)
  proof ways_are_settled(search.ways[timed.size], timing, timed, timed.size)
  if search.ways[timed.size] is not :one(_) { return none }

  var frames = List<Span>(), end = timed.size
  while end > 0 {
    // One way is left to each cut of the one way, so the walk back never has to give up.
    invariant has_finest_way(timing, timed, end)
    invariant shortest_pieces(timing, timed, timed.size)
      == shortest_pieces(timing, timed, end) + frames.reversed()

    start = search.cut_before(end)
    frames.push(Span.of(timed[start..end], is_broken: false))
    end = start
  }

  frames.reverse()
  frames
}

// How many ways are left to some position. If there's just one, this is the size of its last frame.
type WaysLeft = no_way | one(u16) | many

// `ways` has an entry for each position in the stretch, from 0 to its size.
type Search { ways: List<WaysLeft>, timing: ProofOnly<Timing>, timed: ProofOnly<List<TimedByte>> }
  claim @ways.size == @timed.size + 1

// Makes the pass over the whole stretch.
fn Search.new(timing: Timing, timed: [TimedByte]) -> Search {
  claim result.timing == timing and result.timed == timed and result.is_settled_to(timed.size)

  bytes = timed.map(byte => byte.value)
  var search = Search {
    ways: List.filled(timed.size + 1, WaysLeft.no_way),
    timing: proof_only(timing),
    timed: proof_only(timed),
  }

  search.ways[0] = :one(0)
  for start in 0..timed.size {
    invariant every end in 0..search.ways.size { search.is_right_at(end, min(start, end)) }

    if search.ways[start] is :no_way { continue }

    sizes = piece_sizes(timing, timed, bytes, start)
    for i, size in sizes {
      invariant every end in 0..search.ways.size {
        is_added = sizes[..i].has(end - start)
        search.is_right_at(end, if is_added { start + 1 } else { min(start, end) })
      }

      search.add_piece(start, start + size)
    }
  }

  search
}

// Returns the size of each piece that begins at `start`, smallest first. `bytes` are the values of
// `timed`.
fn piece_sizes(timing: Timing, timed: [TimedByte], bytes: [u8], start: Size) -> List<Int> {
  require start < timed.size == bytes.size
  proved require bytes == timed.map(byte => byte.value)
  claim every size: Int {
    result.has(size) == is_piece(timing, timed, start, start + size)
  }

  claim every i in 0..result.size, j in 0..i { result[j] < result[i] }

  if start > 0 and not timing.is_doubtful(timed[start - 1].at, timed[start].at) { return [] }
  reach = run_end(timing, timed.first_items(start + longest_piece), start)

  intact_sizes(bytes[start..reach])
}

// Carries the ways to `start` on to `end`, by the piece between them.
fn Search.add_piece(edit self, start: Size, end: Int) {
  proved require is_piece(@timing, @timed, start, end), @is_settled_to(start)
  proved require @ways[start] is not :no_way, @is_right_at(end, start)
  claim @timing == old @timing and @timed == old @timed
  claim @ways == (old @ways).with_item_at(end, @ways[end]) and @is_right_at(end, start + 1)

  proof a_piece_carries_the_ways_on(@timing, @timed, @ways[start], @ways[end], start, end)
  is_only_way = @ways[start] is :one(_) and match @ways[end] {
    :no_way => true
    :one(longer) => @cuts_at(start, end - longer)
    :many => false
  }

  @ways[end] = if is_only_way { :one(u16(end - start)) } else { :many }
}

// Whether the one way to `end` cuts at `at`. For the pieces that end at any one position, these
// walks don't overlap, so together they go back over at most `longest_piece` bytes.
fn Search.cuts_at(self, end: Size, at: Int) -> Bool {
  proved require @is_settled_to(end), at >= 0
  proved require has_finest_way(@timing, @timed, end), divides(@timing, @timed, 0, at)
  claim result == divides(@timing, @timed, at, end)

  var cut: Int = end
  while cut > at {
    invariant divides(@timing, @timed, at, cut) == divides(@timing, @timed, at, end)

    proof if divides(@timing, @timed, at, cut) { a_finest_way_goes_back(@timing, @timed, cut, at) }
    cut = @cut_before(cut)
  }

  cut == at
}

// Where the last frame begins, in the one way that's left to `end`.
fn Search.cut_before(self, end: Int) -> Int {
  proved require 0 < end < @ways.size, @is_right_at(end, end), has_finest_way(@timing, @timed, end)
  claim result == last_cut(@timing, @timed, end, end) >= 0
    and has_finest_way(@timing, @timed, result)

  // This shows that the panic can't be reached.
  prove @ways[end] is :one(_)

  :one(size) = @ways[end] else panic("one way is left to each cut of a finest way")
  end - size
}

// The rest of this file says what the search's entries mean, for its claims.

// These are the ways to cut the bytes before `end`, if the last piece has to start before `limit`.
spec fn WaysLeft.are_right(self, timing: Timing, timed: [TimedByte], end: Int, limit: Int) -> Bool {
  latest = last_cut(timing, timed, end, limit)
  match self {
    :no_way => end > 0 and latest < 0
    :many => latest >= 0 and not has_finest_way(timing, timed, end)
    :one(size) => end == 0
      or latest == end - size >= 0
        and has_finest_way(timing, timed, latest)
        and every start in 0..latest {
          if is_last_piece(timing, timed, start, end) { divides(timing, timed, start, latest) }
        }
  }
}

spec fn Search.is_right_at(self, end: Int, limit: Int) -> Bool {
  0 <= end < @ways.size and @ways[end].are_right(@timing, @timed, end, limit)
}

// Every piece that ends at or before `last` has been added.
spec fn Search.is_settled_to(self, last: Int) -> Bool {
  last < @ways.size and every end in 0..last + 1 { @is_right_at(end, end) }
}
