// Finds the frames in a stretch whose silences a latency has hidden, or that has a stray 00 in
// front.

import ./checksum { intact_sizes, is_intact }
import ./framing {
  all_frames_of, are_in_place, as_frame, as_stretch, frames_in, frames_of, has_stray, is_piece,
  is_stretch_of, size_of, some_way, way_count, without_doubts_there_is_no_way,
}
import ./splitter { RawFrame, Stretch, TimedByte, run_end }
import ./timing { Timing }

// The most bytes in a frame that's cut from a stretch. It also bounds the work for each byte.
const longest_piece = 256

// How many ways there are to cut the bytes before some position into good frames. If there's just
// one, this is the size of its last frame.
type Ways = no_way | one(u16) | many

// These are the ways to cut the bytes before `end`, if the last piece has to start before `limit`.
spec fn Ways.are_right(self, timing: Timing, timed: [TimedByte], end: Int, limit: Int) -> Bool {
  count = way_count(timing, timed, end, limit)
  match self {
    :no_way => count == 0
    :many => count > 1
    :one(size) => count == 1
      and if end > 0 {
        start = end - size
        is_piece(timing, timed, start, end)
          and way_count(timing, timed, start, start) == 1
          and some_way(timing, timed, end, limit)
            == some_way(timing, timed, start, start) + [as_frame(timed[start..end])]
      }
  }
}

// The bytes that aren't in a frame yet, each with its own time, which a Stretch doesn't keep. If no
// stretch of the line can be cut, it holds nothing.
internal type Cutter { pub readonly timing: Timing, pub readonly held: List<TimedByte> }

internal fn Cutter.new(timing: Timing) -> Cutter { Cutter { timing, held: [] } }

internal fn Cutter.hold(edit self, batch: [TimedByte]) {
  claim @timing == old @timing
  claim if @timing.may_cut() { @held == old @held + batch }

  if @timing.may_cut() { @held.extend(batch) }
}

// Returns the frames in the next stretches, good or not, and lets go of their bytes.
internal fn Cutter.cut(edit self, take stretches: List<Stretch>) -> List<RawFrame> {
  spec all = old stretches

  proved require not @timing.may_cut()
    or size_of(stretches) <= @held.size and are_in_place(@timing, @held, stretches)

  claim @timing == old @timing
  claim if @timing.may_cut() {
    result == frames_in(@timing, old @held, all) and @held == (old @held)[size_of(all)..]
  } else {
    result == all
  }

  if not @timing.may_cut() or stretches.is_empty() { return stretches }

  var frames = List<RawFrame>(), start = 0
  for stretch in take stretches {
    end = start + stretch.bytes.size
    frames.append(find_frames(@timing, @held[start..end], stretch))
    start = end
  }

  @held = @held.split_off(start)
  frames
}

// Cuts off a stray 00 if there is one, and then cuts up the rest if it can.
inline fn find_frames(timing: Timing, timed: [TimedByte], take stretch: Stretch) -> List<RawFrame> {
  proved require is_stretch_of(timing, timed, stretch)
  claim result == all_frames_of(timing, timed, old stretch)

  if not starts_with_stray(timing, timed, stretch) { return cut_stretch(timing, timed, stretch) }

  rest = timed[1..]
  var frames: List<RawFrame> = [alone(timing, timed[..1])]
  frames.append(cut_stretch(timing, rest, alone(timing, rest)))
  frames
}

// A broadcast begins with 00 too, so that's only stray if the stretch can't be good frames with it.
fn starts_with_stray(timing: Timing, timed: [TimedByte], stretch: Stretch) -> Bool {
  proved require is_stretch_of(timing, timed, stretch)
  claim result == has_stray(timing, timed, stretch)

  proof if timing.latency == 0s {
    without_doubts_there_is_no_way(timing, timed, stretch, timed.size)
  }

  timing.skips_stray_zero
    and timed.size > 1
    and timed[0].value == 0
    and (stretch.is_broken or not is_intact(stretch.bytes))
    and (timing.latency == 0s or count_ways(timing, timed)[timed.size] is :no_way)
}

// Returns part of a stretch as if it had come alone.
fn alone(timing: Timing, part: [TimedByte]) -> Stretch {
  proved require not part.is_empty()
  claim result == as_stretch(timing, part)

  Stretch {
    bytes: part.map(byte => byte.value),
    first_at: part[0].at,
    last_at: part[part.size - 1].at,
    is_broken: run_end(timing, part, 0) < part.size,
  }
}

// A stretch stays whole unless it's no good, and there's exactly one way to cut it up.
fn cut_stretch(timing: Timing, timed: [TimedByte], take stretch: Stretch) -> List<RawFrame> {
  proved require is_stretch_of(timing, timed, stretch)
  claim result == frames_of(timing, timed, old stretch)

  proof if timing.latency == 0s {
    without_doubts_there_is_no_way(timing, timed, stretch, timed.size)
  }

  // With no latency no silence in a stretch is doubtful, so there's no cut to look for.
  if timing.latency == 0s or not stretch.is_broken and is_intact(stretch.bytes) { return [stretch] }

  ways = count_ways(timing, timed)
  var frames = List<RawFrame>(), end = timed.size
  while end > 0 {
    invariant end == timed.size and frames.is_empty()
      or way_count(timing, timed, timed.size, timed.size) == 1
        and way_count(timing, timed, end, end) == 1
    invariant some_way(timing, timed, timed.size, timed.size)
      == some_way(timing, timed, end, end) + frames.reversed()

    :one(size) = ways[end] else return [stretch]
    piece = timed[end - size..end]
    frames.push(RawFrame {
      bytes: piece.map(byte => byte.value),
      first_at: piece[0].at,
      last_at: piece[piece.size - 1].at,
      is_broken: false,
    })

    end -= size
  }

  frames.reverse()
  frames
}

// Returns the ways for each position, from 0 to the stretch's size.
fn count_ways(timing: Timing, timed: [TimedByte]) -> List<Ways> {
  claim result.size == timed.size + 1
  claim every end in 0..result.size { result[end].are_right(timing, timed, end, end) }

  bytes = timed.map(byte => byte.value)
  var ways = List.filled(timed.size + 1, Ways.no_way)
  ways[0] = :one(0)
  for start in 0..timed.size {
    invariant every end in 0..ways.size { ways[end].are_right(timing, timed, end, min(start, end)) }

    if ways[start] is not :no_way {
      add_pieces(edit ways, start, piece_sizes(timing, timed, bytes, start))
    }
  }

  ways
}

// Returns the size of each good frame that may be cut from `start` on. `bytes` are the values of
// `timed`.
fn piece_sizes(timing: Timing, timed: [TimedByte], bytes: [u8], start: Size) -> List<Int> {
  proved require start < timed.size, bytes == timed.map(byte => byte.value)
  claim every size: Int {
    result.has(size) == is_piece(timing, timed, start, start + size)
  }

  claim every i in 0..result.size, j in 0..i { result[j] < result[i] }

  if start > 0 and not timing.is_doubtful(timed[start - 1].at, timed[start].at) { return [] }
  reach = run_end(timing, timed.first_items(start + longest_piece), start)

  intact_sizes(bytes[start..reach])
}

// Carries the ways to `start` on to the end of each piece that begins there.
fn add_pieces(edit ways: List<Ways>, start: Size, sizes: [Int]) {
  proved require start < ways.size
  proved require every size in sizes { 0 < size <= longest_piece and start + size < ways.size }
  proved require every i in 0..sizes.size, j in 0..i { sizes[j] < sizes[i] }
  claim ways.size == (old ways).size
  claim every end in 0..ways.size {
    ways[end]
      == if sizes.has(end - start) {
        (old ways)[end].plus((old ways)[start], end - start)
      } else {
        (old ways)[end]
      }
  }

  for size in sizes {
    ways[start + size] = ways[start + size].plus(ways[start], size)
  }
}

// Adds the ways that end in a piece of this size, given that there are some to its start.
fn Ways.plus(self, to_start: Ways, size: Int) -> Ways {
  if self is :no_way and to_start is :one(_) { :one(u16(size)) } else { :many }
}
