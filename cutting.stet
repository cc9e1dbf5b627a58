// Finds the frames in a stretch whose silences a latency has hidden.

import ./checksum { intact_sizes, is_intact }
import ./splitter { RawFrame, Stretch, TimedByte, run_end }
import ./timing { Timing }

// The most bytes in a frame that's cut from a stretch. It also bounds the work for each byte.
const longest_piece = 256

// How many ways there are to cut the bytes before some position into good frames. If there's just
// one, this is the size of its last frame.
type Ways = no_way | one(u16) | many

// The bytes that aren't in a frame yet, each with its own time, which a Stretch doesn't keep. With
// no latency no silence in a stretch can be doubtful, so it holds nothing and cuts nothing.
internal type Cutter { pub readonly timing: Timing, pub readonly held: List<TimedByte> }

internal fn Cutter.new(timing: Timing) -> Cutter { Cutter { timing, held: [] } }

internal fn Cutter.hold(edit self, batch: [TimedByte]) {
  if @timing.latency > 0s { @held.extend(batch) }
}

// Returns the frames in the next stretches, good or not, and lets go of their bytes.
internal fn Cutter.cut(edit self, take stretches: List<Stretch>) -> List<RawFrame> {
  if @timing.latency == 0s or stretches.is_empty() { return stretches }

  var frames = List<RawFrame>(), start = 0
  for stretch in take stretches {
    end = start + stretch.bytes.size
    frames.append(cut_stretch(@timing, @held[start..end], stretch))
    start = end
  }

  @held = @held.split_off(start)
  frames
}

// A stretch stays whole unless it's no good, and there's exactly one way to cut it up.
fn cut_stretch(timing: Timing, timed: [TimedByte], take stretch: Stretch) -> List<RawFrame> {
  if not stretch.is_broken and is_intact(stretch.bytes) { return [stretch] }

  ways = count_ways(timing, timed)
  var frames = List<RawFrame>(), end = timed.size
  while end > 0 {
    :one(size) = ways[end] else return [stretch]
    piece = timed[end - size..end]
    frames.push(RawFrame {
      bytes: piece.map(byte => byte.value),
      first_at: piece[0].at,
      last_at: piece[piece.size - 1].at,
      is_broken: false,
    })

    end -= size
  }

  frames.reverse()
  frames
}

// Returns the ways for each position, from 0 to the stretch's size.
fn count_ways(timing: Timing, timed: [TimedByte]) -> List<Ways> {
  bytes = timed.map(byte => byte.value)
  var ways = List.filled(timed.size + 1, Ways.no_way)
  ways[0] = :one(0)
  for start in 0..timed.size {
    if ways[start] is :no_way { continue }
    if start > 0 and not timing.is_doubtful(timed[start - 1].at, timed[start].at) { continue }

    reach = run_end(timing, timed.first_items(start + longest_piece), start)
    for size in intact_sizes(bytes[start..reach]) {
      is_only = ways[start] is :one(_) and ways[start + size] is :no_way
      ways[start + size] = if is_only { :one(u16(size)) } else { :many }
    }
  }

  ways
}
