// Finds the frames in a stretch whose silences a latency has hidden, or that has a stray 00 in
// front. This decides what to do with each stretch, and search.stet looks for its ways.

import ./checksum { intact_sizes, is_intact }
import ./framing {
  are_in_place, as_stretch, frames_of_stream, frames_of_stretch, frames_without_skipping, has_stray,
  is_stretch_of, size_of, with_no_first_cut_it_is_whole,
}
import ./search { has_a_way, longest_piece, only_way_left }
import ./splitter { Span, TimedByte, run_end }
import ./timing { Timing }

// The bytes that aren't in a frame yet, each with its own time, which a Span doesn't keep. If no
// stretch of the line can be cut, it holds nothing.
internal type Cutter { pub readonly timing: Timing, pub readonly held: List<TimedByte> }

internal fn Cutter.new(timing: Timing) -> Cutter { Cutter { timing, held: [] } }

internal fn Cutter.hold(edit self, batch: [TimedByte]) {
  claim @timing == old @timing
  claim if @timing.may_cut() { @held == old @held + batch }

  if @timing.may_cut() { @held.extend(batch) }
}

// Returns the frames in the next stretches, good or not, and lets go of their bytes.
internal fn Cutter.cut(edit self, take stretches: List<Span>) -> List<Span> {
  spec all = old stretches

  proved require not @timing.may_cut()
    or size_of(stretches) <= @held.size and are_in_place(@timing, @held, stretches)

  claim @timing == old @timing
  claim if @timing.may_cut() {
    result == frames_of_stream(@timing, old @held, all) and @held == (old @held)[size_of(all)..]
  } else {
    result == all
  }

  if not @timing.may_cut() or stretches.is_empty() { return stretches }

  var frames = List<Span>(), start = 0
  for stretch in take stretches {
    end = start + stretch.bytes.size
    frames.append(find_frames(@timing, @held[start..end], stretch))
    start = end
  }

  @held = @held.split_off(start)
  frames
}

// Cuts off a stray 00 if there is one, and then cuts up the rest if it can.
inline fn find_frames(timing: Timing, timed: [TimedByte], take stretch: Span) -> List<Span> {
  proved require is_stretch_of(timing, timed, stretch)
  claim result == frames_of_stretch(timing, timed, old stretch)

  if not starts_with_stray(timing, timed, stretch) { return cut_stretch(timing, timed, stretch) }

  rest = timed[1..]
  var frames = List<Span>()
  frames.reserve(2)  // The rest is usually one frame, and then the list never has to grow.
  frames.push(alone(timing, timed[..1]))
  frames.append(cut_stretch(timing, rest, alone(timing, rest)))
  frames
}

// A broadcast begins with 00 too, so that's only stray if the stretch can't be good frames with it.
fn starts_with_stray(timing: Timing, timed: [TimedByte], stretch: Span) -> Bool {
  proved require is_stretch_of(timing, timed, stretch)
  claim result == has_stray(timing, timed, stretch)

  if not (timing.skips_stray_zero and timed.size > 1 and timed[0].value == 0) { return false }
  if not stretch.is_broken and is_intact(stretch.bytes) { return false }

  // The stretch is no good as a whole, so any way has to cut it, which takes a doubtful silence.
  not (timing.may_have_doubts() and has_a_way(timing, timed))
}

// Returns part of a stretch as if it had come alone.
fn alone(timing: Timing, part: [TimedByte]) -> Span {
  proved require not part.is_empty()
  claim result == as_stretch(timing, part)

  Span.of(part, is_broken: run_end(timing, part, 0) < part.size)
}

// A stretch stays whole unless exactly one way to cut it is left. Its passing the checksum as a
// whole settles nothing, since good frames of some sizes always pass it together.
fn cut_stretch(timing: Timing, timed: [TimedByte], take stretch: Span) -> List<Span> {
  proved require is_stretch_of(timing, timed, stretch)
  claim result == frames_without_skipping(timing, timed, old stretch)

  if is_plainly_whole(timing, timed, stretch) { return [stretch] }
  only_way_left(timing, timed) else [stretch]
}

// Most stretches are one frame, and that's quicker to see than to search for. A cut takes a
// doubtful silence, and a shorter frame that begins the stretch.
fn is_plainly_whole(timing: Timing, timed: [TimedByte], stretch: Span) -> Bool {
  proved require is_stretch_of(timing, timed, stretch)
  claim if result { frames_without_skipping(timing, timed, stretch) == [stretch] }

  if not timing.may_have_doubts() { return true }

  first_sizes = intact_sizes(stretch.bytes[..min(timed.size - 1, longest_piece)])
  proof if first_sizes.is_empty() { with_no_first_cut_it_is_whole(timing, timed, stretch) }
  first_sizes.is_empty()
}
