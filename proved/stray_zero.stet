// What skipping a stray 00 does, and the harm that it mustn't do. `frames_without_skipping` is what
// becomes of a stretch with nothing skipped, which `the_only_way_is_taken` and `no_guess_is_made`
// describe.

part of proved

// With no latency, a frame that was sent properly is delivered as it was sent, though there's a 00
// in front of it at `start`. The silence after the 00 may be anything up to the frame gap.
pub proof fn a_frame_after_a_stray_zero_is_delivered(bus: Framer, start: Int, end: Int) {
  spec (timing, past) = (bus.timing(), bus.history())
  spec sent = past.stream[start + 1..end]

  require timing.skips_stray_zero, timing.latency == 0s
  require stands_alone(timing, past.stream, past.caller_ends, start, end),
    past.stream[start].value == 0
  require end < past.stream.size or bus.open() is none
  require has_no_silence_over(timing, sent, timing.longest_pause)
  require passes_checksum(sent.map(byte => byte.value))

  claim any frame in bus.frames().filter(is_good) { is_stretch_of(timing, sent, frame) }

  stretches = past.ended + as_list(bus.open())
  at = position_of_stretch(past.stream.size, stretches, end)
  timed = past.stream[start..end]
  such_bytes_are_a_stretch(timing, past.stream, past.caller_ends, stretches, start, end)

  // The 00 spoils the checksum, so it's never taken for the first byte of a longer frame.
  a_zero_in_front_is_caught(timed.map(byte => byte.value))
  without_doubts_nothing_is_cut(timing, timed, stretches[at])

  found = as_stretch(timing, sent)
  without_doubts_nothing_is_cut(timing, sent, found)
  a_stretchs_frame_is_counted(
    timing, past.stream, past.caller_ends, stretches, past.ended.size, at, found,
  )
}

// Skipping changes nothing unless the setting is on, the stretch begins with 00, and it would have
// been discarded whole with no way at all to cut it up. So it never costs a frame.
pub proof fn only_a_stray_zero_is_skipped(
  timing: Timing,
  timed: [TimedByte],
  stretch: Span,
  way: [Span],
) {
  require frames_of_stretch(timing, timed, stretch)
    != frames_without_skipping(timing, timed, stretch)

  claim timing.skips_stray_zero and timed[0].value == 0
  claim frames_without_skipping(timing, timed, stretch) == [stretch] and not is_good(stretch)
  claim not is_way(timing, timed, timed.size, way)

  if is_way(timing, timed, timed.size, way) { a_way_divides(timing, timed, timed.size, way) }
}

// If the setting is on, a 00 in front of a stretch that's no good is cut off, unless there's a way
// to cut the stretch with it. It fails on its checksum, and the rest is judged as a stretch of its
// own.
pub proof fn every_stray_zero_is_skipped(timing: Timing, timed: [TimedByte], stretch: Span) {
  spec (size, frames) = (timed.size, frames_of_stretch(timing, timed, stretch))

  require timing.skips_stray_zero, is_stretch_of(timing, timed, stretch)
  require size > 1, timed[0].value == 0, not is_good(stretch)

  claim if not is_way(timing, timed, size, shortest_pieces(timing, timed, size)) {
    rest = as_stretch(timing, timed[1..])
    frames.size > 1
      and frames[0].bytes == [0]
      and not frames[0].is_broken
      and not is_good(frames[0])
      and is_stretch_of(timing, timed[1..], rest)
      and frames[1..] == frames_without_skipping(timing, timed[1..], rest)
  }

  shortest_pieces_are_a_way(timing, timed, size)
}

// With no latency, the only place where a frame can end inside a stretch is after a stray 00.
pub proof fn with_no_latency_only_a_stray_zero_is_cut_off(
  timing: Timing,
  timed: [TimedByte],
  stretch: Span,
) {
  spec frames = frames_of_stretch(timing, timed, stretch)

  require timing.latency == 0s, is_stretch_of(timing, timed, stretch)

  claim frames == [stretch]
    or frames.size == 2 and frames[0].bytes == [0] and is_stretch_of(timing, timed[1..], frames[1])

  // Neither the stretch nor its rest has a doubtful silence to be cut at.
  without_doubts_nothing_is_cut(timing, timed, stretch)
  if timed.size > 1 {
    without_doubts_nothing_is_cut(timing, timed[1..], as_stretch(timing, timed[1..]))
  }
}
