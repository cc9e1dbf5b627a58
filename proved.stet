// Laws that span several calls. This file is only here for its proofs.

part stray_zero, ways, whole_frames

import ./checksum { a_zero_in_front_is_caught, passes_checksum }
import ./framer { Framer }
import ./framing {
  FrameList, History, a_streams_frames_are_whole_or_several, a_stretch_ends_at_its_position,
  a_stretchs_frame_is_counted, a_way_divides, are_at_boundaries, are_whole, are_whole_or_several,
  as_list, as_stretch, cuts_of, cutting_keeps_the_stretches, each_cut_has_a_way,
  ends_at_boundaries_change_nothing, every_way_joins_the_finest, every_way_joins_the_one_left,
  frames_of_stream, frames_of_stretch, frames_sent, frames_without_skipping, has_finest_way,
  has_no_silence_over, is_between_frames, is_boundary, is_cut, is_good, is_only_way_left,
  is_sent_properly, is_splitting, is_stretch_of, is_way, joining_leaves_fewer, joins,
  keeps_within_latency, later_frames_follow, position_of_stretch, shortest_pieces,
  shortest_pieces_are_a_way, silence, size_of, stands_alone, stretches_end_between_frames,
  stretches_hold_every_byte, such_bytes_are_a_stretch, the_senders_way_is_finest, way_through,
  without_doubts_nothing_is_cut, without_latency_or_skipping_nothing_is_cut,
}
import ./splitter { Span, TimedByte }
import ./timing { Line, Timing }

// Whatever calls were made, and with whatever times, the bytes that were pushed are those of the
// counted frames and then of the open stretch, in order.
pub proof fn no_byte_is_lost(bus: Framer) {
  spec past = bus.history()
  spec frames = bus.frames() + as_list(bus.open())

  claim frames.flat_map(frame => frame.bytes) == past.stream.map(byte => byte.value)
  claim bus.counts.total() == bus.frames().size

  stretches = past.ended + as_list(bus.open())
  stretches_hold_every_byte(bus.timing(), past.stream, past.caller_ends, stretches)
  cutting_keeps_the_stretches(
    bus.timing(),
    past.stream,
    past.caller_ends,
    stretches,
    past.ended.size,
  )
  prove stretches[..past.ended.size] == past.ended
}

// Each subscriber has been offered the good frames that ended after it subscribed, each once and in
// order, however often it or any other has failed.
pub proof fn every_subscriber_gets_every_good_frame(bus: Framer) {
  spec good = bus.frames().filter(is_good)

  claim every offers in bus.offers() {
    0 <= offers.missed <= good.size
      and offers.frames.map(frame => frame.as_span()) == good[offers.missed..]
  }
}

// A frame that was sent properly is never thrown away. These bytes have no long pause in them and
// end in their CRC, the line was silent on both sides of them, and the caller ended no stretch
// among them.
pub proof fn a_frame_that_was_sent_properly_is_delivered(bus: Framer, start: Int, end: Int) {
  spec (timing, past) = (bus.timing(), bus.history())
  spec sent = past.stream[start..end]
  spec pieces = shortest_pieces(timing, sent, sent.size)

  require stands_alone(timing, past.stream, past.caller_ends, start, end)
  require end < past.stream.size or bus.open() is none
  require has_no_silence_over(timing, sent, timing.longest_pause)
  require passes_checksum(sent.map(byte => byte.value))

  // It's delivered whole, unless its own bytes are several good frames. Then it may be as those.
  claim any frame in bus.frames().filter(is_good) { is_stretch_of(timing, sent, frame) }
    or pieces.size > 1
      and is_way(timing, sent, sent.size, pieces)
      and every piece in pieces { is_good(piece) and bus.frames().has(piece) }

  stretches = past.ended + as_list(bus.open())
  at = position_of_stretch(past.stream.size, stretches, end)
  such_bytes_are_a_stretch(timing, past.stream, past.caller_ends, stretches, start, end)
  a_stretch_ends_at_its_position(timing, past.stream, past.caller_ends, stretches, start, end)
  found = stretches[at]
  frames = frames_of_stretch(timing, sent, found)
  prove is_good(found) and stretches[..past.ended.size] == past.ended
  prove every frame in frames { bus.frames().has(frame) } by {
    a_stretchs_frame_is_counted(
      timing, past.stream, past.caller_ends, stretches, past.ended.size, at, frame,
    )
  }

  shortest_pieces_are_a_way(timing, sent, sent.size)
  prove frames == [found] or frames == pieces and pieces.size > 1
  prove if frames == [found] { bus.frames().filter(is_good).has(found) }
}

// With no latency, nothing is ever cut from a stretch unless the line skips a stray 00.
pub proof fn without_latency_or_skipping_a_stretch_is_one_frame(bus: Framer) {
  spec past = bus.history()

  require bus.timing().latency == 0s, not bus.timing().skips_stray_zero

  claim bus.frames() == past.ended

  stretches = past.ended + as_list(bus.open())
  without_latency_or_skipping_nothing_is_cut(
    bus.timing(),
    past.stream,
    past.caller_ends,
    stretches,
    past.ended.size,
  )
}

internal type Step = push(List<TimedByte>) | quiet_until(Duration)

// However a stream is batched, and whenever the caller truly reports quiet, a new framer splits it
// at its long silences and nowhere else.
internal fn split_whole_stream(edit bus: Framer, steps: [Step]) {
  proved require bus.history() == History {}
  proved require every i in 0..steps.size {
    if steps[i] is :quiet_until(now) { stays_quiet_until(steps, i + 1, now) }
  }

  claim is_splitting((old bus).timing(), stream_of(steps), [], bus.history().ended)

  spec timing = bus.timing()
  spec var quiet = 0s
  for at, step in steps {
    spec past = bus.history()

    invariant bus.timing() == timing and past.stream == stream_of(steps[..at])
    invariant are_at_boundaries(timing, past.stream, past.caller_ends)
    invariant if bus.open() is none and past.stream.size > 0 {
      is_boundary(timing, past.stream, quiet) and stays_quiet_until(steps, at, quiet)
    }

    match step {
      :push(batch) => bus.push(batch)
      :quiet_until(now) => {
        spec quiet = if bus.open() is none { quiet } else { now }
        bus.quiet_until(now)
      }
    }
  }

  bus.finish()
  spec whole = bus.history()
  proof ends_at_boundaries_change_nothing(timing, whole.stream, whole.caller_ends, whole.ended)
}

spec fn stream_of(steps: [Step]) -> [TimedByte] {
  last = steps.last() else return []
  stream_of(steps[..steps.size - 1]) + if last is :push(batch) { batch } else { [] }
}

// The report of quiet was true: no batch from this step on begins before `now`.
spec fn stays_quiet_until(steps: [Step], from: Int, now: Duration) -> Bool {
  every i in max(from, 0)..steps.size {
    if steps[i] is :push(batch) and batch.size > 0 { batch[0].at >= now }
  }
}

// The rest are about how far the silence exceeds the latency, with nothing rounded. Times are
// multiplied by the baud rate.
spec fn true_silence(line: Line, earlier: Duration, later: Duration) -> Int {
  (later.micros() - earlier.micros() - line.latency.micros()) * line.baud
    - 1_000_000 * line.character_bits()
}

// Rounding never costs a sender a frame that it kept within the limits.
pub proof fn a_legal_pause_does_no_harm(line: Line, earlier: Duration, later: Duration) {
  require true_silence(line, earlier, later) <= 1_500_000 * line.character_bits()
  claim line.timing().gap(earlier, later) is :continues
}

// A pause that's a whole microsecond over the first limit is never overlooked.
pub proof fn a_long_pause_is_noticed(line: Line, earlier: Duration, later: Duration) {
  require true_silence(line, earlier, later) >= 1_500_000 * line.character_bits() + line.baud
  claim line.timing().gap(earlier, later) is not :continues
}

// A frame is never cut in two at a silence that was within the second limit.
pub proof fn a_short_silence_ends_no_frame(line: Line, earlier: Duration, later: Duration) {
  require true_silence(line, earlier, later) <= 3_500_000 * line.character_bits()
  claim line.timing().gap(earlier, later) is not :ends
}

// Two frames are never joined if the silence between them is a whole microsecond over the limit.
pub proof fn a_long_silence_ends_a_frame(line: Line, earlier: Duration, later: Duration) {
  require true_silence(line, earlier, later) >= 3_500_000 * line.character_bits() + line.baud
  claim line.timing().gap(earlier, later) is :ends
}
