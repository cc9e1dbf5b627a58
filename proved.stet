// Laws that span several calls. This file is only here for its proofs.

import ./checksum { ends_in_its_crc }
import ./framer { Framer }
import ./framing {
  History, as_list, stretches_hold_every_byte, has_no_silence_over, is_boundary, is_stretch_of,
  is_splitting, is_good, silence,
}
import ./splitter { Stretch, TimedByte }
import ./timing { Line, Timing }

// Whatever calls were made, and with whatever times, the bytes that were pushed are those of the
// counted frames and then of the open one, in order.
pub proof fn no_byte_is_lost(bus: Framer) {
  spec past = bus.history()
  spec frames = past.ended + as_list(bus.open())

  claim frames.flat_map(frame => frame.bytes) == past.stream.map(byte => byte.value)
  claim bus.counts.total() == bus.frames().size

  stretches_hold_every_byte(bus.timing(), past.stream, past.cuts, frames)
}

// Each subscriber has been offered the good frames that ended after it subscribed, each once and in
// order, however often it or any other has failed.
pub proof fn every_subscriber_gets_every_good_frame(bus: Framer) {
  spec good = bus.frames().filter(is_good)

  claim every offers in bus.offers() {
    0 <= offers.missed <= good.size
      and offers.frames.map(frame => frame.as_raw()) == good[offers.missed..]
  }
}

// A frame that was sent properly is never thrown away. These bytes have no long pause in them and
// end in their CRC, the line was silent on both sides of them, and the caller didn't cut them up.
pub proof fn a_frame_that_was_sent_properly_is_delivered(bus: Framer, start: Int, end: Int) {
  spec (timing, past) = (bus.timing(), bus.history())
  spec sent = past.stream[start..end]

  require stands_alone(timing, past.stream, past.cuts, start, end)
  require end < past.stream.size or bus.open() is none
  require has_no_silence_over(timing, sent, timing.longest_pause)
  require ends_in_its_crc(sent.map(byte => byte.value))

  claim any frame in bus.frames().filter(is_good) { is_stretch_of(timing, sent, frame) }

  frames = past.ended + as_list(bus.open())
  such_bytes_are_a_stretch(timing, past.stream, past.cuts, frames, start, end)
}

// There's a long silence or a cut on each side of these bytes, and neither among them.
spec fn stands_alone(
  timing: Timing,
  stream: [TimedByte],
  cuts: [Int],
  start: Int,
  end: Int,
) -> Bool {
  0 <= start < end <= stream.size
    and (is_boundary(timing, stream[..start], stream[start].at) or cuts.has(start))
    and (end == stream.size or is_boundary(timing, stream[..end], stream[end].at) or cuts.has(end))
    and has_no_silence_over(timing, stream[start..end], timing.frame_gap)
    and every cut in cuts { not (start < cut < end) }
}

// Which of the stretches of a stream of this size holds the byte before `end`.
spec fn position_of_stretch(size: Int, stretches: [Stretch], end: Int) -> Int {
  decreases stretches.size

  last = stretches.last() else return 0
  start = size - last.bytes.size
  if end > start {
    stretches.size - 1
  } else {
    position_of_stretch(start, stretches[..stretches.size - 1], end)
  }
}

proof fn such_bytes_are_a_stretch(
  timing: Timing,
  stream: [TimedByte],
  cuts: [Int],
  stretches: [Stretch],
  start: Int,
  end: Int,
) {
  spec at = position_of_stretch(stream.size, stretches, end)

  require is_splitting(timing, stream, cuts, stretches),
    stands_alone(timing, stream, cuts, start, end)

  claim 0 <= at < stretches.size
    and is_stretch_of(timing, stream[start..end], stretches[at])
    and (at == stretches.size - 1) == (end == stream.size)

  // If they reach into the last stretch then they're that stretch, since neither can have an end
  // inside the other.
  last_start = stream.size - stretches[stretches.size - 1].bytes.size
  if end <= last_start {
    such_bytes_are_a_stretch(
      timing,
      stream[..last_start],
      cuts,
      stretches[..stretches.size - 1],
      start,
      end,
    )
  }
}

internal type Step = push(List<TimedByte>) | quiet_until(Duration)

// However a stream is batched, and whenever the caller truly reports quiet, a new framer cuts it at
// its long silences and nowhere else.
internal fn split_whole_stream(edit bus: Framer, steps: [Step]) {
  proved require bus.history() == History {}
  proved require every i in 0..steps.size {
    if steps[i] is :quiet_until(now) { stays_quiet_until(steps, i + 1, now) }
  }

  claim is_splitting((old bus).timing(), stream_of(steps), [], bus.history().ended)

  spec timing = bus.timing()
  spec var quiet = 0s
  for at, step in steps {
    spec past = bus.history()

    invariant bus.timing() == timing and past.stream == stream_of(steps[..at])
    invariant cuts_are_at_boundaries(timing, past.stream, past.cuts)
    invariant if bus.open() is none and past.stream.size > 0 {
      is_boundary(timing, past.stream, quiet) and stays_quiet_until(steps, at, quiet)
    }

    match step {
      :push(batch) => bus.push(batch)
      :quiet_until(now) => {
        spec quiet = if bus.open() is none { quiet } else { now }
        bus.quiet_until(now)
      }
    }
  }

  bus.finish()
  spec whole = bus.history()
  proof such_cuts_change_nothing(timing, whole.stream, whole.cuts, whole.ended)
}

spec fn cuts_are_at_boundaries(timing: Timing, stream: [TimedByte], cuts: [Int]) -> Bool {
  every cut in cuts {
    if 0 < cut < stream.size {
      silence(timing, stream[cut - 1].at, stream[cut].at) > timing.frame_gap.micros()
    }
  }
}

proof fn such_cuts_change_nothing(
  timing: Timing,
  stream: [TimedByte],
  cuts: [Int],
  stretches: [Stretch],
) {
  require is_splitting(timing, stream, cuts, stretches),
    cuts_are_at_boundaries(timing, stream, cuts)
  claim is_splitting(timing, stream, [], stretches)

  if stretches.last() is some(last) {
    start = stream.size - last.bytes.size
    such_cuts_change_nothing(timing, stream[..start], cuts, stretches[..stretches.size - 1])
  }
}

spec fn stream_of(steps: [Step]) -> [TimedByte] {
  last = steps.last() else return []
  stream_of(steps[..steps.size - 1]) + if last is :push(batch) { batch } else { [] }
}

// The report of quiet was true: no batch from this step on begins before `now`.
spec fn stays_quiet_until(steps: [Step], from: Int, now: Duration) -> Bool {
  every i in max(from, 0)..steps.size {
    if steps[i] is :push(batch) and batch.size > 0 { batch[0].at >= now }
  }
}

// The rest are about the true silence, with nothing rounded. Times are multiplied by the baud rate.
spec fn true_silence(line: Line, earlier: Duration, later: Duration) -> Int {
  (later.micros() - earlier.micros()) * line.baud - 1_000_000 * line.character_bits()
}

// Rounding never costs a sender a frame that it kept within the limits.
pub proof fn a_legal_pause_does_no_harm(line: Line, earlier: Duration, later: Duration) {
  require true_silence(line, earlier, later) <= 1_500_000 * line.character_bits()
  claim line.timing().gap(earlier, later) is :continues
}

// A pause that's a whole microsecond over the first limit is never overlooked.
pub proof fn a_long_pause_is_noticed(line: Line, earlier: Duration, later: Duration) {
  require true_silence(line, earlier, later) >= 1_500_000 * line.character_bits() + line.baud
  claim line.timing().gap(earlier, later) is not :continues
}

// A frame is never cut in two at a silence that was within the second limit.
pub proof fn a_short_silence_ends_no_frame(line: Line, earlier: Duration, later: Duration) {
  require true_silence(line, earlier, later) <= 3_500_000 * line.character_bits()
  claim line.timing().gap(earlier, later) is not :ends
}

// Two frames are never joined if the silence between them is a whole microsecond over the limit.
pub proof fn a_long_silence_ends_a_frame(line: Line, earlier: Duration, later: Duration) {
  require true_silence(line, earlier, later) >= 3_500_000 * line.character_bits() + line.baud
  claim line.timing().gap(earlier, later) is :ends
}
