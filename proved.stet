// Laws that span several calls. This file is only here for its proofs.

import ./framing { is_boundary, is_framing, silence }
import ./splitter { RawFrame, Splitter, TimedByte }
import ./timing { Line, Timing }

internal type Step = push(List<TimedByte>) | quiet_until(Duration)

// However a stream is batched, and whenever the caller reports quiet, the frames lie end to end
// over all of its bytes, and are cut at its long silences and nowhere else.
internal fn split_whole_stream(line: Line, steps: [Step]) -> List<RawFrame> {
  proved require every i in 0..steps.size {
    if steps[i] is :quiet_until(now) { stays_quiet_until(steps, i + 1, now) }
  }

  claim is_framing(line.timing(), stream_of(steps), [], result)

  timing = line.timing()
  var splitter = Splitter(timing), frames = List<RawFrame>()
  spec var quiet = 0s
  for at, step in steps {
    spec past = splitter.history

    invariant splitter.timing == timing
      and past.stream == stream_of(steps[..at])
      and past.ended == frames
    invariant cuts_are_at_boundaries(timing, past.stream, past.cuts)
    invariant if splitter.open is none and past.stream.size > 0 {
      is_boundary(timing, past.stream, quiet) and stays_quiet_until(steps, at, quiet)
    }

    match step {
      :push(batch) => frames += splitter.push(batch)
      :quiet_until(now) => {
        spec quiet = if splitter.open is none { quiet } else { now }
        frames += splitter.quiet_until(now)
      }
    }
  }

  frames += splitter.finish()
  proof such_cuts_change_nothing(timing, splitter.history.stream, splitter.history.cuts, frames)
  frames
}

spec fn cuts_are_at_boundaries(timing: Timing, stream: [TimedByte], cuts: [Int]) -> Bool {
  every cut in cuts {
    if 0 < cut < stream.size {
      silence(timing, stream[cut - 1].at, stream[cut].at) > timing.frame_gap.micros()
    }
  }
}

proof fn such_cuts_change_nothing(
  timing: Timing,
  stream: [TimedByte],
  cuts: [Int],
  frames: [RawFrame],
) {
  require is_framing(timing, stream, cuts, frames), cuts_are_at_boundaries(timing, stream, cuts)
  claim is_framing(timing, stream, [], frames)

  if frames.last() is some(last) {
    start = stream.size - last.bytes.size
    such_cuts_change_nothing(timing, stream[..start], cuts, frames[..frames.size - 1])
  }
}

spec fn stream_of(steps: [Step]) -> [TimedByte] {
  last = steps.last() else return []
  stream_of(steps[..steps.size - 1]) + if last is :push(batch) { batch } else { [] }
}

// The report of quiet was true: no batch from this step on begins before `now`.
spec fn stays_quiet_until(steps: [Step], from: Int, now: Duration) -> Bool {
  every i in max(from, 0)..steps.size {
    if steps[i] is :push(batch) and batch.size > 0 { batch[0].at >= now }
  }
}

// The rest are about the true silence, with nothing rounded. Times are multiplied by the baud rate.
spec fn true_silence(line: Line, earlier: Duration, later: Duration) -> Int {
  (later.micros() - earlier.micros()) * line.baud - 1_000_000 * line.character_bits()
}

// Rounding never costs a sender a frame that it kept within the limits.
pub proof fn a_legal_pause_does_no_harm(line: Line, earlier: Duration, later: Duration) {
  require true_silence(line, earlier, later) <= 1_500_000 * line.character_bits()
  claim line.timing().gap(earlier, later) is :continues
}

// A pause that's a whole microsecond over the first limit is never overlooked.
pub proof fn a_long_pause_is_noticed(line: Line, earlier: Duration, later: Duration) {
  require true_silence(line, earlier, later) >= 1_500_000 * line.character_bits() + line.baud
  claim line.timing().gap(earlier, later) is not :continues
}

// A frame is never cut in two at a silence that was within the second limit.
pub proof fn a_short_silence_ends_no_frame(line: Line, earlier: Duration, later: Duration) {
  require true_silence(line, earlier, later) <= 3_500_000 * line.character_bits()
  claim line.timing().gap(earlier, later) is not :ends
}

// Two frames are never joined if the silence between them is a whole microsecond over the limit.
pub proof fn a_long_silence_ends_a_frame(line: Line, earlier: Duration, later: Duration) {
  require true_silence(line, earlier, later) >= 3_500_000 * line.character_bits() + line.baud
  claim line.timing().gap(earlier, later) is :ends
}
