// The frames that were really sent. `wire` is the bytes with their true times, and `late` is the
// same bytes with the times at which the device hands them over.

part of framing

// By the line's own frame gap, a sender's frame can't span this position.
internal spec fn is_between_frames(timing: Timing, wire: [TimedByte], at: Int) -> Bool {
  at <= 0
    or at >= wire.size
    or silence(timing, wire[at - 1].at, wire[at].at) > (timing.frame_gap - timing.latency).micros()
}

// Where the sender's frame that holds the byte before `end` starts.
spec fn frame_start(timing: Timing, wire: [TimedByte], end: Int) -> Int {
  decreases end
  claim is_between_frames(timing, wire, result) and if end > 0 { 0 <= result < end }
  claim every at in result + 1..end { not is_between_frames(timing, wire, at) }

  if is_between_frames(timing, wire, end - 1) {
    end - 1
  } else {
    frame_start(timing, wire, end - 1)
  }
}

// Where the sender's frame that holds the byte at `start` ends.
spec fn frame_end(timing: Timing, wire: [TimedByte], start: Int) -> Int {
  decreases wire.size - start
  claim is_between_frames(timing, wire, result) and start < result
  claim every at in start + 1..result { not is_between_frames(timing, wire, at) }

  if is_between_frames(timing, wire, start + 1) {
    start + 1
  } else {
    frame_end(timing, wire, start + 1)
  }
}

// The sender's frames from `from` to `to`, with the times that the device gave their bytes.
internal spec fn frames_sent(
  timing: Timing,
  wire: [TimedByte],
  late: [TimedByte],
  from: Int,
  to: Int,
) -> [Span] {
  decreases to

  start = frame_start(timing, wire, to)
  if not (0 <= from <= start < to <= min(late.size, start + 256)) { return [] }
  frames_sent(timing, wire, late, from, start) + [as_frame(late[start..to])]
}

// Each frame has at most 256 bytes, its CRC, and no pause over the line's own limit.
internal spec fn is_sent_properly(timing: Timing, wire: [TimedByte]) -> Bool {
  every end in 1..wire.size + 1 {
    if is_between_frames(timing, wire, end) {
      frame = wire[frame_start(timing, wire, end)..end]
      frame.size <= 256
        and passes_checksum(frame.map(byte => byte.value))
        and has_no_silence_over(timing, frame, timing.longest_pause - timing.latency)
    }
  }
}

internal spec fn keeps_within_latency(
  timing: Timing,
  wire: [TimedByte],
  late: [TimedByte],
) -> Bool {
  late.size == wire.size and every i in 0..wire.size {
    late[i].value == wire[i].value
      and 0 <= late[i].at.micros() - wire[i].at.micros() <= timing.latency.micros()
  }
}

// The caller may finish between two frames, and report quiet whenever that's true.
internal spec fn caller_ends_between_frames(
  timing: Timing,
  wire: [TimedByte],
  late: [TimedByte],
  caller_ends: [Int],
) -> Bool {
  every at in caller_ends {
    is_between_frames(timing, wire, at)
      or at < late.size and is_boundary(timing, late[..at], late[at].at)
  }
}

// The line has no noise, and the bytes from `from` to `to` are whole frames of the sender's.
spec fn is_whole_stretch(
  timing: Timing,
  wire: [TimedByte],
  late: [TimedByte],
  from: Int,
  to: Int,
) -> Bool {
  is_sent_properly(timing, wire)
    and keeps_within_latency(timing, wire, late)
    and 0 <= from <= to <= late.size
    and is_between_frames(timing, wire, from)
    and is_between_frames(timing, wire, to)
}

// Laid end to end from `start`, the frames only meet between the sender's.
internal spec fn are_whole(timing: Timing, wire: [TimedByte], start: Int, frames: [Span]) -> Bool {
  every at in cuts_of(frames) { is_between_frames(timing, wire, start + at) }
}

// They may also meet inside a sender's frame, if its bytes on each side are good frames, end to
// end.
internal spec fn are_whole_or_several(
  timing: Timing,
  wire: [TimedByte],
  start: Int,
  frames: [Span],
) -> Bool {
  every at in cuts_of(frames) { may_meet_at(timing, wire, start + at) }
}

spec fn may_meet_at(timing: Timing, wire: [TimedByte], at: Int) -> Bool {
  is_between_frames(timing, wire, at)
    or are_good_frames(wire, frame_start(timing, wire, at), at)
      and are_good_frames(wire, at, frame_end(timing, wire, at))
}

spec fn are_good_frames(wire: [TimedByte], from: Int, to: Int) -> Bool {
  decreases to

  from == to
    or to <= wire.size and any start in 0..to {
      passes_checksum(wire[start..to].map(byte => byte.value))
        and are_good_frames(wire, from, start)
    }
}
