// The harm that a latency mustn't do: lose a sender's frames, join them or cut one in two. `wire`
// is the bytes with their true times, and `late` is the same bytes with the times at which the
// device hands them over.

part of proved

// Each frame that's been counted, whether delivered or not, begins and ends where the sender's do,
// unless it's cut from one whose own bytes are several good frames.
pub proof fn no_frame_is_cut_in_two(bus: Framer, wire: [TimedByte], late: [TimedByte]) {
  spec (timing, past) = (bus.timing(), bus.history())

  require is_sent_properly(timing, wire), keeps_within_latency(timing, wire, late)
  require past.stream.is_prefix_of(late)

  // The caller may finish between two frames, and report quiet whenever that's true.
  require every ended in past.caller_ends {
    is_between_frames(timing, wire, ended) or is_boundary(timing, late[..ended], late[ended].at)
  }

  claim are_whole_or_several(timing, wire, 0, bus.frames())

  stretches = past.ended + as_list(bus.open())
  stretches_end_between_frames(bus, wire, late)
  a_streams_frames_are_whole_or_several(
    timing, wire, late, past.stream, past.caller_ends, stretches, past.ended.size,
  )
}

// Whatever their sizes, the frames in the stretch at `at` are delivered just as they were sent,
// next after those of the stretches before it, unless some way cuts inside one of them.
pub proof fn frames_are_delivered_as_sent(
  bus: Framer,
  wire: [TimedByte],
  late: [TimedByte],
  at: Int,
) {
  spec (timing, past) = (bus.timing(), bus.history())
  spec (start, end) = (size_of(past.ended[..at]), size_of(past.ended[..at + 1]))
  spec sent = frames_sent(timing, wire, late, start, end)

  require 0 <= at < past.ended.size, end <= late.size
  require is_sent_properly(timing, wire), keeps_within_latency(timing, wire, late)
  require past.stream.is_prefix_of(late)
  require every ended in past.caller_ends {
    is_between_frames(timing, wire, ended) or is_boundary(timing, late[..ended], late[ended].at)
  }

  require every way: FrameList {
    if is_way(timing, late[start..end], end - start, way.frames) {
      are_whole(timing, wire, start, way.frames)
    }
  }

  claim (frames_of_stream(timing, past.stream, past.ended[..at]) + sent).is_prefix_of(bus.frames())
  claim size_of(sent) == end - start and every frame in sent { is_good(frame) }

  stretches_end_between_frames(bus, wire, late)
  (timed, size) = (late[start..end], end - start)
  prove every cut in 0..size + 1 {
    if is_cut(timing, timed, size, cut) { is_between_frames(timing, wire, start + cut) }
  } by {
    each_cut_has_a_way(timing, timed, size, cut)
  }

  the_senders_way_is_finest(timing, wire, late, start, end, size)
  shortest_pieces_are_a_way(timing, timed, size)
  prove frames_of_stretch(timing, timed, past.ended[at]) == sent
  later_frames_follow(timing, past.stream, past.ended[..at + 1], past.ended[at + 1..])
}

// A silence of over 3.5 character times plus twice the latency ends a stretch, however the reads
// fall. The frame gap includes the latency once.
pub proof fn a_long_true_silence_ends_a_stretch(
  timing: Timing,
  wire: [TimedByte],
  late: [TimedByte],
  at: Int,
) {
  require keeps_within_latency(timing, wire, late), 0 < at < wire.size
  require silence(timing, wire[at - 1].at, wire[at].at)
    > timing.frame_gap.micros() + timing.latency.micros()

  claim is_boundary(timing, late[..at], late[at].at)
}

// By the line's own frame gap, a sender's frame can't span this position.
spec fn is_between_frames(timing: Timing, wire: [TimedByte], at: Int) -> Bool {
  at <= 0
    or at >= wire.size
    or silence(timing, wire[at - 1].at, wire[at].at) > (timing.frame_gap - timing.latency).micros()
}

// Where the sender's frame that holds the byte before `end` starts.
spec fn frame_start(timing: Timing, wire: [TimedByte], end: Int) -> Int {
  decreases end
  claim is_between_frames(timing, wire, result) and if end > 0 { 0 <= result < end }
  claim every at in result + 1..end { not is_between_frames(timing, wire, at) }

  if is_between_frames(timing, wire, end - 1) {
    end - 1
  } else {
    frame_start(timing, wire, end - 1)
  }
}

// Where the sender's frame that holds the byte at `start` ends.
spec fn frame_end(timing: Timing, wire: [TimedByte], start: Int) -> Int {
  decreases wire.size - start
  claim is_between_frames(timing, wire, result) and start < result
  claim every at in start + 1..result { not is_between_frames(timing, wire, at) }

  if is_between_frames(timing, wire, start + 1) {
    start + 1
  } else {
    frame_end(timing, wire, start + 1)
  }
}

// The sender's frames from `from` to `to`, with the times that the device gave their bytes.
spec fn frames_sent(
  timing: Timing,
  wire: [TimedByte],
  late: [TimedByte],
  from: Int,
  to: Int,
) -> [Span] {
  decreases to

  start = frame_start(timing, wire, to)
  if not (0 <= from <= start < to <= min(late.size, start + 256)) { return [] }
  frames_sent(timing, wire, late, from, start) + [as_frame(late[start..to])]
}

// Each frame has at most 256 bytes, its CRC, and no pause over the line's own limit.
spec fn is_sent_properly(timing: Timing, wire: [TimedByte]) -> Bool {
  every end in 1..wire.size + 1 {
    if is_between_frames(timing, wire, end) {
      frame = wire[frame_start(timing, wire, end)..end]
      frame.size <= 256
        and passes_checksum(frame.map(byte => byte.value))
        and has_no_silence_over(timing, frame, timing.longest_pause - timing.latency)
    }
  }
}

spec fn keeps_within_latency(timing: Timing, wire: [TimedByte], late: [TimedByte]) -> Bool {
  late.size == wire.size and every i in 0..wire.size {
    late[i].value == wire[i].value
      and 0 <= late[i].at.micros() - wire[i].at.micros() <= timing.latency.micros()
  }
}

// Laid end to end from `start`, the frames only meet between the sender's.
spec fn are_whole(timing: Timing, wire: [TimedByte], start: Int, frames: [Span]) -> Bool {
  every at in cuts_of(frames) { is_between_frames(timing, wire, start + at) }
}

// They may also meet inside a sender's frame, if its bytes on each side are good frames, end to
// end.
spec fn are_whole_or_several(
  timing: Timing,
  wire: [TimedByte],
  start: Int,
  frames: [Span],
) -> Bool {
  every at in cuts_of(frames) { may_meet_at(timing, wire, start + at) }
}

spec fn may_meet_at(timing: Timing, wire: [TimedByte], at: Int) -> Bool {
  is_between_frames(timing, wire, at)
    or are_good_frames(wire, frame_start(timing, wire, at), at)
      and are_good_frames(wire, at, frame_end(timing, wire, at))
}

spec fn are_good_frames(wire: [TimedByte], from: Int, to: Int) -> Bool {
  decreases to

  from == to
    or to <= wire.size and any start in 0..to {
      passes_checksum(wire[start..to].map(byte => byte.value))
        and are_good_frames(wire, from, start)
    }
}

// The rest of this file is lemmas.

proof fn stretches_end_between_frames(bus: Framer, wire: [TimedByte], late: [TimedByte]) {
  spec (timing, past) = (bus.timing(), bus.history())

  require keeps_within_latency(timing, wire, late), past.stream.is_prefix_of(late)
  require every ended in past.caller_ends {
    is_between_frames(timing, wire, ended) or is_boundary(timing, late[..ended], late[ended].at)
  }

  claim every count in 0..past.ended.size + 1 {
    is_between_frames(timing, wire, size_of(past.ended[..count]))
  }

  stretches = past.ended + as_list(bus.open())
  prove every ended in past.caller_ends { is_between_frames(timing, wire, ended) }
  prove every count in 0..past.ended.size + 1 {
    is_between_frames(timing, wire, size_of(past.ended[..count]))
  } by {
    if count < stretches.size {
      stretch_is_in_place(timing, past.stream, past.caller_ends, stretches, count)
    } else {
      stretches_hold_every_byte(timing, past.stream, past.caller_ends, stretches)
    }
  }
}

proof fn both_are_whole_or_several(
  timing: Timing,
  wire: [TimedByte],
  first: [Span],
  second: [Span],
) {
  require are_whole_or_several(timing, wire, 0, first),
    are_whole_or_several(timing, wire, size_of(first), second)
  claim are_whole_or_several(timing, wire, 0, first + second)

  if second.size > 0 {
    both_are_whole_or_several(timing, wire, first, second[..second.size - 1])
  }
}

proof fn a_streams_frames_are_whole_or_several(
  timing: Timing,
  wire: [TimedByte],
  late: [TimedByte],
  stream: [TimedByte],
  caller_ends: [Int],
  stretches: [Span],
  count: Int,
) {
  spec frames = frames_of_stream(timing, stream, stretches[..count])

  require is_sent_properly(timing, wire),
    keeps_within_latency(timing, wire, late),
    stream.is_prefix_of(late)
  require is_splitting(timing, stream, caller_ends, stretches), 0 <= count <= stretches.size
  require every n in 0..count + 1 { is_between_frames(timing, wire, size_of(stretches[..n])) }

  claim are_whole_or_several(timing, wire, 0, frames)
    and size_of(frames) == size_of(stretches[..count])

  if count > 0 {
    a_streams_frames_are_whole_or_several(
      timing,
      wire,
      late,
      stream,
      caller_ends,
      stretches,
      count - 1,
    )
    stretch_is_in_place(timing, stream, caller_ends, stretches, count - 1)
    (start, end) = (size_of(stretches[..count - 1]), size_of(stretches[..count]))
    timed = stream[start..end]
    a_stretchs_frames_are_whole_or_several(timing, wire, late, start, end, stretches[count - 1])
    (earlier, added) = (
      frames_of_stream(timing, stream, stretches[..count - 1]),
      frames_of_stretch(timing, timed, stretches[count - 1]),
    )
    both_are_whole_or_several(timing, wire, earlier, added)
  }
}

// A finest way has the sender's cuts too, so any other cut divides one of the sender's frames.
proof fn a_stretchs_frames_are_whole_or_several(
  timing: Timing,
  wire: [TimedByte],
  late: [TimedByte],
  from: Int,
  to: Int,
  stretch: Span,
) {
  spec (timed, size) = (late[from..to], to - from)
  spec frames = frames_of_stretch(timing, timed, stretch)

  require is_whole_stretch(timing, wire, late, from, to), stretch.bytes.size == size

  claim are_whole_or_several(timing, wire, from, frames) and size_of(frames) == size

  the_senders_frames_divide(timing, wire, late, from, to, 0, size)
  if has_finest_way(timing, timed, size) {
    shortest_pieces_are_a_way(timing, timed, size)
    a_way_divides(timing, timed, size, frames)
    prove every at in cuts_of(frames) { may_meet_at(timing, wire, from + at) } by {
      if not is_between_frames(timing, wire, from + at) {
        start = frame_start(timing, wire, from + at) - from
        end = frame_end(timing, wire, from + at) - from
        prove 0 <= start < at < end <= size
        the_senders_frames_divide(timing, wire, late, from, to, start, size)
        the_senders_frames_divide(timing, wire, late, from, to, 0, end)
        the_senders_frames_divide(timing, wire, late, from, to, end, size)
        prove is_cut(timing, timed, size, at)
          and is_cut(timing, timed, size, start)
          and is_cut(timing, timed, size, end)
        pieces_are_good_frames(timing, wire, late, from, to, start, at)
        pieces_are_good_frames(timing, wire, late, from, to, at, end)
      }
    }
  }
}

// The line has no noise, and the bytes from `from` to `to` are whole frames of the sender's.
spec fn is_whole_stretch(
  timing: Timing,
  wire: [TimedByte],
  late: [TimedByte],
  from: Int,
  to: Int,
) -> Bool {
  is_sent_properly(timing, wire)
    and keeps_within_latency(timing, wire, late)
    and 0 <= from <= to <= late.size
    and is_between_frames(timing, wire, from)
    and is_between_frames(timing, wire, to)
}

proof fn pieces_are_good_frames(
  timing: Timing,
  wire: [TimedByte],
  late: [TimedByte],
  from: Int,
  to: Int,
  start: Int,
  end: Int,
) {
  require keeps_within_latency(timing, wire, late), 0 <= from <= to <= late.size
  require divides(timing, late[from..to], start, end)
  decreases end
  claim are_good_frames(wire, from + start, from + end)

  prove every at in 0..end {
    if is_piece(timing, late[from..to], at, end) and divides(timing, late[from..to], start, at) {
      are_good_frames(wire, from + start, from + end)
    }
  } by {
    pieces_are_good_frames(timing, wire, late, from, to, start, at)
  }
}

proof fn the_senders_frames_divide(
  timing: Timing,
  wire: [TimedByte],
  late: [TimedByte],
  from: Int,
  to: Int,
  start: Int,
  end: Int,
) {
  spec timed = late[from..to]
  spec last_start = frame_start(timing, wire, from + end) - from

  require is_whole_stretch(timing, wire, late, from, to), 0 <= start <= end <= to - from
  require is_between_frames(timing, wire, from + start), is_between_frames(timing, wire, from + end)
  decreases end

  claim divides(timing, timed, start, end)
  claim if start < end {
    is_piece(timing, timed, last_start, end) and divides(timing, timed, start, last_start)
  }

  if start < end {
    the_senders_frames_divide(timing, wire, late, from, to, start, last_start)

    // A latency changes no silence by more than itself. So the one before the sender's frame is
    // still doubtful, and none inside it is over the wider pause limit.
    prove is_piece(timing, timed, last_start, end)
  }
}

proof fn the_senders_way_is_finest(
  timing: Timing,
  wire: [TimedByte],
  late: [TimedByte],
  from: Int,
  to: Int,
  end: Int,
) {
  spec (timed, size) = (late[from..to], to - from)

  require is_whole_stretch(timing, wire, late, from, to)
  require 0 <= end <= size, is_between_frames(timing, wire, from + end)
  require every at in 0..size + 1 {
    if is_cut(timing, timed, size, at) { is_between_frames(timing, wire, from + at) }
  }

  decreases end

  claim has_finest_way(timing, timed, size)
  claim shortest_pieces(timing, timed, end) == frames_sent(timing, wire, late, from, from + end)

  the_senders_frames_divide(timing, wire, late, from, to, 0, end)
  the_senders_frames_divide(timing, wire, late, from, to, end, size)
  if end > 0 {
    (start, latest) =
      (frame_start(timing, wire, from + end) - from, last_cut(timing, timed, end, end))
    divisions_join(timing, timed, latest, end, size)
    the_senders_way_is_finest(timing, wire, late, from, to, start)
  } else {
    prove every earlier in 0..size, later in earlier..size {
      if is_cut(timing, timed, size, earlier) and is_cut(timing, timed, size, later) {
        divides(timing, timed, earlier, later)
      }
    } by {
      the_senders_frames_divide(timing, wire, late, from, to, earlier, later)
    }
  }
}
