// The harm that a latency mustn't do: lose a sender's frames, join them or cut one in two. `wire`
// is the bytes with their true times, and `late` is the same bytes with the times at which the
// device hands them over.

part of proved

// Each frame that's been counted, whether delivered or not, begins and ends where the sender's do.
pub proof fn no_frame_is_cut_in_two(bus: Framer, wire: [TimedByte], late: [TimedByte]) {
  spec (timing, past) = (bus.timing(), bus.history())

  require is_sent_properly(timing, wire), keeps_within_latency(timing, wire, late)
  require past.stream.is_prefix_of(late)

  // The caller may finish between two frames, and report quiet whenever that's true.
  require every cut in past.cuts {
    is_between_frames(timing, wire, cut) or is_boundary(timing, late[..cut], late[cut].at)
  }

  claim are_whole(timing, wire, 0, bus.frames())

  stretches = past.ended + as_list(bus.open())
  prove every cut in past.cuts { is_between_frames(timing, wire, cut) }
  prove every count in 0..past.ended.size + 1 {
    is_between_frames(timing, wire, size_of(past.ended[..count]))
  } by {
    if count < stretches.size {
      stretch_is_in_place(timing, past.stream, past.cuts, stretches, count)
    } else {
      stretches_hold_every_byte(timing, past.stream, past.cuts, stretches)
    }
  }

  stretches_are_cut_between_frames(
    timing, wire, late, past.stream, past.cuts, stretches, past.ended.size,
  )
}

// Whatever their sizes, the frames in the stretch at `at` are delivered just as they were sent,
// next after those of the stretches before it, unless some way cuts inside one of them.
pub proof fn frames_are_delivered_as_sent(
  bus: Framer,
  wire: [TimedByte],
  late: [TimedByte],
  at: Int,
) {
  spec (timing, past) = (bus.timing(), bus.history())
  spec (start, end) = (size_of(past.ended[..at]), size_of(past.ended[..at + 1]))
  spec sent = frames_sent(timing, wire, late, start, end)

  require 0 <= at < past.ended.size, end <= late.size
  require is_sent_properly(timing, wire), keeps_within_latency(timing, wire, late)
  require past.stream.is_prefix_of(late)
  require every cut in past.cuts {
    is_between_frames(timing, wire, cut) or is_boundary(timing, late[..cut], late[cut].at)
  }

  require every way: Way {
    if is_way(timing, late[start..end], end - start, way.frames) {
      are_whole(timing, wire, start, way.frames)
    }
  }

  claim (frames_in(timing, past.stream, past.ended[..at]) + sent).is_prefix_of(bus.frames())
  claim every frame in sent { is_good(frame) }
}

// By the line's own frame gap, a sender's frame can't span this position.
spec fn is_between_frames(timing: Timing, wire: [TimedByte], at: Int) -> Bool {
  at <= 0
    or at >= wire.size
    or silence(timing, wire[at - 1].at, wire[at].at) > (timing.frame_gap - timing.latency).micros()
}

// Where the sender's frame that holds the byte before `end` starts.
spec fn frame_start(timing: Timing, wire: [TimedByte], end: Int) -> Int {
  decreases end
  claim is_between_frames(timing, wire, result) and if end > 0 { 0 <= result < end }
  claim every at in result + 1..end { not is_between_frames(timing, wire, at) }

  if is_between_frames(timing, wire, end - 1) {
    end - 1
  } else {
    frame_start(timing, wire, end - 1)
  }
}

// The sender's frames from `from` to `to`, with the times that the device gave their bytes.
spec fn frames_sent(
  timing: Timing,
  wire: [TimedByte],
  late: [TimedByte],
  from: Int,
  to: Int,
) -> [RawFrame] {
  decreases to

  start = frame_start(timing, wire, to)
  if not (0 <= from <= start < to <= min(late.size, start + 256)) { return [] }
  frames_sent(timing, wire, late, from, start) + [as_frame(late[start..to])]
}

// Each frame has at most 256 bytes, its CRC, and no pause over the line's own limit.
spec fn is_sent_properly(timing: Timing, wire: [TimedByte]) -> Bool {
  every end in 1..wire.size + 1 {
    if is_between_frames(timing, wire, end) {
      frame = wire[frame_start(timing, wire, end)..end]
      frame.size <= 256
        and ends_in_its_crc(frame.map(byte => byte.value))
        and has_no_silence_over(timing, frame, timing.longest_pause - timing.latency)
    }
  }
}

spec fn keeps_within_latency(timing: Timing, wire: [TimedByte], late: [TimedByte]) -> Bool {
  late.size == wire.size and every i in 0..wire.size {
    late[i].value == wire[i].value
      and 0 <= late[i].at.micros() - wire[i].at.micros() <= timing.latency.micros()
  }
}

// Laid end to end from `start`, the frames only meet between the sender's.
spec fn are_whole(timing: Timing, wire: [TimedByte], start: Int, frames: [RawFrame]) -> Bool {
  every count in 0..frames.size + 1 {
    is_between_frames(timing, wire, start + size_of(frames[..count]))
  }
}

// The rest of this file is lemmas.

proof fn both_are_whole(
  timing: Timing,
  wire: [TimedByte],
  start: Int,
  first: [RawFrame],
  second: [RawFrame],
) {
  require are_whole(timing, wire, start, first),
    are_whole(timing, wire, start + size_of(first), second)
  claim are_whole(timing, wire, start, first + second)
}

proof fn stretches_are_cut_between_frames(
  timing: Timing,
  wire: [TimedByte],
  late: [TimedByte],
  stream: [TimedByte],
  cuts: [Int],
  stretches: [Stretch],
  count: Int,
) {
  spec frames = frames_in(timing, stream, stretches[..count])

  require is_sent_properly(timing, wire),
    keeps_within_latency(timing, wire, late),
    stream.is_prefix_of(late)
  require is_splitting(timing, stream, cuts, stretches), 0 <= count <= stretches.size
  require every n in 0..count + 1 { is_between_frames(timing, wire, size_of(stretches[..n])) }

  claim are_whole(timing, wire, 0, frames) and size_of(frames) == size_of(stretches[..count])

  if count > 0 {
    stretches_are_cut_between_frames(timing, wire, late, stream, cuts, stretches, count - 1)
    stretch_is_in_place(timing, stream, cuts, stretches, count - 1)
    (start, end) = (size_of(stretches[..count - 1]), size_of(stretches[..count]))
    timed = stream[start..end]
    the_senders_way_is_counted(timing, wire, late, start, end, timed.size)
    a_way_holds_every_byte(timing, timed, timed.size, timed.size)
    (earlier, added) = (
      frames_in(timing, stream, stretches[..count - 1]),
      all_frames_of(timing, timed, stretches[count - 1]),
    )
    both_are_whole(timing, wire, 0, earlier, added)
  }
}

// The sender's frames are one way to cut a stretch, so if there's only one way then it's that.
proof fn the_senders_way_is_counted(
  timing: Timing,
  wire: [TimedByte],
  late: [TimedByte],
  from: Int,
  to: Int,
  end: Int,
) {
  spec timed = late[from..to]

  require is_sent_properly(timing, wire), keeps_within_latency(timing, wire, late)
  require 0 <= from <= from + end <= to <= late.size
  require is_between_frames(timing, wire, from), is_between_frames(timing, wire, from + end)
  decreases end

  claim way_count(timing, timed, end, end) >= 1
  claim if way_count(timing, timed, end, end) == 1 {
    are_whole(timing, wire, from, some_way(timing, timed, end, end))
  }

  if end > 0 {
    start = frame_start(timing, wire, from + end) - from
    the_senders_way_is_counted(timing, wire, late, from, to, start)

    // A latency changes no silence by more than itself. So the one before the sender's frame is
    // still doubtful, and none inside it is over the wider pause limit.
    prove is_piece(timing, timed, start, end)
    a_piece_carries_ways_on(timing, timed, start, end, end)
    a_way_holds_every_byte(timing, timed, start, start)
  }
}
