// The harm that a latency mustn't do: lose a sender's frames, join them or cut one in two.
// framing/sender.stet says what `wire` and `late` are.

part of proved

// Each frame that's been counted, whether delivered or not, begins and ends where the sender's do,
// unless it's cut from one whose own bytes are several good frames.
pub proof fn no_frame_is_cut_in_two(bus: Framer, wire: [TimedByte], late: [TimedByte]) {
  spec (timing, past) = (bus.timing(), bus.history())

  require is_sent_properly(timing, wire), keeps_within_latency(timing, wire, late)
  require past.stream.is_prefix_of(late)
  require caller_ends_between_frames(timing, wire, late, past.caller_ends)

  claim are_whole_or_several(timing, wire, 0, bus.frames())

  stretches = past.ended + as_list(bus.open())
  stretches_end_between_frames(timing, past, bus.open(), wire, late)
  a_streams_frames_are_whole_or_several(
    timing, wire, late, past.stream, past.caller_ends, stretches, past.ended.size,
  )
}

// Whatever their sizes, the frames in the stretch at `at` are delivered just as they were sent,
// next after those of the stretches before it, unless some way cuts inside one of them.
pub proof fn frames_are_delivered_as_sent(
  bus: Framer,
  wire: [TimedByte],
  late: [TimedByte],
  at: Int,
) {
  spec (timing, past) = (bus.timing(), bus.history())
  spec (start, end) = (size_of(past.ended[..at]), size_of(past.ended[..at + 1]))
  spec sent = frames_sent(timing, wire, late, start, end)

  require 0 <= at < past.ended.size, end <= late.size
  require is_sent_properly(timing, wire), keeps_within_latency(timing, wire, late)
  require past.stream.is_prefix_of(late)
  require caller_ends_between_frames(timing, wire, late, past.caller_ends)
  require every way: FrameList {
    if is_way(timing, late[start..end], end - start, way.frames) {
      are_whole(timing, wire, start, way.frames)
    }
  }

  claim (frames_of_stream(timing, past.stream, past.ended[..at]) + sent).is_prefix_of(bus.frames())
  claim size_of(sent) == end - start and every frame in sent { is_good(frame) }

  stretches_end_between_frames(timing, past, bus.open(), wire, late)
  (timed, size) = (late[start..end], end - start)
  prove every cut in 0..size + 1 {
    if is_cut(timing, timed, size, cut) { is_between_frames(timing, wire, start + cut) }
  } by {
    each_cut_has_a_way(timing, timed, size, cut)
  }

  the_senders_way_is_finest(timing, wire, late, start, end, size)
  shortest_pieces_are_a_way(timing, timed, size)
  prove frames_of_stretch(timing, timed, past.ended[at]) == sent
  later_frames_follow(timing, past.stream, past.ended[..at + 1], past.ended[at + 1..])
}

// A silence of over 3.5 character times plus twice the latency ends a stretch, however the reads
// fall. The frame gap includes the latency once.
pub proof fn a_long_true_silence_ends_a_stretch(
  timing: Timing,
  wire: [TimedByte],
  late: [TimedByte],
  at: Int,
) {
  require keeps_within_latency(timing, wire, late), 0 < at < wire.size
  require silence(timing, wire[at - 1].at, wire[at].at)
    > timing.frame_gap.micros() + timing.latency.micros()

  claim is_boundary(timing, late[..at], late[at].at)
}
