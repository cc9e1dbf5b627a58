// Lemmas on how stretches and ways line up with the frames that were really sent.

part of framing

internal proof fn stretches_end_between_frames(
  timing: Timing,
  past: History,
  open: Span?,
  wire: [TimedByte],
  late: [TimedByte],
) {
  require past.is_right(timing, open)
  require keeps_within_latency(timing, wire, late), past.stream.is_prefix_of(late)
  require caller_ends_between_frames(timing, wire, late, past.caller_ends)

  claim every count in 0..past.ended.size + 1 {
    is_between_frames(timing, wire, size_of(past.ended[..count]))
  }

  stretches = past.ended + as_list(open)
  prove every count in 0..past.ended.size + 1 {
    is_between_frames(timing, wire, size_of(past.ended[..count]))
  } by {
    if count < stretches.size {
      stretch_is_in_place(timing, past.stream, past.caller_ends, stretches, count)
    } else {
      stretches_hold_every_byte(timing, past.stream, past.caller_ends, stretches)
    }
  }
}

proof fn the_senders_frames_divide(
  timing: Timing,
  wire: [TimedByte],
  late: [TimedByte],
  from: Int,
  to: Int,
  start: Int,
  end: Int,
) {
  spec timed = late[from..to]
  spec last_start = frame_start(timing, wire, from + end) - from

  require is_whole_stretch(timing, wire, late, from, to), 0 <= start <= end <= to - from
  require is_between_frames(timing, wire, from + start), is_between_frames(timing, wire, from + end)
  decreases end

  claim divides(timing, timed, start, end)
  claim if start < end {
    is_piece(timing, timed, last_start, end) and divides(timing, timed, start, last_start)
  }

  if start < end {
    the_senders_frames_divide(timing, wire, late, from, to, start, last_start)

    // A latency changes no silence by more than itself. So the one before the sender's frame is
    // still doubtful, and none inside it is over the wider pause limit.
    prove is_piece(timing, timed, last_start, end)
  }
}

internal proof fn the_senders_way_is_finest(
  timing: Timing,
  wire: [TimedByte],
  late: [TimedByte],
  from: Int,
  to: Int,
  end: Int,
) {
  spec (timed, size) = (late[from..to], to - from)

  require is_whole_stretch(timing, wire, late, from, to)
  require 0 <= end <= size, is_between_frames(timing, wire, from + end)
  require every at in 0..size + 1 {
    if is_cut(timing, timed, size, at) { is_between_frames(timing, wire, from + at) }
  }

  decreases end

  claim has_finest_way(timing, timed, size)
  claim shortest_pieces(timing, timed, end) == frames_sent(timing, wire, late, from, from + end)

  the_senders_frames_divide(timing, wire, late, from, to, 0, end)
  the_senders_frames_divide(timing, wire, late, from, to, end, size)
  if end > 0 {
    (start, latest) =
      (frame_start(timing, wire, from + end) - from, last_cut(timing, timed, end, end))
    divisions_join(timing, timed, latest, end, size)
    the_senders_way_is_finest(timing, wire, late, from, to, start)
  } else {
    prove every earlier in 0..size, later in earlier..size {
      if is_cut(timing, timed, size, earlier) and is_cut(timing, timed, size, later) {
        divides(timing, timed, earlier, later)
      }
    } by {
      the_senders_frames_divide(timing, wire, late, from, to, earlier, later)
    }
  }
}

proof fn pieces_are_good_frames(
  timing: Timing,
  wire: [TimedByte],
  late: [TimedByte],
  from: Int,
  to: Int,
  start: Int,
  end: Int,
) {
  require keeps_within_latency(timing, wire, late), 0 <= from <= to <= late.size
  require divides(timing, late[from..to], start, end)
  decreases end
  claim are_good_frames(wire, from + start, from + end)

  prove every at in 0..end {
    if is_piece(timing, late[from..to], at, end) and divides(timing, late[from..to], start, at) {
      are_good_frames(wire, from + start, from + end)
    }
  } by {
    pieces_are_good_frames(timing, wire, late, from, to, start, at)
  }
}

// A finest way has the sender's cuts too, so any other cut divides one of the sender's frames.
proof fn a_stretchs_frames_are_whole_or_several(
  timing: Timing,
  wire: [TimedByte],
  late: [TimedByte],
  from: Int,
  to: Int,
  stretch: Span,
) {
  spec (timed, size) = (late[from..to], to - from)
  spec frames = frames_of_stretch(timing, timed, stretch)

  require is_whole_stretch(timing, wire, late, from, to), stretch.bytes.size == size

  claim are_whole_or_several(timing, wire, from, frames) and size_of(frames) == size

  the_senders_frames_divide(timing, wire, late, from, to, 0, size)
  if has_finest_way(timing, timed, size) {
    shortest_pieces_are_a_way(timing, timed, size)
    a_way_divides(timing, timed, size, frames)
    prove every at in cuts_of(frames) { may_meet_at(timing, wire, from + at) } by {
      if not is_between_frames(timing, wire, from + at) {
        start = frame_start(timing, wire, from + at) - from
        end = frame_end(timing, wire, from + at) - from
        prove 0 <= start < at < end <= size
        the_senders_frames_divide(timing, wire, late, from, to, start, size)
        the_senders_frames_divide(timing, wire, late, from, to, 0, end)
        the_senders_frames_divide(timing, wire, late, from, to, end, size)
        prove is_cut(timing, timed, size, at)
          and is_cut(timing, timed, size, start)
          and is_cut(timing, timed, size, end)
        pieces_are_good_frames(timing, wire, late, from, to, start, at)
        pieces_are_good_frames(timing, wire, late, from, to, at, end)
      }
    }
  }
}

proof fn both_are_whole_or_several(
  timing: Timing,
  wire: [TimedByte],
  first: [Span],
  second: [Span],
) {
  require are_whole_or_several(timing, wire, 0, first),
    are_whole_or_several(timing, wire, size_of(first), second)
  claim are_whole_or_several(timing, wire, 0, first + second)

  if second.size > 0 {
    both_are_whole_or_several(timing, wire, first, second[..second.size - 1])
  }
}

internal proof fn a_streams_frames_are_whole_or_several(
  timing: Timing,
  wire: [TimedByte],
  late: [TimedByte],
  stream: [TimedByte],
  caller_ends: [Int],
  stretches: [Span],
  count: Int,
) {
  spec frames = frames_of_stream(timing, stream, stretches[..count])

  require is_sent_properly(timing, wire),
    keeps_within_latency(timing, wire, late),
    stream.is_prefix_of(late)
  require is_splitting(timing, stream, caller_ends, stretches), 0 <= count <= stretches.size
  require every n in 0..count + 1 { is_between_frames(timing, wire, size_of(stretches[..n])) }

  claim are_whole_or_several(timing, wire, 0, frames)
    and size_of(frames) == size_of(stretches[..count])

  if count > 0 {
    a_streams_frames_are_whole_or_several(
      timing,
      wire,
      late,
      stream,
      caller_ends,
      stretches,
      count - 1,
    )
    stretch_is_in_place(timing, stream, caller_ends, stretches, count - 1)
    (start, end) = (size_of(stretches[..count - 1]), size_of(stretches[..count]))
    timed = stream[start..end]
    a_stretchs_frames_are_whole_or_several(timing, wire, late, start, end, stretches[count - 1])
    (earlier, added) = (
      frames_of_stream(timing, stream, stretches[..count - 1]),
      frames_of_stretch(timing, timed, stretches[count - 1]),
    )
    both_are_whole_or_several(timing, wire, earlier, added)
  }
}
