// What has been counted and delivered, after any calls.

part of proved

// Whatever calls were made, and with whatever times, the bytes that were pushed are those of the
// counted frames and then of the open stretch, in order.
pub proof fn no_byte_is_lost(bus: Framer) {
  spec past = bus.history()
  spec frames = bus.frames() + as_list(bus.open())

  claim frames.flat_map(frame => frame.bytes) == past.stream.map(byte => byte.value)
  claim bus.counts.total() == bus.frames().size

  stretches = past.ended + as_list(bus.open())
  stretches_hold_every_byte(bus.timing(), past.stream, past.caller_ends, stretches)
  cutting_keeps_the_stretches(
    bus.timing(),
    past.stream,
    past.caller_ends,
    stretches,
    past.ended.size,
  )
  prove stretches[..past.ended.size] == past.ended
}

// Each subscriber has been offered the good frames that ended after it subscribed, each once and in
// order, however often it or any other has failed.
pub proof fn every_subscriber_gets_every_good_frame(bus: Framer) {
  spec good = bus.frames().filter(is_good)

  claim every offers in bus.offers() {
    0 <= offers.missed <= good.size
      and offers.frames.map(frame => frame.as_span()) == good[offers.missed..]
  }
}

// A frame that was sent properly is never thrown away. These bytes have no long pause in them and
// end in their CRC, the line was silent on both sides of them, and the caller ended no stretch
// among them.
pub proof fn a_frame_that_was_sent_properly_is_delivered(bus: Framer, start: Int, end: Int) {
  spec (timing, past) = (bus.timing(), bus.history())
  spec sent = past.stream[start..end]
  spec pieces = shortest_pieces(timing, sent, sent.size)

  require stands_alone(timing, past.stream, past.caller_ends, start, end)
  require end < past.stream.size or bus.open() is none
  require has_no_silence_over(timing, sent, timing.longest_pause)
  require passes_checksum(sent.map(byte => byte.value))

  // It's delivered whole, unless its own bytes are several good frames. Then it may be as those.
  claim any frame in bus.frames().filter(is_good) { is_stretch_of(timing, sent, frame) }
    or pieces.size > 1
      and is_way(timing, sent, sent.size, pieces)
      and every piece in pieces { is_good(piece) and bus.frames().has(piece) }

  stretches = past.ended + as_list(bus.open())
  at = position_of_stretch(past.stream.size, stretches, end)
  such_bytes_are_a_stretch(timing, past.stream, past.caller_ends, stretches, start, end)
  found = stretches[at]
  frames = frames_of_stretch(timing, sent, found)
  prove is_good(found) and stretches[..past.ended.size] == past.ended
  prove every frame in frames { bus.frames().has(frame) } by {
    a_stretchs_frame_is_counted(
      timing, past.stream, past.caller_ends, stretches, past.ended.size, at, frame,
    )
  }

  shortest_pieces_are_a_way(timing, sent, sent.size)
  prove frames == [found] or frames == pieces and pieces.size > 1
  prove if frames == [found] { bus.frames().filter(is_good).has(found) }
}
