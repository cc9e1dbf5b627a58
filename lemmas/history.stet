// Lemmas on how one call carries the history on.

part of framing

// A gap-free run either joins the open stretch, or ends it and starts the next.
internal proof fn run_carries_on(
  timing: Timing,
  before: Span?,
  run: [TimedByte],
  ended: [Span],
  after: Span,
) {
  require run.size > 0, has_no_silence_over(timing, run, timing.longest_pause)
  require after.last_at == run[run.size - 1].at
  require if before is some(stretch)
      and silence(timing, stretch.last_at, run[0].at) <= timing.frame_gap.micros() {
    ended.size == 0
      and after.bytes == stretch.bytes + run.map(byte => byte.value)
      and after.first_at == stretch.first_at
      and after.is_broken
        == (stretch.is_broken
          or silence(timing, stretch.last_at, run[0].at) > timing.longest_pause.micros())
  } else {
    is_stretch_of(timing, run, after)
      and if before is some(stretch) { ended == [stretch] } else { ended.size == 0 }
  }

  claim carries_on(timing, before, run, ended, after)
}

// Two right steps in a row make one.
internal proof fn carries_on_twice(
  timing: Timing,
  before: Span?,
  front: [TimedByte],
  front_ended: [Span],
  middle: Span?,
  back: [TimedByte],
  back_ended: [Span],
  after: Span?,
) {
  require carries_on(timing, before, front, front_ended, middle),
    carries_on(timing, middle, back, back_ended, after)
  claim carries_on(timing, before, front + back, front_ended + back_ended, after)
}

// When more stretches end, the frames so far stay as they were, and the new ones follow.
internal proof fn frames_carry_on(
  timing: Timing,
  past: History,
  now: History,
  ended: [Span],
  open: Span?,
) {
  spec done = size_of(past.ended)

  require now.is_right(timing, open), now.ended == past.ended + ended
  require past.stream.is_prefix_of(now.stream), done <= past.stream.size

  claim size_of(now.ended) == done + size_of(ended) and size_of(now.ended) <= now.stream.size
  claim are_in_place(timing, now.stream[done..], ended)
  claim now.frames(timing)
    == past.frames(timing)
      + if timing.may_cut() { frames_of_stream(timing, now.stream[done..], ended) } else { ended }

  later_stretches_are_in_place(
    timing,
    now.stream,
    now.caller_ends,
    past.ended,
    ended,
    as_list(open),
  )
  later_bytes_change_no_frame(timing, past.stream, now.stream, past.ended)
  later_frames_follow(timing, now.stream, past.ended, ended)
  if not timing.may_cut() {
    stretches = now.ended + as_list(open)
    without_latency_or_skipping_nothing_is_cut(
      timing, now.stream, now.caller_ends, stretches, now.ended.size,
    )
    without_latency_or_skipping_nothing_is_cut(
      timing, now.stream, now.caller_ends, stretches, past.ended.size,
    )
  }
}
