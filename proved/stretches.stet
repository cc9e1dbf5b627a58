// Where stretches end, and when each is just one frame.

part of proved

// With no latency, nothing is ever cut from a stretch unless the line skips a stray 00.
pub proof fn without_latency_or_skipping_a_stretch_is_one_frame(bus: Framer) {
  spec past = bus.history()

  require bus.timing().latency == 0s, not bus.timing().skips_stray_zero

  claim bus.frames() == past.ended

  stretches = past.ended + as_list(bus.open())
  without_latency_or_skipping_nothing_is_cut(
    bus.timing(),
    past.stream,
    past.caller_ends,
    stretches,
    past.ended.size,
  )
}

internal type Step = push(List<TimedByte>) | quiet_until(Duration)

// However a stream is batched, and whenever the caller truly reports quiet, a new framer splits it
// at its long silences and nowhere else.
internal fn split_whole_stream(edit bus: Framer, steps: [Step]) {
  proved require bus.history() == History {}
  proved require every i in 0..steps.size {
    if steps[i] is :quiet_until(now) { stays_quiet_until(steps, i + 1, now) }
  }

  claim is_splitting((old bus).timing(), stream_of(steps), [], bus.history().ended)

  spec timing = bus.timing()
  spec var quiet = 0s
  for at, step in steps {
    spec past = bus.history()

    invariant bus.timing() == timing and past.stream == stream_of(steps[..at])
    invariant are_at_boundaries(timing, past.stream, past.caller_ends)
    invariant if bus.open() is none and past.stream.size > 0 {
      is_boundary(timing, past.stream, quiet) and stays_quiet_until(steps, at, quiet)
    }

    match step {
      :push(batch) => bus.push(batch)
      :quiet_until(now) => {
        spec quiet = if bus.open() is none { quiet } else { now }
        bus.quiet_until(now)
      }
    }
  }

  bus.finish()
  spec whole = bus.history()
  proof ends_at_boundaries_change_nothing(timing, whole.stream, whole.caller_ends, whole.ended)
}

spec fn stream_of(steps: [Step]) -> [TimedByte] {
  last = steps.last() else return []
  stream_of(steps[..steps.size - 1]) + if last is :push(batch) { batch } else { [] }
}

// The report of quiet was true: no batch from this step on begins before `now`.
spec fn stays_quiet_until(steps: [Step], from: Int, now: Duration) -> Bool {
  every i in max(from, 0)..steps.size {
    if steps[i] is :push(batch) and batch.size > 0 { batch[0].at >= now }
  }
}
