// Cuts a stream of timed bytes into frames. It goes by their times alone, and judges no checksums.

import ./framing {
  History, a_later_cut_changes_nothing, as_list, carries_on, carries_on_twice, has_no_silence_over,
  run_carries_on, silence,
}
import ./timing { Timing }

// `at` is when the byte's last bit arrived, counted from any moment that the caller likes.
pub data TimedByte { value: u8, at: Duration }

// A frame as it came off the line, with the arrival times of its first and last bytes.
internal data RawFrame { bytes: List<u8>, first_at: Duration, last_at: Duration, is_broken: Bool }

// `open` is the frame that the line hasn't gone quiet after yet.
internal type Splitter {
  pub readonly timing: Timing,
  pub readonly open: RawFrame?,
  pub readonly history: ProofOnly<History>,
}
  claim @history.is_right(@timing, @open)

internal fn Splitter.new(timing: Timing) -> Splitter {
  claim result.timing == timing and result.history == History {}

  Splitter { timing, open: none, history: proof_only(History {}) }
}

// Takes the next bytes, and returns the frames that a silence before one of them has ended.
internal fn Splitter.push(edit self, batch: [TimedByte]) -> List<RawFrame> {
  claim @history == (old @history).then(batch, result)

  ended = scan(@timing, edit @open, batch)
  @history = proof_only(@history.then(batch, ended))
  ended
}

// Takes word that nothing else arrived before `now`, and returns the open frame if that ends it.
internal fn Splitter.quiet_until(edit self, now: Duration) -> List<RawFrame> {
  claim if old @open is some(frame)
      and silence(@timing, frame.last_at, now) > @timing.frame_gap.micros() {
    result == [frame] and @open is none and @history == (old @history).then_cut(result)
  } else {
    result.is_empty() and @open == old @open and @history == old @history
  }

  if @open is some(frame) and @timing.gap(frame.last_at, now) is :ends { @finish() } else { [] }
}

// The earliest time at which `quiet_until` would end the open frame, if a Duration can hold it.
internal fn Splitter.deadline(self) -> Duration? {
  claim every now: Duration {
    (result is some(deadline) and now >= deadline)
      == (@open is some(frame)
        and silence(@timing, frame.last_at, now) > @timing.frame_gap.micros())
  }

  frame = try @open
  wait = @timing.character + @timing.frame_gap + 1us
  Duration.checked_from_micros(frame.last_at.micros() + wait.micros())
}

// Cuts the stream here, and returns the open frame if there is one.
internal fn Splitter.finish(edit self) -> List<RawFrame> {
  claim result == as_list(old @open) and @open is none
  claim @history == (old @history).then_cut(result)

  spec past = @history
  proof a_later_cut_changes_nothing(
    @timing,
    past.stream,
    past.cuts,
    past.ended + as_list(@open),
    past.stream.size,
  )
  @history = proof_only(past.then_cut(as_list(@open)))
  frame = @open.take() else return []
  [frame]
}

// Takes a batch one gap-free run at a time, so a frame is only looked at and grown once for each.
fn scan(timing: Timing, edit open: RawFrame?, batch: [TimedByte]) -> List<RawFrame> {
  claim same as plain_scan
  claim carries_on(timing, old open, batch, result, open)

  var ended = List<RawFrame>(), start = 0
  while start < batch.size {
    invariant ended == plain_scan.after(start).ended and open == plain_scan.after(start).open
    invariant carries_on(timing, old open, batch[..start], ended, open)

    end = run_end(timing, batch, start)

    // After a run's first byte, the plain scan only adds to the frame that's open.
    spec first = plain_scan.after(start + 1).open
    prove every i in start + 1..end + 1 {
      plain_scan.after(i).ended == plain_scan.after(start + 1).ended
        and first is some(before)
        and plain_scan.after(i).open is some(frame)
        and frame.bytes == before.bytes + batch[start + 1..i].map(byte => byte.value)
        and frame.first_at == before.first_at
        and frame.last_at == batch[i - 1].at
        and frame.is_broken == before.is_broken
    }

    spec (was_ended, was_open) = (ended, open)
    add_run(timing, edit ended, edit open, batch[start..end])
    proof {
      spec added = ended[was_ended.size..]
      prove ended == was_ended + added and batch[..end] == batch[..start] + batch[start..end]
      if open is some(frame) {
        run_carries_on(timing, was_open, batch[start..end], added, frame)
      }

      carries_on_twice(
        timing,
        old open,
        batch[..start],
        was_ended,
        was_open,
        batch[start..end],
        added,
        open,
      )
    }

    start = end
  }

  ended
}

// Returns where the gap-free run that begins at `start` ends.
fn run_end(timing: Timing, batch: [TimedByte], start: Size) -> Size {
  require start < batch.size
  claim start < result <= batch.size
  claim every i in start + 1..result { timing.gap(batch[i - 1].at, batch[i].at) is :continues }

  var end = start + 1
  while end < batch.size and timing.gap(batch[end - 1].at, batch[end].at) is :continues { end += 1 }
  end
}

fn add_run(timing: Timing, edit ended: List<RawFrame>, edit open: RawFrame?, run: [TimedByte]) {
  require not run.is_empty()

  bytes = run.map(byte => byte.value)
  (first_at, last_at) = (run[0].at, run[run.size - 1].at)
  if open.take() is some(frame) {
    gap = timing.gap(frame.last_at, first_at)
    if gap is not :ends {
      is_broken = frame.is_broken or gap is :breaks
      open = RawFrame { bytes: frame.bytes + bytes, first_at: frame.first_at, last_at, is_broken }
      return
    }

    ended.push(frame)
  }

  open = RawFrame { bytes, first_at, last_at, is_broken: false }
}

// The byte-by-byte framer that `scan` has to agree with. Only claims and tests call it.
fn plain_scan(timing: Timing, edit open: RawFrame?, batch: [TimedByte]) -> List<RawFrame> {
  var ended = List<RawFrame>()
  for byte in batch { add_byte(timing, edit ended, edit open, byte) }
  ended
}

fn add_byte(timing: Timing, edit ended: List<RawFrame>, edit open: RawFrame?, byte: TimedByte) {
  if edit open is some(frame) {
    gap = timing.gap(frame.last_at, byte.at)
    if gap is not :ends {
      frame.bytes.push(byte.value)
      frame.last_at = byte.at
      if gap is :breaks { frame.is_broken = true }
      return
    }
  }

  if open.take() is some(frame) { ended.push(frame) }
  open = RawFrame { bytes: [byte.value], first_at: byte.at, last_at: byte.at, is_broken: false }
}
