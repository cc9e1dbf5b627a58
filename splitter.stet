// Splits a stream of timed bytes into stretches, at each silence over the frame gap. It goes by
// their times alone, and judges no checksums.

import ./framing {
  History, a_later_caller_end_changes_nothing, as_list, carries_on, carries_on_twice,
  run_carries_on, silence,
}
import ./timing { Timing }

// `at` is when the byte's last bit arrived, counted from any moment that the caller likes.
pub data TimedByte { value: u8, at: Duration }

// Bytes that came off the line one after another, with the arrival times of the first and last.
// It's a whole stretch or a frame from one, and its checksum hasn't been judged.
internal data Span { bytes: List<u8>, first_at: Duration, last_at: Duration, is_broken: Bool }

internal inline fn Span.of(timed: [TimedByte], is_broken: Bool) -> Span {
  require not timed.is_empty()

  Span {
    bytes: timed.map(byte => byte.value),
    first_at: timed[0].at,
    last_at: timed[timed.size - 1].at,
    is_broken,
  }
}

// `open` is the stretch that the line hasn't gone quiet after yet.
internal type Splitter {
  pub readonly timing: Timing,
  pub readonly open: Span?,
  pub readonly history: ProofOnly<History>,
}
  claim @history.is_right(@timing, @open)

internal fn Splitter.new(timing: Timing) -> Splitter {
  claim result.timing == timing and result.history == History {}

  Splitter { timing, open: none, history: proof_only(History {}) }
}

// Takes the next bytes, and returns the stretches that a silence before one of them has ended.
internal fn Splitter.push(edit self, batch: [TimedByte]) -> List<Span> {
  claim @history == (old @history).then(batch, result)

  ended = scan(@timing, edit @open, batch)
  @history = proof_only(@history.then(batch, ended))
  ended
}

// Takes word that nothing else arrived before `now`, and returns the open stretch if that ends it.
internal fn Splitter.quiet_until(edit self, now: Duration) -> List<Span> {
  claim if old @open is some(stretch)
      and silence(@timing, stretch.last_at, now) > @timing.frame_gap.micros() {
    result == [stretch] and @open is none and @history == (old @history).then_caller_ends(result)
  } else {
    result.is_empty() and @open == old @open and @history == old @history
  }

  if @open is some(stretch) and @timing.gap(stretch.last_at, now) is :ends { @finish() } else { [] }
}

// The earliest time at which `quiet_until` would end the open stretch, if a Duration can hold it.
internal fn Splitter.deadline(self) -> Duration? {
  claim every now: Duration {
    (result is some(deadline) and now >= deadline)
      == (@open is some(stretch)
        and silence(@timing, stretch.last_at, now) > @timing.frame_gap.micros())
  }

  stretch = try @open
  wait = @timing.character + @timing.frame_gap + 1us
  Duration.checked_from_micros(stretch.last_at.micros() + wait.micros())
}

// Ends the open stretch here, and returns it if there is one.
internal fn Splitter.finish(edit self) -> List<Span> {
  claim result == as_list(old @open) and @open is none
  claim @history == (old @history).then_caller_ends(result)

  spec past = @history
  proof a_later_caller_end_changes_nothing(
    @timing,
    past.stream,
    past.caller_ends,
    past.ended + as_list(@open),
    past.stream.size,
  )
  @history = proof_only(past.then_caller_ends(as_list(@open)))
  stretch = @open.take() else return []
  [stretch]
}

// Takes a batch one gap-free run at a time, so a stretch is only looked at and grown once for each.
fn scan(timing: Timing, edit open: Span?, batch: [TimedByte]) -> List<Span> {
  claim same as plain_scan
  claim carries_on(timing, old open, batch, result, open)

  var ended = List<Span>(), start = 0
  while start < batch.size {
    invariant ended == plain_scan.after(start).ended and open == plain_scan.after(start).open
    invariant carries_on(timing, old open, batch[..start], ended, open)

    end = run_end(timing, batch, start)

    // After a run's first byte, the plain scan only adds to the stretch that's open.
    spec first = plain_scan.after(start + 1).open
    prove every i in start + 1..end + 1 {
      plain_scan.after(i).ended == plain_scan.after(start + 1).ended
        and first is some(before)
        and plain_scan.after(i).open is some(stretch)
        and stretch.bytes == before.bytes + batch[start + 1..i].map(byte => byte.value)
        and stretch.first_at == before.first_at
        and stretch.last_at == batch[i - 1].at
        and stretch.is_broken == before.is_broken
    }

    spec (was_ended, was_open) = (ended, open)
    add_run(timing, edit ended, edit open, batch[start..end])
    proof {
      spec added = ended[was_ended.size..]
      prove ended == was_ended + added and batch[..end] == batch[..start] + batch[start..end]
      if open is some(stretch) {
        run_carries_on(timing, was_open, batch[start..end], added, stretch)
      }

      carries_on_twice(
        timing,
        old open,
        batch[..start],
        was_ended,
        was_open,
        batch[start..end],
        added,
        open,
      )
    }

    start = end
  }

  ended
}

// Returns where the gap-free run that begins at `start` ends.
internal fn run_end(timing: Timing, batch: [TimedByte], start: Size) -> Size {
  require start < batch.size
  claim start < result <= batch.size
  claim every i in start + 1..result { timing.gap(batch[i - 1].at, batch[i].at) is :continues }
  claim result == batch.size or timing.gap(batch[result - 1].at, batch[result].at) is not :continues

  // This runs for every byte, so it makes one comparison where `gap` would make two.
  longest_step = timing.character.micros() + timing.longest_pause.micros()
  var last_at = batch[start].at.micros()
  for end in start + 1..batch.size {
    at = batch[end].at.micros()
    if at - last_at > longest_step { return end }
    last_at = at
  }

  batch.size
}

fn add_run(timing: Timing, edit ended: List<Span>, edit open: Span?, run: [TimedByte]) {
  require not run.is_empty()

  (first_at, last_at) = (run[0].at, run[run.size - 1].at)
  if edit open is some(stretch) {
    gap = timing.gap(stretch.last_at, first_at)
    if gap is not :ends {
      push_values(edit stretch.bytes, run)
      stretch.last_at = last_at
      if gap is :breaks { stretch.is_broken = true }
      return
    }
  }

  if open.take() is some(stretch) { ended.push(stretch) }
  open = Span { bytes: run.map(byte => byte.value), first_at, last_at, is_broken: false }
}

fn push_values(edit bytes: List<u8>, run: [TimedByte]) {
  claim bytes == old bytes + run.map(byte => byte.value)

  for byte in run { bytes.push(byte.value) }
}

// The byte-by-byte framer that `scan` has to agree with. Only claims and tests call it.
fn plain_scan(timing: Timing, edit open: Span?, batch: [TimedByte]) -> List<Span> {
  var ended = List<Span>()
  for byte in batch { add_byte(timing, edit ended, edit open, byte) }
  ended
}

fn add_byte(timing: Timing, edit ended: List<Span>, edit open: Span?, byte: TimedByte) {
  if edit open is some(stretch) {
    gap = timing.gap(stretch.last_at, byte.at)
    if gap is not :ends {
      stretch.bytes.push(byte.value)
      stretch.last_at = byte.at
      if gap is :breaks { stretch.is_broken = true }
      return
    }
  }

  if open.take() is some(stretch) { ended.push(stretch) }
  open = Span { bytes: [byte.value], first_at: byte.at, last_at: byte.at, is_broken: false }
}
