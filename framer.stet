// Splits a serial line's bytes into frames wherever the line goes quiet, and hands each good frame
// to every subscriber.
//
// The bytes between two silences over the frame gap are a stretch. That's one frame, unless the
// device's latency has hidden the silences between several, or the line skips a stray 00.
//
// Times are Durations since any one moment, such as the start of the program or of a capture.

pub module

import runs
import ./checksum
import ./cutting { Cutter }
import ./framing {
  History, as_list, frames_carry_on, is_boundary, is_count_of, is_good, size_of,
  stretches_hold_every_byte,
}
import ./splitter { Span, Splitter }
import ./subscribers { Offers, Subscribers }
import ./tally
import ./timing

pub type Line = timing.Line
pub type Baud = timing.Baud
pub type DataBits = timing.DataBits
pub type Parity = timing.Parity
pub type StopBits = timing.StopBits
pub type Latency = timing.Latency
pub type Timing = timing.Timing
pub type TimedByte = splitter.TimedByte
pub type Frame = tally.Frame
pub type Counts = tally.Counts
pub type SubscriberReport = subscribers.SubscriberReport

// It's unique because a copy would deliver the open stretch a second time. Dropping one would lose
// that stretch, so only `retire` can.
pub unique type Framer {
  splitter: Splitter,
  cutter: Cutter,
  subscribers: Subscribers,
  pub readonly counts: Counts,
} must finish
  // The cutter has the times of the open stretch's bytes, if it may need them.
  claim @cutter.timing == @splitter.timing
  claim 0 <= size_of(@splitter.history.ended) <= @splitter.history.stream.size
  claim if @cutter.timing.may_cut() {
    @cutter.held == @splitter.history.stream[size_of(@splitter.history.ended)..]
  }

  // Each frame that has ended is counted. Splitter's claim ties their stretches to the pushed
  // bytes.
  claim is_count_of(@counts, @splitter.history.frames(@splitter.timing))

  // Just the good ones are delivered. The claim on Subscribers says who is offered each of those.
  claim @subscribers.delivered.map(frame => frame.as_span())
    == @splitter.history.frames(@splitter.timing).filter(is_good)

  // No call changes the line, takes back a byte or a frame, or drops a subscriber.
  claim every method {
    @timing() == (old self).timing()
      and (old self).history().stream.is_prefix_of(@history().stream)
      and (old self).history().ended.is_prefix_of(@history().ended)
      and @subscribers.keeps(old @subscribers)
  }

// What the framer has been given, and the stretches that have ended. Only proofs can read it.
internal spec fn Framer.history(self) -> History { @splitter.history }

internal spec fn Framer.timing(self) -> Timing { @splitter.timing }

// The frames of the stretches that have ended.
internal spec fn Framer.frames(self) -> [Span] { @history().frames(@timing()) }

internal spec fn Framer.open(self) -> Span? { @splitter.open }

internal spec fn Framer.offers(self) -> [Offers] { @subscribers.all.map(each => each.offers) }

spec fn Framer.history_after_quiet(self, now: Duration) -> History {
  if @open() is some(stretch) and is_boundary(@timing(), @history().stream, now) {
    @history().then_caller_ends([stretch])
  } else {
    @history()
  }
}

internal fn Framer.new(line: Line) -> Framer {
  claim result.timing() == line.timing() and result.history() == History {}

  Framer {
    splitter: Splitter(line.timing()),
    cutter: Cutter(line.timing()),
    subscribers: Subscribers(),
    counts: Counts {},
  }
}

// Gives up a framer, once every byte that it was given is in a counted frame.
fn Framer.retire(take self) {
  proved require @open_size() == 0

  Framer { .. } = take self
}

// Lends `body` a new framer for the line. When `body` returns or fails, the open stretch ends as it
// does at `finish`, and the subscribers get its good frames.
pub fn run<R: Owned, E>(line: Line, body: scope fn(edit Framer) -> R fails E) -> R fails E
    uses tasks {
  runs.keeping(() => {
    var framer = Framer(line)
    answer = body(edit framer) catch failure {
      framer.finish()
      framer.retire()
      fail failure
    }

    framer.finish()
    framer.retire()
    answer
  })
}

// Has `action` run on each good frame that ends from now on. If it fails or panics, that goes in
// its report under `name`, and it's still given the next frame.
pub fn Framer.subscribe<E: Shown>(edit self, name: Str, action: concurrent fn(Frame) fails E) {
  from action
  claim @history() == (old self).history() and @subscribers.has_added(old @subscribers, name)

  @subscribers.add(name, action)
}

// Takes the next bytes from the line, and delivers the frames that they show to have ended.
pub fn Framer.push(edit self, batch: [TimedByte]) uses tasks {
  claim @history().stream == (old self).history().stream + batch
  claim @history().caller_ends == (old self).history().caller_ends

  @advance(:bytes(batch))
}

// Takes one read from a device. Each of its bytes takes the time at which it was handed over.
pub fn Framer.push_read(edit self, bytes: [u8], at: Duration) uses tasks {
  claim @history().stream
    == (old self).history().stream + bytes.map(value => TimedByte { value, at })
  claim @history().caller_ends == (old self).history().caller_ends

  @push(bytes.map(value => TimedByte { value, at }))
}

// Says that every byte that arrived before `now` has been pushed. If the silence since the last one
// is long enough, its stretch ends without waiting for the next.
pub fn Framer.quiet_until(edit self, now: Duration) uses tasks {
  claim @history() == (old self).history_after_quiet(now)

  @advance(:quiet(now))
}

// Ends the open stretch as if the line had gone quiet. Any later byte starts a new one.
pub fn Framer.finish(edit self) uses tasks {
  claim @history() == (old self).history().then_caller_ends(as_list((old self).open()))

  @advance(:finish)
}

// What the caller can say about the line.
type Input = bytes([TimedByte]) | quiet(Duration) | finish

// Passes the input to the splitter. Each stretch that it ends is cut into frames, which are
// counted, and the good ones are delivered.
fn Framer.advance(edit self, input: Input) uses tasks {
  ended = match input {
    :bytes(batch) => {
      @cutter.hold(batch)
      @splitter.push(batch)
    }
    :quiet(now) => @splitter.quiet_until(now)
    :finish => @splitter.finish()
  }

  proof frames_carry_on(
    @splitter.timing,
    (old self).history(),
    @splitter.history,
    ended,
    @splitter.open,
  )

  // When bytes come a few at a time, most calls end nothing, so this keeps them quick.
  if ended.is_empty() { return }

  frames = @cutter.cut(ended)
  @subscribers.deliver(tally.keep_good(edit @counts, frames))
}

// When to call `quiet_until` if no more bytes come. It's none if no stretch is open.
pub fn Framer.deadline(self) -> Duration? {
  claim every now: Duration {
    (result is some(deadline) and now >= deadline)
      == (@open() is not none and is_boundary(@timing(), @history().stream, now))
  }

  @splitter.deadline()
}

// How many bytes the open stretch holds. They're the only ones that aren't in `counts` yet.
pub fn Framer.open_size(self) -> Size {
  claim result == @history().stream.size - @history().ended.sum(stretch => stretch.bytes.size)

  proof stretches_hold_every_byte(
    @timing(),
    @history().stream,
    @history().caller_ends,
    @history().ended + as_list(@open()),
  )
  @splitter.open?.bytes.size else 0
}

// One report for each subscriber, in the order that they subscribed.
pub fn Framer.reports(self) -> List<SubscriberReport> {
  claim result.size == @subscribers.all.size
  claim every i, each in @subscribers.all {
    result[i].name == each.report.name and each.offers.are_reported_by(result[i])
  }

  @subscribers.reports()
}

// Returns a payload followed by its checksum, as a sender puts it on the wire. That's never a good
// frame if the payload is empty, ff, or ff ff and any number of 00s, since it looks like idle
// noise.
pub fn with_checksum(payload: [u8]) -> List<u8> {
  claim result.size == payload.size + 2 and result[..payload.size] == payload
  claim checksum.passes_checksum(result) == checksum.can_be_sent(payload)

  checksum.with_checksum(payload)
}

// Where `poll` and `listen` get their bytes. A program provides it for its own serial device.
pub port Source {
  // Waits for the next bytes. If there's a deadline and none arrive before it, returns `:quiet`
  // with a time before which every byte has been returned. The deadline is on the bytes' own clock.
  read(deadline: Duration?) within forever
    -> bytes(List<TimedByte>) | quiet(Duration) | closed | failed(Text)
}

// `interrupted` means that the task was canceled, or reached its own deadline.
pub type ReadError = source_failed(Text) | interrupted

pub ReadError is Shown {
  fn text(self) -> Text {
    match self {
      :source_failed(reason) => "couldn't read the serial line: {reason}"
      :interrupted => "the wait for the serial line was interrupted"
    }
  }
}

// Reads the Source once, and delivers the frames that have ended. Returns false if the source has
// closed, which ends the open stretch. A failure leaves it open, so the caller can go on.
pub fn Framer.poll(edit self) -> Bool fails ReadError uses Source, tasks {
  spec past = (old self).history()

  // The exception is for a subscriber that reads a Source of its own.
  claim Source.read.calls.size == 1 except [self]
  claim before Source.read(deadline) { deadline == (old self).deadline() } except [self]
  claim every Source.read returned answer {
    match answer {
      :bytes(batch) => succeeds
        and result
        and @history().stream == past.stream + batch
        and @history().caller_ends == past.caller_ends
      :quiet(now) => succeeds and result and @history() == (old self).history_after_quiet(now)
      :closed => succeeds and not result and @history().stream == past.stream and @open() is none
      else => fails and @history() == past
    }
  } except [self]

  match Source.read(@deadline()) {
    :bytes(batch) => @push(batch)
    :quiet(now) => @quiet_until(now)
    :closed => {
      @finish()
      return false
    }
    :failed(reason) => fail :source_failed(reason)
    :malformed => fail :source_failed("its answer was malformed")
    :timed_out | :canceled => fail :interrupted
  }

  true
}

// Delivers frames from the Source until it closes or fails.
pub fn Framer.listen(edit self) fails ReadError uses Source, tasks {
  claim @history().stream == (old self).history().stream + bytes_read(Source.read.calls) except [
    self,
  ]
  claim if succeeds { last Source.read returned :closed and @open() is none } except [self]
  claim if fails {
    last Source.read returned :failed(_) | :malformed | :timed_out | :canceled
  } except [self]

  // It ends a stretch only on the source's word.
  claim before Framer.finish { last Source.read returned :closed } except [self]
  claim before Framer.quiet_until(_, now) { last Source.read returned :quiet(now) } except [self]

  while @poll() {
    invariant @history().stream == (old self).history().stream + bytes_read(Source.read.calls)
  }
}

spec fn bytes_read(reads: [CallOf<Source.read>]) -> [TimedByte] {
  reads.flat_map(call => if call.result is some(:bytes(batch)) { batch } else { [] })
}
