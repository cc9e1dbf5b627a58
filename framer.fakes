// A serial line for tests, which sends bytes with the silences that a test chooses.

// What one read returns, and the time at which that begins to arrive.
data Event { at: Duration, answer: Source.read }

// The time between an adapter's reads.
pub type Period = Duration where it > 0s

// Plays what it was told to, in order and without waiting, and then closes. Its clock starts at 0.
pub shared type FakeSource {
  character: Duration,
  period: Period?,
  now: Duration,
  events: Deque<Event>,
}

// With a period, it plays an adapter that holds each byte back until the next multiple of that.
pub fn FakeSource.new(line: Line, period: Period? = none) -> FakeSource {
  FakeSource { character: line.timing().character, period, now: 0s, events: Deque() }
}

// Sends bytes with no silence before or between them. With no period, one read returns them all.
pub fn FakeSource.send(edit self, bytes: [u8]) {
  var batch = List<TimedByte>()
  for value in bytes {
    @now += @character
    if @period is some(period) {
      @hold(TimedByte { value, at: @now.round_up(period) })
    } else {
      batch.push(TimedByte { value, at: @now })
    }
  }

  if not batch.is_empty() {
    @events.push_back(Event { at: batch[0].at, answer: :bytes(batch) })
  }
}

// Adds a byte to the read at its time, even if a failure has been put after that read.
fn FakeSource.hold(edit self, byte: TimedByte) {
  for i in reverse 0..@events.size {
    if edit @events[i].answer is :bytes(batch) {
      if batch[0].at != byte.at { break }
      batch.push(byte)
      return
    }
  }

  @events.push_back(Event { at: byte.at, answer: :bytes([byte]) })
}

// Sends a payload and its checksum. It takes a `pause` to end the frame.
pub fn FakeSource.send_frame(edit self, payload: [u8]) { @send(with_checksum(payload)) }

// Leaves the line silent for this long.
pub fn FakeSource.pause(edit self, silence: Duration) { @now += silence }

// Makes one read fail, once the bytes that have been sent so far are read.
pub fn FakeSource.fail_read(edit self, reason: Str) {
  @events.push_back(Event { at: @now, answer: :failed(reason) })
}

pub FakeSource is Source {
  fn read(edit self, deadline: Duration?) -> Source.read {
    next_at = @events.first()?.at else @now
    if deadline is some(time) and time <= next_at { return :quiet(time) }
    event = @events.pop_front() else return :closed

    // A read that waited for the adapter has moved the clock on, so no later byte can belong to it.
    if @period is not none { @now = max(@now, event.at) }
    event.answer
  }
}
