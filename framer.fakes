// A serial line for tests, which sends bytes with the silences that a test chooses.

// What one read returns, and the time at which that begins to arrive.
data Event { at: Duration, answer: Source.read }

// Plays what it was told to, in order and without waiting, and then closes. Its clock starts at 0.
pub shared type FakeSource { character: Duration, now: Duration, events: Deque<Event> }

pub fn FakeSource.new(line: Line) -> FakeSource {
  FakeSource { character: line.timing().character, now: 0s, events: Deque() }
}

// Sends bytes with no silence before or between them. One read returns them all.
pub fn FakeSource.send(edit self, bytes: [u8]) {
  var batch = List<TimedByte>()
  for value in bytes {
    @now += @character
    batch.push(TimedByte { value, at: @now })
  }

  if not batch.is_empty() {
    @events.push_back(Event { at: batch[0].at, answer: :bytes(batch) })
  }
}

// Sends a payload and its checksum. It takes a `pause` to end the frame.
pub fn FakeSource.send_frame(edit self, payload: [u8]) { @send(with_checksum(payload)) }

// Leaves the line silent for this long.
pub fn FakeSource.pause(edit self, silence: Duration) { @now += silence }

// Makes one read fail at this point.
pub fn FakeSource.fail_read(edit self, reason: Str) {
  @events.push_back(Event { at: @now, answer: :failed(reason) })
}

pub FakeSource is Source {
  fn read(edit self, deadline: Duration?) -> Source.read {
    next_at = @events.first()?.at else @now
    if deadline is some(time) and time <= next_at { return :quiet(time) }
    event = @events.pop_front() else return :closed
    event.answer
  }
}
