// The line, the frames and the subscriber that several files of tests share.

import framer { Counts, Framer, Latency, Line, TimedByte, with_checksum }

// A character takes 1,146 microseconds, the pause limit is 1,718 and the frame gap is 4,010.
pub const plain_line = Line { baud: 9600, parity: :even }

pub fn late_by(latency: Latency) -> Line { Line { ..plain_line, latency } }

// A poll of one register, and its reply.
pub const p: List<u8> = [0x11, 0x03, 0x00, 0x00, 0x00, 0x01, 0x86, 0x9a]
pub const r: List<u8> = [0x11, 0x03, 0x02, 0x00, 0xd7, 0x39, 0xd9]

// A poll of four registers, and its reply.
pub const q: List<u8> = [0x11, 0x03, 0x00, 0x00, 0x00, 0x04, 0x46, 0x99]
pub const a: List<u8> = [0x11, 0x03, 0x08, 0, 1, 0, 2, 0, 3, 0, 4, 0x59, 0xd4]

// A broadcast, which begins with 00, and a reply that ends with it.
pub const b: List<u8> = [0x00, 0x06, 0x00, 0x01, 0x00, 0x03, 0x99, 0xda]
pub const z: List<u8> = [0x11, 0x03, 0x02, 0x00, 0xf4, 0x78, 0x00]

pub fn in_turn(first: [u8], second: [u8], times: Size) -> List<List<u8>> {
  List.filled_by(2 * times, i => if i % 2 == 0 { copy first } else { copy second })
}

// Good frames with these payloads, one every 100 ms, on a line where a character takes 1 ms.
pub fn spaced_frames(payloads: [[u8]], start: Duration = 0s) -> List<TimedByte> {
  var stream = List<TimedByte>()
  for n, payload in payloads {
    for i, value in with_checksum(payload) {
      stream.push(TimedByte { value, at: start + n * 100ms + i * 1ms })
    }
  }

  stream
}

// A frame's bytes, and the times of its first and last in microseconds.
pub type Seen = (List<u8>, Int, Int)

pub port Inbox {
  add(frame: Seen)
}

pub shared type Frames { pub all: List<Seen> = [] }

pub Frames is Inbox {
  fn add(edit self, frame: Seen) { @all.push(frame) }
}

with Inbox = Frames {}

pub fn subscribe(edit bus: Framer) {
  bus.subscribe("inbox", frame => {
    Inbox.add((frame.bytes, frame.first_at.micros(), frame.last_at.micros()))
  })
}

pub fn delivered() -> List<List<u8>> { Inbox.all.map(frame => frame.0) }

// Lends `body` a framer whose frames go to the Inbox, and returns its counts as `body` left them.
pub fn counts_after(line: Line, body: fn(edit Framer)) -> Counts {
  framer.run(line, (edit bus) => {
    subscribe(edit bus)
    body(edit bus)
    bus.counts
  })
}

// Passes in each read at its time in microseconds, and then finishes.
pub fn counts_after_reads(line: Line, reads: [([u8], Int)]) -> Counts {
  counts_after(line, (edit bus) => {
    for (bytes, at) in reads { bus.push_read(bytes, at * 1us) }
    bus.finish()
  })
}
