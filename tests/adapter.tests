// Reads from an adapter that holds bytes back, and hands several over at once.

import framer { Counts, Framer, Latency, Line }

// A character takes 1,146 microseconds, the pause limit is 1,718 and the frame gap is 4,010.
const line = Line { baud: 9600, parity: :even, latency: 16ms }

// Good frames.
const p: List<u8> = [0x11, 0x03, 0x00, 0x00, 0x00, 0x01, 0x86, 0x9a]

// A frame's bytes, and the times of its first and last in microseconds.
type Seen = (List<u8>, Int, Int)

port Inbox {
  add(frame: Seen)
}

shared type Frames { all: List<Seen> = [] }

Frames is Inbox {
  fn add(edit self, frame: Seen) { @all.push(frame) }
}

with Inbox = Frames {}

fn subscribe(edit bus: Framer) {
  bus.subscribe("inbox", frame => {
    Inbox.add((frame.bytes, frame.first_at.micros(), frame.last_at.micros()))
  })
}

// Passes in each read at its time in microseconds, and then finishes.
fn counts_after(reads: [([u8], Int)], latency: Latency = line.latency) -> Counts {
  framer.run(Line { ..line, latency }, (edit bus) => {
    subscribe(edit bus)
    for (bytes, at) in reads { bus.push_read(bytes, at * 1us) }
    bus.finish()
    bus.counts
  })
}

test "each byte takes the time of its read" {
  expect counts_after([(p[..3], 1000), (p[3..], 3000)]) == Counts { delivered: 1 }
  expect Inbox.all == [(p, 1000, 3000)]
}

test "an empty read changes nothing, however late it is" {
  framer.run(line, (edit bus) => {
    bus.push_read([], 0s)
    expect bus.deadline() is none

    bus.push_read(p, 0s)
    bus.push_read([], each(1ms, 1h))
    expect bus.open_size() == 8 and bus.deadline() == 21_157us and bus.counts == Counts {}
  })
}

test "with no latency, a frame that falls in two late reads is lost" {
  reads = [(p[..3], 16_000), (p[3..], 32_000)]
  expect counts_after(reads, latency: 0s) == Counts { bad_checksum: 2 }
}

test "the deadline comes later by the latency" {
  framer.run(line, (edit bus) => {
    subscribe(edit bus)
    bus.push_read(p[..3], 16_000us)
    bus.push_read(p[3..], 32_000us)
    expect bus.deadline() == 53_157us

    bus.quiet_until(53_156us)
    expect bus.open_size() == 8 and bus.counts == Counts {}

    bus.quiet_until(53_157us)
    expect bus.counts == Counts { delivered: 1 } and Inbox.all == [(p, 16_000, 32_000)]
  })
}

test "the pause limit and the frame gap each grow by the latency" {
  expect counts_after([(p[..3], 0), (p[3..], 18_864)]) == Counts { delivered: 1 }
  expect counts_after([(p[..3], 0), (p[3..], each(18_865, 21_156))]) == Counts { broken: 1 }
  expect counts_after([(p[..3], 0), (p[3..], 21_157)]) == Counts { bad_checksum: 2 }
  expect Inbox.all == [(p, 0, 18_864)]
}
