// A line on which a transmitter puts a stray 00 in front of its frame.

import framer { Counts, FakeSource, Line, Source, TimedByte, with_checksum }
import ./helpers {
  Frames, Inbox, a, b, counts_after, counts_after_reads, delivered, in_turn, p, plain_line, q, r,
  subscribe,
}

const line = Line { ..plain_line, skips_stray_zero: true }
const late_line = Line { ..line, latency: 16ms }

const zero: List<u8> = [0]

with Inbox = Frames {}

// Bytes with no silence between them, of which the first arrives at this time in microseconds.
fn sent(bytes: [u8], first_at: Int = 0) -> List<TimedByte> {
  List.filled_by(bytes.size, i => TimedByte { value: bytes[i], at: (first_at + i * 1146) * 1us })
}

// Pushes the stream as one batch, and then finishes.
fn counts_after_push(on: Line, stream: [TimedByte]) -> Counts {
  counts_after(on, (edit bus) => {
    bus.push(stream)
    bus.finish()
  })
}

test "a stray 00 is counted, and its frame is delivered, when their stretch ends" {
  stream = sent(zero + p)
  first_size = each(0..10)
  framer.run(line, (edit bus) => {
    subscribe(edit bus)
    bus.push(stream[..first_size])
    bus.push(stream[first_size..])
    expect bus.deadline() == 14_325us

    bus.quiet_until(14_324us)
    expect bus.open_size() == 9 and bus.counts == Counts {} and Inbox.all == []

    bus.quiet_until(14_325us)
    expect bus.open_size() == 0 and bus.counts == Counts { delivered: 1, bad_checksum: 1 }
    expect Inbox.all == [(p, 1146, 9168)]
  })
}

test "by default, the frame is lost along with the stray 00" {
  expect counts_after_push(plain_line, sent(zero + p)) == Counts { bad_checksum: 1 }
  expect counts_after_push(plain_line, sent(zero) + sent(p, 5156)) == Counts { broken: 1 }
  expect Inbox.all == []
}

test "the silence after a stray 00 breaks nothing" {
  expect counts_after_push(line, sent(zero) + sent(p, 5156))
    == Counts { delivered: 1, bad_checksum: 1 }
  expect Inbox.all == [(p, 5156, 13_178)]
}

test "a damaged or broken frame after a stray 00 is counted as it would be alone" {
  expect counts_after_push(line, sent(zero + r[..6] + [0xd8])) == Counts { bad_checksum: 2 }

  paused = sent(zero + p[..3]) + sent(p[3..], 4 * 1146 + 1719)
  expect counts_after_push(line, paused) == Counts { broken: 1, bad_checksum: 1 }
  expect Inbox.all == []
}

test "only a 00 is skipped, and only one" {
  expect counts_after_push(line, sent(zero)) == Counts { bad_checksum: 1 }
  expect counts_after_push(line, sent(concat([[0xff], p]))) == Counts { bad_checksum: 1 }
  expect counts_after_push(line, sent(zero + zero)) == Counts { bad_checksum: 2 }
  expect counts_after_push(line, sent(zero + zero + p)) == Counts { bad_checksum: 2 }
  expect Inbox.all == []

  expect counts_after_push(line, sent(p)) == Counts { delivered: 1 } and Inbox.all == [(p, 0, 8022)]
}

test "idle noise after a stray 00 is no frame" {
  counts = counts_after_reads(each(line, late_line), [([0, 0xff, 0xff, 0], 0)])
  expect counts == Counts { bad_checksum: 2 } and Inbox.all == []
}

test "a frame of any size is delivered after a stray 00" {
  frame = with_checksum(List.filled(each(1, 254, 255, 1000), 0x55))
  expect counts_after_push(line, sent(zero + frame)) == Counts { delivered: 1, bad_checksum: 1 }
  expect counts_after_reads(late_line, [(zero + frame, 0)])
    == Counts { delivered: 1, bad_checksum: 1 }
  expect delivered() == [frame, frame]
}

test "with a latency, the rest of the stretch is cut up" {
  counts = counts_after_reads(late_line, [(zero, 16_000), (p + r, 32_000)])
  expect counts == Counts { delivered: 2, bad_checksum: 1 }
  expect Inbox.all == [(p, 32_000, 32_000), (r, 32_000, 32_000)]
}

test "polls of four registers are delivered after a stray 00, if it's skipped" {
  frames = in_turn(q, a, 7)
  bytes = zero + frames.join([])
  on = Line { ..line, latency: 20ms }
  expect counts_after_reads(on, [(bytes, 0)]) == Counts { delivered: 14, bad_checksum: 1 }
  expect counts_after_reads(Line { ..on, skips_stray_zero: false }, [(bytes, 0)])
    == Counts { bad_checksum: 1 }
  expect delivered() == frames
}

test "the silence after a stray 00 needn't be doubtful" {
  counts = counts_after_reads(Line { ..line, latency: each(0s, 1ms) }, [(zero + p, 0)])
  expect counts == Counts { delivered: 1, bad_checksum: 1 } and Inbox.all == [(p, 0, 0)]
}

test "a 00 later in a stretch isn't skipped" {
  expect counts_after_reads(late_line, [(p + zero + r, 0)]) == Counts { delivered: 2 }
  expect counts_after_reads(late_line, [(p, 0), (zero + r, 20_000)]) == Counts { broken: 1 }
  expect delivered() == [p + zero, r]
}

test "a broadcast keeps its 00, with or without a stray one in front" {
  on = each(line, late_line)
  expect counts_after_push(on, sent(b)) == Counts { delivered: 1 }
  expect counts_after_push(on, sent(zero + b)) == Counts { delivered: 1, bad_checksum: 1 }
  expect Inbox.all == [(b, 0, 8022), (b, 1146, 9168)]
}

test "a broadcast keeps its 00 when it shares a stretch" {
  expect counts_after_reads(late_line, [(b + r, 0)]) == Counts { delivered: 2 }
  expect counts_after_reads(late_line, [(zero + b + r, 0)])
    == Counts { delivered: 2, bad_checksum: 1 }
  expect delivered() == [b, r, b, r]
}

test "each stretch of one batch is judged by itself" {
  reads = [(zero + p + r, 0), (b, 25_157), (zero + b + r, 50_314), (zero + p, 75_471)]
  batch = reads.flat_map(((bytes, at)) => bytes.map(value => TimedByte { value, at: at * 1us }))
  framer.run(Line { ..line, latency: 20ms }, (edit bus) => {
    subscribe(edit bus)
    bus.push(batch)
    expect Inbox.all
      == [(p, 0, 0), (r, 0, 0), (b, 25_157, 25_157), (b, 50_314, 50_314), (r, 50_314, 50_314)]
    expect bus.counts == Counts { delivered: 5, bad_checksum: 2 }
    expect bus.open_size() == 9 and bus.deadline() == 100_628us

    bus.finish()
    expect Inbox.all[5..] == [(p, 75_471, 75_471)]
    expect bus.counts == Counts { delivered: 6, bad_checksum: 3 }
  })
}

test "a broadcast keeps its 00 even if the stretch would pass the checksum without it" {
  (first, second) = (with_checksum(zero + List.filled(39, 0x55)), with_checksum([0x11, 7]))
  bytes = first + second + r
  expect with_checksum(bytes[1..bytes.size - 2]) == bytes[1..]

  expect counts_after_reads(late_line, [(bytes, 0)]) == Counts { delivered: 3 }
  expect delivered() == [first, second, r]
}

test "no 00 is cut off good frames that can be cut in two ways" {
  bytes = concat([b, [0x11], List.filled(25, 0x55), [0xe0, 0x94, 0xa8, 0xea, 0x11, 7, 0x4c, 0x22]])
  for (start, end) in [(8, 36), (36, 42), (0, 38), (38, 42)] {
    expect with_checksum(bytes[start..end - 2]) == bytes[start..end]
  }

  expect counts_after_reads(late_line, [(bytes, 0)]) == Counts { bad_checksum: 1 }
    and Inbox.all == []
}

test "a 00 that passes the checksum with the frames joined to it is taken for a broadcast's" {
  bytes = concat([zero, with_checksum(List.filled(39, 0x55)), with_checksum([0x11, 7]), r])
  expect counts_after_reads(late_line, [(bytes, 0)]) == Counts { delivered: 1 }
    and delivered() == [bytes]
}

test "a 00 that comes too soon after one frame joins it to the next" {
  stream = sent(p) + sent(zero + r, 8 * 1146 + 4010)
  expect counts_after_push(line, stream) == Counts { broken: 1 } and Inbox.all == []
}

test "a damaged broadcast counts as two frames" {
  expect counts_after_push(line, sent(b[..7] + [0xdb])) == Counts { bad_checksum: 2 }
    and Inbox.all == []
}

test "listening skips the stray 00 before each reply" with Source = FakeSource(line) {
  for _ in 0..3 {
    Source.send(zero)
    Source.send(r)
    Source.pause(10ms)
  }

  framer.run(line, (edit bus) => {
    subscribe(edit bus)
    bus.listen()
    expect bus.counts == Counts { delivered: 3, bad_checksum: 3 } and delivered() == [r, r, r]
  })
}
