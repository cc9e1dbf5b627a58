// Reads from an adapter that holds bytes back, and hands several over at once.

import framer { Counts, FakeSource, Line, Source, with_checksum }
import random
import sim
import ./helpers {
  Frames, Inbox, a, b, counts_after, counts_after_reads, delivered, in_turn, late_by, p, plain_line,
  q, r, subscribe, z,
}

const line = late_by(16ms)

with Inbox = Frames {}

test "each byte takes the time of its read" {
  expect counts_after_reads(line, [(p[..3], 1000), (p[3..], 3000)]) == Counts { delivered: 1 }
  expect Inbox.all == [(p, 1000, 3000)]
}

test "an empty read changes nothing, however late it is" {
  framer.run(line, (edit bus) => {
    bus.push_read([], 0s)
    expect bus.deadline() is none

    bus.push_read(p, 0s)
    bus.push_read([], each(1ms, 1h))
    expect bus.open_size() == 8 and bus.deadline() == 21_157us and bus.counts == Counts {}
  })
}

test "with no latency, a frame that falls in two late reads is lost" {
  reads = [(p[..3], 16_000), (p[3..], 32_000)]
  expect counts_after_reads(plain_line, reads) == Counts { bad_checksum: 2 }
}

test "the deadline comes later by the latency" {
  framer.run(line, (edit bus) => {
    subscribe(edit bus)
    bus.push_read(p[..3], 16_000us)
    bus.push_read(p[3..], 32_000us)
    expect bus.deadline() == 53_157us

    bus.quiet_until(53_156us)
    expect bus.open_size() == 8 and bus.counts == Counts {}

    bus.quiet_until(53_157us)
    expect bus.counts == Counts { delivered: 1 } and Inbox.all == [(p, 16_000, 32_000)]
  })
}

test "the pause limit and the frame gap each grow by the latency" {
  expect counts_after_reads(line, [(p[..3], 0), (p[3..], 18_864)]) == Counts { delivered: 1 }
  expect counts_after_reads(line, [(p[..3], 0), (p[3..], each(18_865, 21_156))])
    == Counts { broken: 1 }
  expect counts_after_reads(line, [(p[..3], 0), (p[3..], 21_157)]) == Counts { bad_checksum: 2 }
  expect Inbox.all == [(p, 0, 18_864)]
}

test "frames that share a read are cut apart, each with the times of its own bytes" {
  expect counts_after_reads(line, [(p + r[..2], 16_000), (r[2..], 32_000)])
    == Counts { delivered: 2 }
  expect Inbox.all == [(p, 16_000, 16_000), (r, 16_000, 32_000)]
}

test "a silence over the pause limit breaks nothing if the cut falls on it" {
  expect counts_after_reads(line, [(p, 0), (r, 20_000)]) == Counts { delivered: 2 }
  expect Inbox.all == [(p, 0, 0), (r, 20_000, 20_000)]
}

test "a silence over the pause limit inside one frame breaks its whole stretch" {
  expect counts_after_reads(line, [(p + r[..2], 0), (r[2..] + p, 20_000)]) == Counts { broken: 1 }
}

test "a checksum that passes too early or too late misleads no cut" {
  expect with_checksum(z[..4]) == z[..6] and with_checksum(z[..6]) == z + b[..1]
  expect counts_after_reads(line, [(z + b + p, 0)]) == Counts { delivered: 3 }
  expect delivered() == [z, b, p]
}

test "a damaged frame takes the rest of its stretch with it" {
  damaged = p + r[..6] + [0xd8] + p
  expect counts_after_reads(line, [(damaged, 16_000), (r, 48_000)])
    == Counts { delivered: 1, bad_checksum: 1 }
  expect Inbox.all == [(r, 48_000, 48_000)]
}

// Its ways are 8, 28 and 6 bytes, and 38 and 4, and neither only joins the other's frames.
const two_ways: List<u8> =
  concat([p, [0x11], List.filled(25, 0x55), [0xe0, 0x94, 0xa8, 0xea, 0x11, 7, 0x4c, 0x22]])

test "nothing is delivered from a stretch that has two ways left" {
  for (start, end) in [(8, 36), (36, 42), (0, 38), (38, 42)] {
    expect with_checksum(two_ways[start..end - 2]) == two_ways[start..end]
  }

  // The frames before and after the doubt are the same either way, and are lost too.
  (before, after) = (r[..each(0, r.size)], r[..each(0, r.size)])
  expect counts_after_reads(late_by(each(16ms, 20ms)), [(before + two_ways + after, 0)])
    == Counts { bad_checksum: 1 }
  expect Inbox.all == []
}

test "a stretch that has two ways left is one frame, if it's good as a whole" {
  joined = two_ways + with_checksum(List.filled(50, 0x55)) + p + r
  expect counts_after_reads(line, [(joined, 0)]) == Counts { delivered: 1 }
    and delivered() == [joined]
}

test "a frame whose own bytes are several good frames is cut into them" {
  // Any four good frames pass the checksum together if the middle two have 56 and 4 bytes.
  parts = [p, with_checksum(List.filled(54, each(0x55, 0x12))), with_checksum([0x11, 7]), r]
  frame = parts.join([])
  expect frame == with_checksum(frame[..frame.size - 2])
  expect counts_after_reads(line, [(frame, 0)]) == Counts { delivered: 4 } and delivered() == parts
}

test "frames that pass the checksum together are still cut apart" {
  frames = in_turn(a, q, 6)
  expect counts_after_reads(late_by(each(20ms, 5157us)), [(frames.join([]), 0)])
    == Counts { delivered: 12 }
  expect delivered() == frames
}

test "frames that pass the checksum together stay joined if no silence is doubtful" {
  joined = in_turn(a, q, 6).join([])
  expect counts_after_reads(late_by(each(5156us, 0s)), [(joined, 0)]) == Counts { delivered: 1 }
  expect delivered() == [joined] and joined.size == 126
}

test "a stretch that's good as a whole is cut up, if it has a way to be" {
  frames: List<List<u8>> = [p, concat([[0x11], List.filled(109, 0x55), [0x81, 0xaa]]), p, r]
  too_long = concat([[0x11], List.filled(254, 0x55), [0x9b, 0xea]])
  expect counts_after_reads(late_by(20ms), [(frames.join([]), 0)]) == Counts { delivered: 4 }
  expect counts_after_reads(late_by(20ms), [(too_long, 0)]) == Counts { delivered: 1 }
  expect delivered() == frames + [too_long]
}

// The seeds are fixed because a stretch's data can, rarely, give a way that cuts inside a frame.
test "long stretches of polls of mixed sizes come out as they were sent" {
  var rng = random.new(each(0..40)), frames = List<List<u8>>()
  for _ in 0..100 {
    registers = u8(1 + rng.below(20))
    values = List.filled_by(2 * registers, _ => u8(rng.below(256)))
    frames.push(with_checksum([0x11, 3, 0, 0, 0, registers]))
    frames.push(with_checksum(concat([[0x11, 3, 2 * registers], values])))
  }

  expect counts_after_reads(late_by(20ms), [(frames.join([]), 0)]) == Counts { delivered: 200 }
  expect delivered() == frames
}

test "nothing is picked out of polls whose last byte is damaged" {
  var bytes = in_turn(q, a, 7).join([])
  bytes[bytes.size - 1] = 0xd5
  expect counts_after_reads(late_by(20ms), [(bytes, 0)]) == Counts { bad_checksum: 1 }
  expect Inbox.all == []
}

test "a stray 00 after a good frame is delivered as part of it" {
  expect counts_after_reads(line, [(p, 0), ([0], 16_000)]) == Counts { delivered: 1 }
  expect counts_after_reads(line, [(p + [0] + r, 0)]) == Counts { delivered: 2 }
  expect delivered() == [p + [0], p + [0], r]
}

test "a stretch is only cut at doubtful silences" {
  expect counts_after_reads(late_by(5157us), [(p + r, 0)]) == Counts { delivered: 2 }
  expect counts_after_reads(late_by(5156us), [(p + r, 0)]) == Counts { bad_checksum: 1 }
  expect delivered() == [p, r]
}

test "a frame of over 256 bytes is only delivered if it's a whole stretch" {
  longest = with_checksum(List.filled(254, 0x55))
  too_long = with_checksum(List.filled(255, 0x55))
  expect counts_after_reads(line, [(p + longest, 0)]) == Counts { delivered: 2 }
  expect counts_after_reads(line, [(p + too_long, 0)]) == Counts { bad_checksum: 1 }
  expect counts_after_reads(line, [(too_long, 0)]) == Counts { delivered: 1 }
  expect delivered() == [p, longest, too_long]
}

test "the 00s after a frame count toward its 256 bytes" {
  (longest, too_long) = (p + List.filled(248, 0), p + List.filled(249, 0))
  expect counts_after_reads(late_by(20ms), [(longest + r, 0)]) == Counts { delivered: 2 }
  expect counts_after_reads(late_by(20ms), [(too_long + r, 0)]) == Counts { bad_checksum: 1 }
  expect delivered() == [longest, r] and longest.size == 256
}

test "a read with an earlier time brings the deadline forward, and may still be cut off" {
  counts = counts_after(late_by(20ms), (edit bus) => {
    bus.push_read(p, 20_000us)
    expect bus.deadline() == 45_157us

    bus.push_read(r, 5157us)
    expect bus.deadline() == 30_314us

    bus.finish()
  })

  expect counts == Counts { delivered: 2 }

  // A microsecond earlier, the silence before it isn't doubtful.
  expect counts_after_reads(late_by(20ms), [(p, 20_000), (r, 5156)]) == Counts { bad_checksum: 1 }
  expect delivered() == [p, r]
}

test "frames that pass the checksum together are lost if a long pause falls inside one" {
  frames = in_turn(a, q, 6)
  bytes = frames.join([])
  on = late_by(20ms)

  // The seventh frame begins after 63 bytes.
  expect counts_after_reads(on, [(bytes[..64], 0), (bytes[64..], 22_865)]) == Counts { broken: 1 }
  expect counts_after_reads(on, [(bytes[..64], 0), (bytes[64..], 22_864)])
    == Counts { delivered: 12 }
  expect counts_after_reads(on, [(bytes[..63], 0), (bytes[63..], 22_865)])
    == Counts { delivered: 12 }
  expect delivered() == frames + frames and Inbox.all[6] == (a, 0, 22_864)
}

test "nothing in a stretch is delivered or counted until it ends" {
  framer.run(line, (edit bus) => {
    subscribe(edit bus)
    bus.push_read(p + r, 0s)
    bus.push_read(z, 21_156us)
    expect bus.open_size() == 22 and bus.counts == Counts {} and Inbox.all == []

    match each("quiet", "finish", "a later read", "run's end") {
      "quiet" => bus.quiet_until(1s)
      "finish" => bus.finish()
      "a later read" => bus.push_read([0xff], 1s)
      else => return
    }

    expect bus.counts == Counts { delivered: 3 }
  })

  expect delivered() == [p, r, z]
}

test "a subscriber gets every frame of a stretch that ends after it subscribed" {
  framer.run(late_by(20ms), (edit bus) => {
    bus.push_read(p + r, 0s)
    subscribe(edit bus)
    bus.push_read(q, 16_000us)
    bus.finish()
  })

  expect delivered() == [p, r, q]
}

type Trouble = no_route

test "a subscriber that fails on some frames of a stretch is offered them all, and stops nobody" {
  framer.run(late_by(20ms), (edit bus) => {
    bus.subscribe("picky", frame => {
      if frame.bytes[0] == 0x11 { fail Trouble.no_route }
    })

    subscribe(edit bus)
    bus.push_read(p + b + r, 0s)
    bus.finish()
    expect bus.reports().map(report => (report.handled, report.failed)) == [(1, 2), (3, 0)]
    expect bus.counts == Counts { delivered: 3 } and delivered() == [p, b, r]
  })
}

fn counts_after_listening(on: Line) -> Counts { counts_after(on, (edit bus) => bus.listen()) }

with Source = FakeSource(line, period: 16ms)

test "listening through an adapter only gets whole frames with a latency" {
  Source.send(p)
  Source.pause(4500us)
  Source.send(r)
  if each(true, false) {
    expect counts_after_listening(line) == Counts { delivered: 2 } and delivered() == [p, r]
  } else {
    expect counts_after_listening(plain_line) == Counts { bad_checksum: 2 }
  }
}

test "polls of four registers all get through an adapter" {
  frames = in_turn(q, a, each(7, 100))
  for frame in frames {
    Source.send(frame)
    Source.pause(5ms)
  }

  expect counts_after_listening(late_by(20ms)) == Counts { delivered: frames.size }
  expect delivered() == frames
  expect Inbox.all[1] == (a, 16_000, 32_000) and Inbox.all[13] == (a, 224_000, 240_000)
}

test "2,000 frames that were sent properly all get through an adapter" {
  var sent = List<List<u8>>()
  for n in 0..2000 {
    sent.push(with_checksum([0x11, 0x03, 0x02, u8(n / 256), u8(n % 256)]))
    Source.send(sent[n])
    Source.pause(4011us + n * 7919 % 40_000 * 1us)
  }

  expect counts_after_listening(line) == Counts { delivered: 2000 } and delivered() == sent
}

// Zeros are common here, since they make a checksum pass in more places than it should.
test "no frame that's sent properly is cut in two, however the reads fall" (
  payloads: List<(u8, List<u8>)>,
) {
  period = sim.one_of([1us, 1146us, 3ms, 5158us, 16ms, 1s])
  latency = sim.one_of([period - 1us, period, 1s])
  var source = FakeSource(line, period)
  source.pause(Sim.below(period.micros()) * 1us)

  var sent = List<List<u8>>()
  for (address, rest) in payloads {
    frame = with_checksum([address] + rest.first_items(253)) + List.filled(Sim.below(2), 0)
    sent.push(frame.first_items(256))
    for i, byte in frame.first_items(256) {
      if i > 0 { source.pause(sim.one_of([0s, 1718us])) }
      source.send([byte])
    }

    source.pause(sim.one_of([4011us, 4011us + latency, 4011us + 2 * latency]))
  }

  with Source = edit source { _ = counts_after_listening(late_by(latency)) }

  // Each frame that's delivered is one or more whole frames, which come after the last one's.
  var next = 0
  for frame in delivered() {
    next = end_of_run(sent, next, frame) else panic("nobody sent {frame}")
  }
}

// Where the first run of frames that joins into these bytes ends, if it starts at `from` or later.
fn end_of_run(frames: [List<u8>], from: Int, bytes: [u8]) -> Int? {
  for start in from..frames.size {
    var joined = List<u8>()
    for end in start..frames.size {
      joined += frames[end]
      if joined == bytes { return end + 1 }
      if joined.size > bytes.size { break }
    }
  }

  none
}
