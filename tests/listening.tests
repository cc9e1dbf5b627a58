// These see only what the package's users do.

import framer { Counts, FakeSource, Line, Parity, ReadError, Source, with_checksum }
import sim

const line = Line { baud: 9600, parity: :even }

port Inbox {
  add(payload: List<u8>)
}

shared type Payloads { all: List<List<u8>> = [] }

Payloads is Inbox {
  fn add(edit self, payload: List<u8>) { @all.push(payload) }
}

with Source = FakeSource(line), Inbox = Payloads {}

fn listen_to_the_end() -> Counts {
  framer.run(line, (edit framer) => {
    framer.subscribe("inbox", frame => Inbox.add(frame.payload()))
    framer.listen()
    framer.counts
  })
}

table counts_for_pause(pause: Int) -> Counts {
  0..=1718    => Counts { delivered: 1 }
  1719..=4010 => Counts { broken: 1 }
  else        => Counts { bad_checksum: 2 }
}

test "a pause inside a frame leaves it whole, breaks it or cuts it in two" {
  pause = each(0, 1718, 1719, 4010, 4011, 1_000_000)
  bytes = with_checksum("level")
  Source.send(bytes[..3])
  Source.pause(pause * 1us)
  Source.send(bytes[3..])
  expect listen_to_the_end() == counts_for_pause(pause)
  expect Inbox.all.size == counts_for_pause(pause).delivered
}

test "the framer and the fake go by the whole of a line's format" {
  (data_bits, stop_bits) = (each(5..9), each(1, 2))
  parity = each(Parity.all)

  // A bit takes 100 microseconds.
  format = Line { baud: 10_000, data_bits, parity, stop_bits }
  bits = 1 + data_bits + Int(parity != :no_parity) + stop_bits
  var source = FakeSource(format)
  source.send([1, 2])
  with Source = edit source {
    framer.run(format, (edit framer) => {
      expect framer.poll() and framer.deadline() == bits * (2 * 100us + 100us + 350us) + 1us
    })
  }
}

test "a frame is delivered when the line goes quiet, before the next byte comes" {
  Source.send_frame("a")
  Source.pause(1h)
  Source.send_frame("b")
  framer.run(line, (edit framer) => {
    expect framer.poll() and framer.counts.delivered == 0
    expect framer.poll() and framer.counts.delivered == 1 and framer.open_size() == 0
    expect framer.poll() and framer.open_size() == 3
    expect not framer.poll() and framer.counts.delivered == 2
  })
}

test "a read that fails leaves the open stretch for the next" {
  bytes = with_checksum("a")
  Source.send(bytes[..2])
  Source.fail_read("unplugged")
  Source.send(bytes[2..])
  framer.run(line, (edit framer) => {
    expect framer.listen() fails :source_failed("unplugged")
    Source.read.answer_next(each(:canceled, :timed_out))
    expect framer.listen() fails :interrupted
    Source.read.answer_next(:malformed)
    expect framer.listen() fails :source_failed(_)
    framer.listen()
    expect framer.counts == Counts { delivered: 1 }
  })
}

test "an early report of quiet, or an empty batch, leaves the stretch open" {
  bytes = with_checksum("a")
  Source.send(bytes[..2])
  Source.send(bytes[2..])
  framer.run(line, (edit framer) => {
    expect framer.poll()
    deadline = framer.deadline() else panic("a stretch is open")
    Source.read.answer_next(each(:quiet(deadline - 1us), :bytes([])))
    expect framer.poll() and framer.open_size() == 2
    expect Source.read.calls.map(call => call.args.deadline) == [none, deadline]

    framer.listen()
    expect framer.counts == Counts { delivered: 1 }
  })
}

test "listening carries on with a long frame, a byte at a time, after a read has failed" {
  payload = List.filled_by(600, i => u8.wrap(i))
  for i, byte in with_checksum(payload) {
    if i == 300 { Source.fail_read("overrun") }
    Source.send([byte])
  }

  framer.run(line, (edit framer) => {
    framer.subscribe("inbox", frame => Inbox.add(frame.payload()))
    expect framer.listen() fails :source_failed("overrun")
    framer.listen()
    expect framer.counts == Counts { delivered: 1 } and Inbox.all == [payload]
  })
}

test "a read error says what went wrong" {
  expect "{ReadError.source_failed("unplugged")}" == "couldn't read the serial line: unplugged"
  expect "{ReadError.interrupted}" == "the wait for the serial line was interrupted"
}

test "listening ends even if a frame comes at the last time that a Duration can hold" {
  Source.pause(forever)
  Source.send_frame("a")
  expect listen_to_the_end() == Counts { delivered: 1 }
}

type Fate = sent_well | paused_inside | damaged

test "the frames that were sent well arrive, and no others" (frames: List<(u8, List<u8>, Fate)>) {
  timing = line.timing()
  var expected = List<List<u8>>(), noises = 0
  for (address, rest, fate) in frames {
    payload = concat([[address], rest])
    var bytes = with_checksum(payload)
    cut = 1 + Sim.below(bytes.size - 1)
    is_noise = bytes == concat([[0xff, 0xff], List.filled(payload.size, 0)])
    if fate is :sent_well {
      if is_noise { noises += 1 } else { expected.push(payload) }
    }

    if fate is :damaged { bytes[cut] ^= 0x10 }

    Source.send(bytes[..cut])
    Source.pause(
      if fate is :paused_inside {
        sim.one_of([timing.longest_pause + 1us, timing.frame_gap])
      } else {
        sim.one_of([0s, timing.longest_pause])
      }
    )

    Source.send(bytes[cut..])
    Source.pause(sim.one_of([timing.frame_gap + 1us, 1h]))
  }

  expect listen_to_the_end() == Counts {
    delivered: expected.size,
    broken: frames.count(frame => frame.2 is :paused_inside),
    bad_checksum: frames.count(frame => frame.2 is :damaged) + noises,
  }

  expect Inbox.all == expected
}

test "the last frame is delivered when run ends, though nobody called finish" {
  Source.send_frame("a")
  framer.run(line, (edit framer) => {
    framer.subscribe("inbox", frame => Inbox.add(frame.payload()))
    expect framer.poll() and Inbox.all.is_empty()
  })

  expect Inbox.all.map(payload => payload.utf8_lossy()) == ["a"]
}

test "the last frame is delivered when a failed read ends run" {
  Source.send_frame("a")
  Source.fail_read("unplugged")
  expect listen_to_the_end() fails :source_failed("unplugged")
  expect Inbox.all.map(payload => payload.utf8_lossy()) == ["a"]
}
