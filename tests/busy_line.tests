// README.md's advice and warnings for a line whose latency keeps it from ever going quiet.

import framer { Counts, FakeSource, Line, Source }
import ./helpers {
  Frames, Inbox, counts_after, counts_after_reads, delivered, in_turn, late_by, p, r,
}

const line = late_by(16ms)

with Inbox = Frames {}

// Sends P and R in turn, ten times each and 5 ms apart, and then leaves this silence.
fn send_rounds(edit source: FakeSource, rounds: Int, silence: Duration) {
  for _ in 0..rounds {
    for i, frame in in_turn(p, r, 10) {
      source.send(frame)
      source.pause(if i == 19 { silence } else { 5ms })
    }
  }
}

// Polls until the source closes, and expects the open stretch to stay within `largest_open`.
fn counts_after_polling(on: Line, largest_open: Size) -> Counts {
  counts_after(on, (edit bus) => {
    while bus.poll() { expect bus.open_size() <= largest_open }
  })
}

test "a busy line's stretches stay small if the master now and then leaves a long silence" {
  var source = FakeSource(line, period: 16ms)
  send_rounds(edit source, 500, silence: 44_011us)
  with Source = edit source {
    expect counts_after_polling(late_by(20ms), largest_open: 150) == Counts { delivered: 10_000 }
  }

  expect delivered() == in_turn(p, r, 5000)
}

test "they stay small too if the latency is small enough for the line's own silences" {
  var source = FakeSource(line, period: 494us)
  send_rounds(edit source, 50, silence: 5ms)
  with Source = edit source {
    expect counts_after_polling(late_by(494us), largest_open: 8) == Counts { delivered: 1000 }
  }

  expect delivered() == in_turn(p, r, 500)
}

test "finishing inside a frame loses its whole stretch, and the one that begins with its rest" {
  framer.run(line, (edit bus) => {
    bus.push_read(p + r + p[..3], 0s)
    bus.finish()
    bus.push_read(p[3..] + r + p, 16ms)
    bus.finish()
    expect bus.counts == Counts { bad_checksum: 2 }
  })
}

test "starting to listen inside a frame loses that whole stretch" {
  expect counts_after_reads(line, [(r[4..] + p + r, 0), (p, 48_000)])
    == Counts { delivered: 1, bad_checksum: 1 }
  expect Inbox.all == [(p, 48_000, 48_000)]
}
