// Runs the built package on captures that are too large for a test. Each takes about a second, so
// the limit only stops work that grows faster than the capture, such as copying the open frame for
// each batch.

import framer { Counts, Line, TimedByte, with_checksum }
import tasks

const line = Line { baud: 115_200 }

data Wrong { capture: Text }

Wrong is Shown {
  fn text(self) -> Text { "wrong result for {@capture}" }
}

// Sends the frame again and again, in batches of this size, to a subscriber that checks it. It may
// have a stray 00 in front of it each time.
fn replay(frame: [u8], times: Int, batch_size: Int, has_stray: Bool) -> Bool {
  timing = line.timing()
  size = frame.size
  sent = concat([List.filled(Int(has_stray), u8(0)), frame])
  framer.run(Line { ..line, skips_stray_zero: has_stray }, (edit bus) => {
    bus.subscribe("check", got => {
      if got.bytes.size != size { fail Wrong { capture: "a frame" } }
    })

    var batch = List<TimedByte>(), at = 0s
    for _ in 0..times {
      for value in sent {
        at += timing.character
        batch.push(TimedByte { value, at })
        if batch.size == batch_size {
          bus.push(batch)
          batch.clear()
        }
      }

      at += timing.frame_gap + 1us
    }

    bus.push(batch)
    bus.finish()
    bus.counts == Counts { delivered: times, bad_checksum: if has_stray { times } else { 0 } }
      and bus.reports()[0].handled == times
  })
}

fn check(capture: Str, payload_size: Size, times: Int, batch_size: Int, has_stray: Bool = false) {
  is_right = tasks.isolated(limits: tasks.Limits { cpu: :total(40s) }, () => {
    frame = with_checksum(List.filled_by(payload_size, i => u8.wrap(i)))
    replay(frame, times, batch_size, has_stray)
  })

  if not is_right { fail Wrong { capture } }
}

// Passes in the bytes again and again as one stretch, in reads of this size. That may have a stray
// 00 in front of it.
fn counts_of_stretch(bytes: [u8], times: Int, read_size: Int, has_stray: Bool = false) -> Counts {
  late_line = Line { baud: 9600, parity: :even, latency: 20ms, skips_stray_zero: has_stray }
  var stretch = List.filled(Int(has_stray), u8(0))
  for _ in 0..times { stretch.extend(bytes) }

  tasks.isolated(limits: tasks.Limits { cpu: :total(40s) }, () => {
    framer.run(late_line, (edit bus) => {
      for read in stretch.chunks(read_size) { bus.push_read(read, 0s) }
      bus.finish()
      bus.counts
    })
  })
}

fn check_stretches() {
  pair = with_checksum([0x11, 3, 0, 0, 0, 1]) + with_checksum([0x11, 3, 2, 0, 0xd7])
  for read_size in [pair.size * 70_000, 1] {
    if counts_of_stretch(pair, 70_000, read_size) != (Counts { delivered: 140_000 }) {
      fail Wrong { capture: "140,000 frames in reads of {read_size}" }
    }
  }

  // Any six of these replies, each with the next request, pass the checksum together too.
  poll = with_checksum([0x11, 3, 0, 0, 0, 4]) + with_checksum([0x11, 3, 8, 0, 1, 0, 2, 0, 3, 0, 4])
  if counts_of_stretch(poll, 70_000, poll.size * 70_000) != (Counts { delivered: 140_000 }) {
    fail Wrong { capture: "70,000 polls of four registers" }
  }

  after_stray = counts_of_stretch(pair, 70_000, 64, has_stray: true)
  if after_stray != (Counts { delivered: 140_000, bad_checksum: 1 }) {
    fail Wrong { capture: "140,000 frames after a stray 00" }
  }

  // This is the most work for each byte, since a good frame ends at each of the zeros.
  padded = with_checksum([0x11]) + List.filled(253, 0)
  if counts_of_stretch(padded, 1024, 64) != (Counts { delivered: 1024 }) {
    fail Wrong { capture: "frames that end in zeros" }
  }

  // These pass the checksum together too, so several ways meet at each of the zeros.
  joining = [3, 3, 13, 12, 5, 3].flat_map(size => with_checksum(List.filled(size - 2, 0x55)))
  if counts_of_stretch(joining + List.filled(200, 0), 1024, 64)
      != (Counts { delivered: 6 * 1024 }) {
    fail Wrong { capture: "frames that join, and end in zeros" }
  }

  idle = concat([[0xff, 0xff], List.filled(8 << 20, 0)])
  if counts_of_stretch(idle, 1, 16) != (Counts { bad_checksum: 1 }) {
    fail Wrong { capture: "8 MB of idle noise" }
  }

  if counts_of_stretch([0x55], 8 << 20, 16) != (Counts { bad_checksum: 1 }) {
    fail Wrong { capture: "8 MB of noise" }
  }
}

fn main() {
  check("a million frames", payload_size: 62, times: 1_000_000, batch_size: 4096)
  check("one 64 MB frame", payload_size: 64 << 20, times: 1, batch_size: 16)
  check("a million strays", payload_size: 62, times: 1_000_000, batch_size: 4096, has_stray: true)
  check("a stray and 16 MB", payload_size: 16 << 20, times: 1, batch_size: 16, has_stray: true)
  check_stretches()
}
