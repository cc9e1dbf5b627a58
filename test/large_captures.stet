// Runs the built package on captures that are too large for a test. Each takes about a second, so
// the limit only stops work that grows faster than the capture, such as copying the open stretch
// for each batch.

import framer { Counts, Framer, Line, TimedByte, with_checksum }
import tasks

const fast_line = Line { baud: 115_200 }
const late_line = Line { baud: 9600, parity: :even, latency: 20ms }

// The bytes of `frames` are sent `times` times, and passed in `batch_size` at a time. On the fast
// line each time is a stretch of its own, and on the late line they're all one stretch.
data Capture {
  line: Line = late_line,
  frames: List<List<u8>>,
  times: Int,
  batch_size: Int = 64,
  has_stray: Bool = false,  // Whether each stretch has a stray 00 in front, which the line skips.
}

data Wrong { capture: Text }

Wrong is Shown {
  fn text(self) -> Text { "wrong result for {@capture}" }
}

fn Capture.stretch(self, repeats: Int) -> List<u8> {
  once = @frames.join([])
  var bytes = List.filled(Int(@has_stray), u8(0))
  for _ in 0..repeats { bytes.extend(once) }
  bytes
}

fn Capture.push_as_one_stretch(self, edit bus: Framer) {
  stretch = @stretch(repeats: @times)
  for read in stretch.chunks(@batch_size) { bus.push_read(read, 0s) }
}

fn Capture.push_with_gaps(self, edit bus: Framer) {
  (timing, stretch) = (@line.timing(), @stretch(repeats: 1))
  var batch = List<TimedByte>(), at = 0s
  for _ in 0..@times {
    for value in stretch {
      at += timing.character
      batch.push(TimedByte { value, at })
      if batch.size == @batch_size {
        bus.push(batch)
        batch.clear()
      }
    }

    at += timing.frame_gap + 1us
  }

  bus.push(batch)
}

// Fails unless the counts are as expected, and each frame that's delivered has a size that was
// sent.
fn check(name: Str, capture: Capture, expected: Counts) {
  sizes = capture.frames.map(frame => frame.size)
  is_right = tasks.isolated(limits: tasks.Limits { cpu: :total(40s) }, () => {
    framer.run(Line { ..capture.line, skips_stray_zero: capture.has_stray }, (edit bus) => {
      bus.subscribe("check", frame => {
        if not sizes.has(frame.bytes.size) { fail Wrong { capture: "a frame" } }
      })

      if capture.line.latency == 0s {
        capture.push_with_gaps(edit bus)
      } else {
        capture.push_as_one_stretch(edit bus)
      }

      bus.finish()
      bus.counts == expected and bus.reports()[0].handled == expected.delivered
    })
  })

  if not is_right { fail Wrong { capture: name } }
}

// One frame on the fast line, whose payload has this many bytes.
fn fast_capture(payload_size: Size, times: Int, batch_size: Int) -> Capture {
  frame = with_checksum(List.filled_by(payload_size, i => u8.wrap(i)))
  Capture { line: fast_line, frames: [frame], times, batch_size }
}

fn check_with_no_latency() {
  million = fast_capture(payload_size: 62, times: 1_000_000, batch_size: 4096)
  check("a million frames", million, Counts { delivered: 1_000_000 })
  check(
    "a million strays",
    Capture { ..million, has_stray: true },
    Counts { delivered: 1_000_000, bad_checksum: 1_000_000 },
  )

  check("one 64 MB frame", fast_capture(64 << 20, times: 1, batch_size: 16), Counts {
    delivered: 1,
  })

  check(
    "a stray and 16 MB",
    Capture { ..fast_capture(16 << 20, times: 1, batch_size: 16), has_stray: true },
    Counts { delivered: 1, bad_checksum: 1 },
  )
}

fn check_long_stretches() {
  pairs = Capture {
    frames: [with_checksum([0x11, 3, 0, 0, 0, 1]), with_checksum([0x11, 3, 2, 0, 0xd7])],
    times: 70_000,
  }

  all = Counts { delivered: 140_000 }
  check("140,000 frames in one read", Capture { ..pairs, batch_size: 15 * 70_000 }, all)
  check("140,000 frames, a byte at a time", Capture { ..pairs, batch_size: 1 }, all)
  check(
    "140,000 frames after a stray 00",
    Capture { ..pairs, has_stray: true },
    Counts { ..all, bad_checksum: 1 },
  )

  // Any six of these replies, each with the next request, pass the checksum together too.
  polls = Capture {
    frames: [
      with_checksum([0x11, 3, 0, 0, 0, 4]),
      with_checksum([0x11, 3, 8, 0, 1, 0, 2, 0, 3, 0, 4]),
    ],
    times: 70_000,
    batch_size: 21 * 70_000,
  }

  check("70,000 polls of four registers", polls, all)

  // This is the most work for each byte, since a good frame ends at each of the zeros.
  padded = Capture { frames: [with_checksum([0x11]) + List.filled(253, 0)], times: 1024 }
  check("frames that end in zeros", padded, Counts { delivered: 1024 })

  // These pass the checksum together too, so several ways meet at each of the zeros.
  var joining = [3, 3, 13, 12, 5, 3].map(size => with_checksum(List.filled(size - 2, 0x55)))
  joining[5].grow_by(200, 0)
  check(
    "frames that join, and end in zeros",
    Capture { frames: joining, times: 1024 },
    Counts { delivered: 6 * 1024 },
  )

  idle = Capture {
    frames: [concat([[0xff, 0xff], List.filled(8 << 20, 0)])],
    times: 1,
    batch_size: 16,
  }

  check("8 MB of idle noise", idle, Counts { bad_checksum: 1 })

  noise = Capture { frames: [[0x55]], times: 8 << 20, batch_size: 16 }
  check("8 MB of noise", noise, Counts { bad_checksum: 1 })
}

fn main() {
  check_with_no_latency()
  check_long_stretches()
}
