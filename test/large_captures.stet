// Runs the built package on captures that are too large for a test. Each takes about a second, so
// the limit only stops work that grows faster than the capture, such as copying the open frame for
// each batch.

import framer { Counts, Line, TimedByte, with_checksum }
import tasks

const line = Line { baud: 115_200 }

data Wrong { capture: Text }

Wrong is Shown {
  fn text(self) -> Text { "wrong result for {@capture}" }
}

// Sends the frame again and again, in batches of this size, to a subscriber that checks it.
fn replay(frame: [u8], times: Int, batch_size: Int) -> Bool {
  timing = line.timing()
  size = frame.size
  framer.run(line, (edit bus) => {
    bus.subscribe("check", got => {
      if got.bytes.size != size { fail Wrong { capture: "a frame" } }
    })

    var batch = List<TimedByte>(), at = 0s
    for _ in 0..times {
      for value in frame {
        at += timing.character
        batch.push(TimedByte { value, at })
        if batch.size == batch_size {
          bus.push(batch)
          batch.clear()
        }
      }

      at += timing.frame_gap + 1us
    }

    bus.push(batch)
    bus.finish()
    bus.counts == Counts { delivered: times } and bus.reports()[0].handled == times
  })
}

fn check(capture: Str, payload_size: Size, times: Int, batch_size: Int) {
  is_right = tasks.isolated(limits: tasks.Limits { cpu: :total(40s) }, () => {
    replay(with_checksum(List.filled_by(payload_size, i => u8.wrap(i))), times, batch_size)
  })

  if not is_right { fail Wrong { capture } }
}

fn main() {
  check("a million frames", payload_size: 62, times: 1_000_000, batch_size: 4096)
  check("one 64 MB frame", payload_size: 64 << 20, times: 1, batch_size: 16)
}
