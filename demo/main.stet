// A program that uses the package. It replays a capture of a noisy Modbus line, and logs its
// frames.

import codec
import framer { Frame, Line, TimedByte, with_checksum }

const line = Line { baud: 9600, parity: :even }

// Adds bytes that follow a silence, and then each other with none.
fn record(edit capture: List<TimedByte>, silence: Duration, bytes: [u8]) {
  var at = (capture.last()?.at else 0s) + silence
  for value in bytes {
    at += line.timing().character
    capture.push(TimedByte { value, at })
  }
}

fn noisy_capture() -> List<TimedByte> {
  request = with_checksum([0x01, 0x03, 0x00, 0x00, 0x00, 0x01])
  var capture = List<TimedByte>()
  record(edit capture, 0s, request)
  record(edit capture, 10ms, with_checksum([0x01, 0x03, 0x02, 0x00, 0xd7]))

  // The sender stalls partway through this one.
  record(edit capture, 10ms, request[..3])
  record(edit capture, 2ms, request[3..])

  record(edit capture, 10ms, [0xff, 0xfe, 0xff])  // This is noise.
  record(edit capture, 10ms, with_checksum([0x09, 0x03, 0x00, 0x00, 0x00, 0x01]))
  capture
}

data NoRoute { address: u8 }

NoRoute is Shown {
  fn text(self) -> Text { "no route to instrument {@address}" }
}

fn forward(frame: Frame) {
  address = frame.payload()[0]
  if address != 1 { fail NoRoute { address } }
}

fn main() {
  framer.run(line, (edit bus) => {
    bus.subscribe("forward", forward)
    bus.subscribe("log", frame => Console.print("{frame.first_at}: {codec.hex(frame.payload())}"))
    bus.push(noisy_capture())
    bus.finish()

    Console.print("{bus.counts}")
    for report in bus.reports() {
      if report.last_failure is some(failure) {
        Console.print("{report.name} failed on {report.failed}: {failure}")
      }
    }
  })
}
