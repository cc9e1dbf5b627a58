# framer
A Stet package for serial lines whose frames have no length field and no delimiter, as in Modbus RTU. You pass in bytes with their arrival times. It ends a frame wherever the line was silent for more than 3.5 character times, checks the frame's last two bytes (Modbus's CRC-16), and hands each good frame to your subscribers. A frame with a pause of more than 1.5 character times in it is discarded, and counted as broken.

## Using it
Add it with `stet add DIR field/framer`, and write `may use tasks` under its entry in your package.stet. It needs that to contain a subscriber's panic.

```stet
import field/framer { Line, TimedByte }

fn main() {
  framer.run(Line { baud: 9600, parity: :even }, (edit bus) => {
    bus.subscribe("log", frame => Console.print("instrument {frame.payload()[0]} spoke"))

    for i, value in framer.with_checksum([17, 3, 0, 0, 0, 1]) {
      bus.push([TimedByte { value, at: i * 1146us }])
    }

    bus.quiet_until(20ms)  // Nothing else has arrived, so the frame has ended.
    Console.print("{bus.counts}")
    for report in bus.reports() {
      if report.last_failure is some(failure) { Log.line("{report.name} failed: {failure}") }
    }
  })
}
```
A byte's time is when its last bit arrived, as a Duration since any one moment, such as `Clock.monotonic() - start`. Bytes with no silence between them arrive one character time apart, so a silence is the time between two arrivals less one character time. The frames are only as good as these times: a USB adapter that holds bytes back for some milliseconds can hide real silences and invent others.

| Call | What it does |
|-|-|
| `framer.run(line, body)` | Lends `body` a framer. A `Line` has `baud`, `data_bits`, `parity` and `stop_bits`, and is 8N1 by default. |
| `subscribe(name, action)` | Runs `action` on each good frame. It may use ports, wait, fail or panic. A frame has `payload()`, `bytes`, `first_at` and `last_at`. |
| `push(batch)` | Takes any number of timed bytes. The last frame stays open, since more of it may come. |
| `quiet_until(now)` | Says that every byte that arrived before `now` has been pushed, which may end the open frame. `deadline()` says when to call it. |
| `finish()` | Ends the open frame, as at the end of a capture. |
| `listen()`, `poll()` | Make those calls for you, from a `Source`. `listen` goes on until it closes or fails, and `poll` reads it once. |
| `counts`, `open_size()` | How many frames were `delivered`, were `broken` or had a `bad_checksum`, and how many bytes are in the open one. |
| `reports()` | How many frames each subscriber handled and failed on, and its last failure. That's the only place where a failure shows, so look at it. |
| `line.timing()` | The character time and the two limits, in whole microseconds. |
| `framer.with_checksum(payload)` | A frame as a sender would put it on the wire. |

Actions count as tasks, so they can't edit your local variables. To keep state, have them call a port whose provider is a `shared type`. A frame has no size limit, so if your line might never go quiet, call `finish()` when `open_size()` gets too large.

demo/main.stet replays a noisy capture. Run it with `stet run demo/main.stet`.

## A live line, and your tests
The package opens no device. Provide its `Source` port for yours: `read(deadline)` returns `:bytes(batch)`, `:quiet(now)` if the deadline passes first, `:closed` or `:failed(reason)`. In a .tests file, `FakeSource` does that with the silences that you choose, and `fail_read(reason)` makes a read fail.

```stet
import field/framer { Counts, FakeSource, Line, Source }

const line = Line { baud: 9600, parity: :even }

test "an instrument that stalls loses one frame" with Source = FakeSource(line) {
  reply = framer.with_checksum([17, 3, 2, 0, 215])
  Source.send(reply[..3])
  Source.pause(2ms)
  Source.send(reply[3..])
  Source.pause(10ms)
  Source.send_frame([17, 3, 2, 0, 216])

  framer.run(line, (edit bus) => {
    bus.listen()
    expect bus.counts == Counts { delivered: 1, broken: 1 }
  })
}
```

## What's proved
- The two limits are 1.5 and 3.5 character times, in whole microseconds. Rounding never breaks or ends a frame at a pause that was within the first, and never joins two frames across a silence that's a microsecond or more over the second.
- However the bytes are batched, each lands in exactly one frame, in order. Frames are cut at the silences over 3.5 character times and nowhere else, and a frame is broken exactly when it has a pause over 1.5. That's for a stream with one `finish`, at its end, and no byte whose time is before an earlier `quiet_until`.
- `quiet_until` ends the open frame from its `deadline()` on, and no sooner.
- Each frame is counted once. The ones that are kept for delivery are exactly those that aren't broken and pass the checksum test, in arrival order. Any payload of a byte or more passes that test after `with_checksum`.
- The scan that takes a gap-free run at a time gives the same frames as a byte-by-byte framer.

## What's only tested
- That the checksum is Modbus's and catches a damaged byte, and the number of bits in a character.
- Delivery: each subscriber gets each kept frame once and in order, whichever of them fail or panic.
- The `Framer` methods that join the proved parts together, `listen`, `poll` and the fake.

The ranges of a `Line`'s numbers are checked as the program runs, where the compiler can't prove them.
