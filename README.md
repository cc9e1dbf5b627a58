# framer
A Stet package for serial lines whose frames have no length field and no delimiter, as in Modbus RTU. You pass in bytes with their arrival times. It ends a frame wherever the line was silent for more than 3.5 character times, checks the frame's last two bytes (Modbus's CRC-16), and hands each good frame to your subscribers. A frame with a pause of more than 1.5 character times in it is discarded, and counted as broken.

## Using it
Add it with `stet add DIR field/framer`, and write `may use tasks` under its entry in your package.stet. It needs that to contain a subscriber's panic.

```stet
import field/framer { Line, TimedByte }

fn main() {
  framer.run(Line { baud: 9600, parity: :even }, (edit bus) => {
    bus.subscribe("log", frame => Console.print("instrument {frame.payload()[0]} spoke"))

    for i, value in framer.with_checksum([17, 3, 0, 0, 0, 1]) {
      bus.push([TimedByte { value, at: i * 1146us }])
    }

    bus.quiet_until(20ms)  // Nothing else has arrived, so the frame has ended.
    Console.print("{bus.counts}")
    for report in bus.reports() {
      if report.last_failure is some(failure) { Log.line("{report.name} failed: {failure}") }
    }
  })
}
```
A byte's time is when its last bit arrived, as a Duration since any one moment, such as `Clock.monotonic() - start`. Bytes with no silence between them arrive one character time apart, so a silence is the time between two arrivals less one character time. The frames are only as good as these times: a USB adapter that holds bytes back for some milliseconds can hide real silences and invent others.

| Call | What it does |
|-|-|
| `framer.run(line, body)` | Lends `body` a framer, and calls `finish()` when `body` returns or fails. To see that last frame in `counts` and `reports()`, call `finish()` yourself first. A `Line` has `baud`, `data_bits`, `parity` and `stop_bits`, and is 8N1 by default. The checksum needs all 8 data bits. |
| `subscribe(name, action)` | Runs `action` on each good frame. It may use ports, wait, fail or panic. A frame has `payload()`, `bytes`, `first_at` and `last_at`. |
| `push(batch)` | Takes any number of timed bytes. The last frame stays open, since more of it may come. |
| `quiet_until(now)` | Says that every byte that arrived before `now` has been pushed, which may end the open frame. `deadline()` says when to call it. |
| `finish()` | Ends the open frame, as at the end of a capture. |
| `listen()`, `poll()` | Make those calls for you, from a `Source`. `listen` goes on until it closes or fails, and `poll` reads it once. |
| `counts`, `open_size()` | How many frames were `delivered`, were `broken` or had a `bad_checksum`, and how many bytes are in the open one. |
| `reports()` | How many frames each subscriber handled and failed on, and its last failure. That's the only place where a failure shows, so look at it. |
| `line.timing()` | The character time and the two limits, in whole microseconds. |
| `framer.with_checksum(payload)` | A frame as a sender would put it on the wire. |

Actions count as tasks, so they can't edit your local variables. Keep their state in std's `shared_state`. A panic in a `shared type`'s `edit self` method ends the whole program, even if a subscriber called it.

Subscribers take turns, so put a time limit on any wait that could last, with `tasks.limit_waits`. After your task is canceled they share five more seconds, and then their waits and file writes fail. If one has to save every frame, do its work inside `tasks.uncanceled`.

A frame has no size limit, so if your line might never go quiet, call `finish()` when `open_size()` gets too large.

demo/main.stet replays a noisy capture. Run it with `stet run demo/main.stet`.

## A live line, and your tests
The package opens no device. Provide its `Source` port for yours: `read(deadline)` returns `:bytes(batch)`, `:quiet(now)` if the deadline passes first, `:closed` or `:failed(reason)`. Nothing calls `read` while a subscriber runs, so take each byte's time as it arrives, and not as it's read. To look at `reports()` or `open_size()` on a line that stays open, write `while bus.poll() { … }` in place of `listen`.

In a .tests file, `FakeSource` does that with the silences that you choose, and `fail_read(reason)` makes a read fail.

```stet
import field/framer { Counts, FakeSource, Line, Source }

const line = Line { baud: 9600, parity: :even }

test "an instrument that stalls loses one frame" with Source = FakeSource(line) {
  reply = framer.with_checksum([17, 3, 2, 0, 215])
  Source.send(reply[..3])
  Source.pause(2ms)
  Source.send(reply[3..])
  Source.pause(10ms)
  Source.send_frame([17, 3, 2, 0, 216])

  framer.run(line, (edit bus) => {
    bus.listen()
    expect bus.counts == Counts { delivered: 1, broken: 1 }
  })
}
```

## What's proved
These are about the `Framer` that you call, after any calls in any order, with any times. The claims are in framer.stet and proved.stet, and framing.stet defines their terms.

- **The limits.** A character has a start bit, its data bits, a bit for any kind of parity, and its stop bits. The two limits are 1.5 and 3.5 character times, in whole microseconds. Rounding never takes a silence that's within a limit to be over it, and never overlooks one that's over by a microsecond or more.
- **No byte is lost.** Each byte that you push is in exactly one counted frame or in the open one, in order, and `open_size()` is the number in the open one. That includes a `finish` in the middle of a stream, and a byte whose time is before an earlier `quiet_until`. When `run` returns or fails, no byte is left in an open frame.
- **Where frames end.** However the bytes are batched, frames are cut at each silence over 3.5 character times, at each `finish`, at each `quiet_until` from the `deadline()` on, and nowhere else. If you only `finish` at the end, and each `quiet_until` is true, that's just at those silences. A frame is broken exactly when it has a pause over 1.5.
- **The counts.** Each frame that has ended is counted once: as broken, or else as failing its checksum, or else as delivered. One that was sent properly, between two long silences, is delivered once it has ended, unless your own call cut it up.
- **The checksum** is Modbus's CRC-16, as checksum.stet defines it a bit at a time. Any payload of a byte or more passes after `with_checksum`, and damage to any one byte of a good frame fails.
- **Delivery.** Each subscriber is offered exactly the good frames that ended after it subscribed, each once and in order, however often it or any other has failed. Its report counts each offer as handled or failed, and has the last failure.
- **Reading a `Source`.** `poll` and `listen` push every byte that they read, in order. They only call `finish` when it closes and `quiet_until` when it reports quiet, and only fail when a read does. `poll` reads once, with the current `deadline()`, and a failed read leaves the open frame and the counts as they were.
- The scan that takes a gap-free run at a time gives the same frames as a byte-by-byte framer.

### Where the proofs stop
- They're about calls that return or fail. They don't say that a call ends, so a subscriber that never returns holds up all the rest.
- An offer is one isolated call of the stored action, which either gives the action's answer or is stopped and counts as a failure. That the call does start, even in a canceled task, is only tested.
- They take std's claims as given, including those on its CRC tables. They're proved with this package's own subscribers and sources, so to rely on one in a proof of yours, put a claim on your function that makes the calls.
- They take the bytes' times as true. The package hasn't been tried on real hardware.

## What's only tested
- That `run` makes its framer for your `Line`, and that `subscribe` stores your action and keeps its failure's message.
- That a panic ends only one call of one action, unless it's in a `shared type`'s edit, and that frames are still offered after a cancel or a deadline.
- That subscribers take their turns in the order that they subscribed, each frame before the next.
- That checksum.stet's definition gives Modbus's published values.
- Which `ReadError` a failed read gives, and the fake.
- Speed: test/large_captures.stet runs a million frames, and one of 64 MB, through the built package.

tests/model.tests also compares a `Framer` with a slow model of SPEC.md, over generated calls.

The ranges of a `Line`'s numbers, and the counts' overflow, are checked as the program runs, where the compiler can't prove them.
