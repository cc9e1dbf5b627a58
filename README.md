# framer
A Stet package for serial lines whose frames have no length field and no delimiter, as in Modbus RTU. You pass in bytes with their arrival times. It ends a frame wherever the line was silent for more than 3.5 character times, checks the frame's last two bytes (Modbus's CRC-16), and hands each good frame to your subscribers. A frame with a pause of more than 1.5 character times in it is discarded, and counted as broken. If your device holds bytes back, give the line a latency, which widens both limits and lets the package cut apart frames that came together. If a transmitter puts a stray `00` in front of its frames, the line can [skip it](#a-stray-00-in-front-of-a-frame).

## Using it
Add it with `stet add DIR field/framer`, and write `may use tasks` under its entry in your package.stet. It needs that to contain a subscriber's panic.

```stet
import field/framer { Line, TimedByte }

fn main() {
  framer.run(Line { baud: 9600, parity: :even }, (edit bus) => {
    bus.subscribe("log", frame => Console.print("instrument {frame.payload()[0]} spoke"))

    for i, value in framer.with_checksum([17, 3, 0, 0, 0, 1]) {
      bus.push([TimedByte { value, at: i * 1146us }])
    }

    bus.quiet_until(20ms)  // Nothing else has arrived, so the frame has ended.
    Console.print("{bus.counts}")
    for report in bus.reports() {
      if report.last_failure is some(failure) { Log.line("{report.name} failed: {failure}") }
    }
  })
}
```
A byte's time is when its last bit arrived, as a Duration since any one moment, such as `Clock.monotonic() - start`. Bytes with no silence between them arrive one character time apart, so a silence is the time between two arrivals less one character time. The frames are only as good as these times: a USB adapter that holds bytes back for some milliseconds can hide real silences and invent others. For such a device, see [below](#a-device-that-holds-bytes-back).

A *stretch* is the bytes between two silences over the frame gap. With no latency, that's one frame, apart from a stray `00` that's skipped.

| Call | What it does |
|-|-|
| `framer.run(line, body)` | Lends `body` a framer, and calls `finish()` when `body` returns or fails. To see the last frames in `counts` and `reports()`, call `finish()` yourself first. A `Line` has `baud`, `data_bits`, `parity` and `stop_bits`, and is 8N1 by default. Its `latency` is from `0s`, the default, to `1s`, and `skips_stray_zero` is off by default. The checksum needs all 8 data bits. |
| `subscribe(name, action)` | Runs `action` on each good frame. It may use ports, wait, fail or panic. A frame has `payload()`, `bytes`, `first_at` and `last_at`. |
| `push(batch)` | Takes any number of timed bytes. The last stretch stays open, since more of it may come. |
| `push_read(bytes, at)` | Takes one read, and gives each byte the time at which that was handed over. |
| `quiet_until(now)` | Says that every byte that arrived before `now` has been pushed, which may end the open stretch. `deadline()` says when to call it. |
| `finish()` | Ends the open stretch, as at the end of a capture. |
| `listen()`, `poll()` | Make those calls for you, from a `Source`. `listen` goes on until it closes or fails, and `poll` reads it once. |
| `counts`, `open_size()` | How many frames were `delivered`, were `broken` or had a `bad_checksum`, and how many bytes are in the open stretch. |
| `reports()` | How many frames each subscriber handled and failed on, and its last failure. That's the only place where a failure shows, so look at it. |
| `line.timing()` | The character time and the two limits, in whole microseconds. Both limits include the latency. |
| `framer.with_checksum(payload)` | A frame as a sender would put it on the wire. A few payloads can't be sent, as below. |

Noise on an idle line looks like `ff ff` followed by nothing but `00`s. That's never a good frame, and counts as failing its checksum unless it's broken. So **the payloads that give those bytes can't be sent properly:** an empty one, `ff`, and `ff ff` with any number of `00`s.

Actions count as tasks, so they can't edit your local variables. Keep their state in std's `shared_state`. A panic in a `shared type`'s `edit self` method ends the whole program, even if a subscriber called it.

Subscribers take turns, so put a time limit on any wait that could last, with `tasks.limit_waits`. After your task is canceled they share five more seconds, and then their waits and file writes fail. If one has to save every frame, do its work inside `tasks.uncanceled`.

A stretch has no size limit. With no latency, one that's longer than any frame of yours is no use, so you can call `finish()` when `open_size()` gets too large. **With a latency, that loses good frames,** so see [below](#a-line-that-never-goes-quiet).

demo/main.stet replays a noisy capture. Run it with `stet run demo/main.stet`.

## A device that holds bytes back
A real adapter hands over several bytes at once, late, with one time. Pass in each read as it comes, and set the line's `latency` to the longest that your device holds any byte.

```stet
import field/framer { Line }

fn main() {
  framer.run(Line { baud: 9600, parity: :even, latency: 20ms }, (edit bus) => {
    bus.subscribe("log", frame => Console.print("{frame.bytes.size} bytes by {frame.last_at}"))
    bytes = framer.with_checksum([17, 3, 0, 0, 0, 1]) + framer.with_checksum([17, 3, 2, 0, 215])
    bus.push_read(bytes[..10], at: 16ms)
    bus.push_read(bytes[10..], at: 32ms)
  })
}
```
The pause limit, the frame gap and the `deadline()` each grow by the latency, and nothing in a stretch is delivered or counted until it ends. A silence in it is *doubtful* if it plus the latency is over 3.5 character times, so that it may really have ended a frame. A frame is *good* if it has at least three bytes, a right checksum and no silence over the wider pause limit, and isn't idle noise. A *way* divides all of a stretch, at doubtful silences, into one or more good frames of at most 256 bytes. When a stretch ends:

1. Each way that only joins frames of another way is set aside.
2. If exactly one way is left, its frames are delivered in order, even if the stretch is good as a whole.
3. Otherwise the stretch is one frame, however long, unless a stray `00` is skipped. That's delivered if it's good. If not, it's broken if it has a silence over the wider pause limit, and else it has failed on its checksum.

### Choosing a latency
Count from a byte's last bit to the moment that you take its read's time. That includes the driver, and any wait for your program to run.

- **A USB adapter** sends what it has when its latency timer runs out. Take the timer, and add 1 ms for USB's polling and a few for your system. For the 16 ms that FTDI's chips start with, try `20ms`. If you can turn the timer down to 1 ms, do, and try `5ms`.
- **A UART with a receive buffer** hands its bytes over when they reach a trigger level, or when none has come for a timeout, which is 4 character times on a 16550. So its first byte can wait for all the others. If your senders never pause inside a frame, take the trigger level plus the timeout, in character times. For a level of 8 at 9,600 baud 8E1, that's (8 + 4) × 1,146 µs, or about `14ms`. If they may pause, count 2.5 character times for each byte of the level, which gives about `28ms`. Add your system's delay to either.

With too small a latency, frames are still broken or cut in two, and lost. Choose the smallest that your device keeps to, since all of these costs grow with it.

### What it costs
- **A short pause can go unseen.** A frame in which the sender stalled is delivered if its checksum is right, unless the silence is over the wider pause limit.
- **A damaged frame takes the rest of its stretch with it,** and they all count as one discarded frame. So does a frame of over 256 bytes that shares its stretch, and a stretch with two ways left is lost too, unless it passes the checksum as a whole.
- **A line that's never quiet for long enough delivers nothing until it is.** It takes a silence of over 3.5 character times plus the latency, between reads, so every frame comes later too.
- **A frame whose own bytes are several good frames, end to end, may be cut into them,** since it can't be told from them. That takes a right checksum in the data at each cut, so it's very unlikely by chance, but a payload that carries other frames can do it.
- **Frames can still be delivered joined,** if they pass the checksum together and there isn't exactly one way left. That takes a way that cuts inside a frame, or a fault such as noise, a frame of over 256 bytes or too small a latency. **A stray `00` after a good frame always passes,** and is delivered as part of it. So check that a payload has the size that you expect.
- A stretch takes about 25 bytes of memory for each of its own while it's cut up, and each byte is looked at up to about 256 times.

### A line that never goes quiet
If the latency hides every silence on a busy line, the open stretch grows and nothing is delivered. Don't cure that with `finish()`, since you can't tell whether you're between frames. **With a latency, finishing or starting to listen inside a frame loses that whole stretch,** and however many good frames it held, it counts as one discarded frame. After such a `finish()`, the next stretch begins inside a frame, and is lost too. So keep that for when you'd rather lose the frames than run out of memory.

A silence on the wire is sure to end a stretch if it's over 3.5 character times plus twice the latency, since the bytes before it may be handed over late and those after it at once. So either of these works:

- **A latency that's small enough for the line's own silences.** At 9,600 baud 8E1, frames that are 5 ms apart allow `494us`, and 20 ms apart, nearly `8ms`. Your device has to keep within it.
- **A master that now and then leaves such a silence,** as after each round of polls. On that line, with a latency of `20ms`, it takes 44,011 µs or more. A stretch then holds at most one round.

## A stray 00 in front of a frame
On an RS-485 line with weak biasing, a transmitter that switches on can put a `00` on the wire just before its frame, and the two are discarded together. Turn on `skips_stray_zero` if an instrument's frames keep failing their checksums or breaking, and a capture shows one `00` in front of them. Otherwise leave it off. Proper biasing is the real cure.

```stet
import field/framer { Line }

fn main() {
  framer.run(Line { baud: 9600, parity: :even, skips_stray_zero: true }, (edit bus) => {
    bus.push_read(concat([[0], framer.with_checksum([17, 3, 2, 0, 215])]), at: 0s)
    bus.finish()
    Console.print("{bus.counts}")  // One frame is delivered, and the 00 fails on its checksum.
  })
}
```
A stray `00` at the start of a stretch is then a frame of its own. It counts in `bad_checksum`, so you still see the noise. The rest is judged as if it had come alone, with or without a latency, and the silence after the `00` breaks nothing. Stretches end where they did, and `open_size()` includes the `00` until then.

A good frame can begin with `00` too, as a Modbus broadcast does. So a `00` is only *stray* if its stretch is no good as a whole, and there's no way at all to cut that into good frames with the `00` left in. A broadcast is still delivered, with or without a stray `00` in front, but a damaged one counts as two frames.

With the setting on, the framer keeps each open byte's time, as it does with a latency. That takes about 12 bytes of memory for each byte of a stretch. With a latency too, a stretch that begins with `00` may be searched for cuts twice.

### What it doesn't cure
- **Any other noise in front of a frame,** such as `ff`, or a second `00`. The frame is lost.
- **Noise inside a frame or after it.** A `00` just after a good frame is still delivered as part of it.
- **A `00` that doesn't start a stretch.** With no latency, one that comes within the frame gap of the frame before joins the two, and both are lost. With a latency, a reply often shares a stretch with its request. Its `00` is then delivered on the end of the request, or the whole stretch is lost if the silence before the `00` is over the wider pause limit.
- **A `00` that passes the checksum by chance,** along with frames that a latency has joined to it. That looks like a broadcast, and is delivered as one. It can't happen with one frame and no latency.

## A live line, and your tests
The package opens no device. Provide its `Source` port for yours: `read(deadline)` returns `:bytes(batch)`, `:quiet(now)` if the deadline passes first, `:closed` or `:failed(reason)`. Nothing calls `read` while a subscriber runs, so take each byte's time as it arrives, and not as it's read. If your device hands over several bytes at once, give each the time of that read, as in `bytes.map(value => TimedByte { value, at })`. To look at `reports()` or `open_size()` on a line that stays open, write `while bus.poll() { … }` in place of `listen`.

In a .tests file, `FakeSource` does that with the silences that you choose, and `fail_read(reason)` makes a read fail. `FakeSource(line, period: 16ms)` plays an adapter: at each multiple of the period, one read returns the bytes that have arrived since the last, if there are any.

```stet
import field/framer { Counts, FakeSource, Line, Source }

const line = Line { baud: 9600, parity: :even }

test "an instrument that stalls loses one frame" with Source = FakeSource(line) {
  reply = framer.with_checksum([17, 3, 2, 0, 215])
  Source.send(reply[..3])
  Source.pause(2ms)
  Source.send(reply[3..])
  Source.pause(10ms)
  Source.send_frame([17, 3, 2, 0, 216])

  framer.run(line, (edit bus) => {
    bus.listen()
    expect bus.counts == Counts { delivered: 1, broken: 1 }
  })
}
```

## What's proved
These are about the `Framer` that you call, after any calls in any order, with any times. The claims are in framer.stet and proved/, and framing/ defines their terms.

- **The limits.** A character has a start bit, its data bits, a bit for any kind of parity, and its stop bits. The two limits are 1.5 and 3.5 character times, each plus the latency, in whole microseconds. Rounding never takes a silence that's within a limit to be over it, and never overlooks one that's over by a microsecond or more.
- **No byte is lost.** Each byte that you push is in exactly one counted frame or in the open stretch, in order, and `open_size()` is the number in that stretch. That includes a `finish` in the middle of a stream, and a byte whose time is before an earlier `quiet_until`. When `run` returns or fails, no byte is left in an open stretch. `push_read` pushes each of its bytes with the read's time.
- **Where stretches end.** However the bytes are batched, a stretch ends at each silence over the frame gap, at each `finish`, at each `quiet_until` from the `deadline()` on, and nowhere else. If you only `finish` at the end, and each `quiet_until` is true, that's just at those silences. If your device keeps within its latency, a silence on the wire of over 3.5 character times plus twice the latency is always one of them.
- **Where frames end.** A stretch is cut up if exactly one way is left once those that only join another's frames are set aside, as [described above](#a-device-that-holds-bytes-back). Each has the times of its own first and last bytes. Unless a stray `00` is skipped, any other stretch is one frame, which is broken exactly when it has a silence over the pause limit. With no latency, nothing but a stray `00` is ever cut off.
- **A stray `00`** is skipped exactly when the setting is on, and it's the first of several bytes in a stretch that's no good as a whole and has no way to be cut up. So skipping never costs a frame that would have been delivered. The `00` fails on its checksum, and the rest is judged as a stretch of its own, with nothing more skipped. With the setting on and no latency, a good frame with one `00` in front is delivered with its own bytes and times, if the two are a stretch.
- **On a line with no noise, a stretch's frames are delivered just as they were sent,** whatever their sizes, unless some way cuts inside one of them. Even then, **no frame is cut in two** unless its own bytes are several good frames. Both hold however the reads fall, and with `skips_stray_zero` on or off. A stray `00` counts as noise here. The proofs need all of these:
  - Every byte belongs to a frame of at most 256 bytes with a right checksum, which isn't idle noise, and senders keep to the limits in whole microseconds.
  - Your device keeps within its latency.
  - Each `quiet_until` is true, and you only `finish`, or leave `run`, between frames.
- **The counts.** Each frame that has ended is counted once: as broken, or else as failing its checksum, or else as delivered. A good one between two silences over the frame gap is delivered once it has ended, unless your own call cut it up. With a latency, one whose own bytes are several good frames may be delivered as those.
- **The checksum** is Modbus's CRC-16, as checksum.stet defines it a bit at a time. A payload passes after `with_checksum` unless it's empty, `ff`, or `ff ff` and any number of `00`s, and a good frame with any one byte damaged no longer passes as a whole.
- **Idle noise,** `ff ff` followed by nothing but `00`s, is never handed to a subscriber as a frame.
- **Delivery.** Each subscriber is offered exactly the good frames that ended after it subscribed, each once and in order, however often it or any other has failed. Its report counts each offer as handled or failed, and has the last failure.
- **Reading a `Source`.** `poll` and `listen` push every byte that they read, in order. They only call `finish` when it closes and `quiet_until` when it reports quiet, and only fail when a read does. `poll` reads once, with the current `deadline()`, and a failed read leaves the open stretch and the counts as they were.
- The scan that takes a gap-free run at a time gives the same stretches as a byte-by-byte framer.

### Where the proofs stop
- **They don't say that a delivered frame is one that was sent,** only that it's good. A `00` after a frame passes as part of it, and a frame that has lost a last `00` passes too. With a latency, frames can be delivered joined, and noise can, rarely, get one cut into parts that pass. With `skips_stray_zero`, a damaged broadcast can, rarely, pass without its `00`. So check that a payload has the size and form that you expect.
- **They don't say how often a way cuts inside a frame.** That depends on the frames' data as well as their sizes, and the stretch can then be lost with no noise at all. That ordinary polls get through is only tested.
- They're about calls that return or fail. They don't say that a call ends, so a subscriber that never returns holds up all the rest.
- An offer is one isolated call of the stored action, which either gives the action's answer or is stopped and counts as a failure. That the call does start, even in a canceled task, is only tested.
- They take std's claims as given, including those on its CRC tables. They're proved with this package's own subscribers and sources, so to rely on one in a proof of yours, put a claim on your function that makes the calls.
- They take the bytes' times and your latency as true. The package hasn't been tried on real hardware, so the latencies that are suggested above weren't measured.

## What's only tested
- That `run` makes its framer for your `Line`, and that `subscribe` stores your action and keeps its failure's message.
- That a panic ends only one call of one action, unless it's in a `shared type`'s edit, and that frames are still offered after a cancel or a deadline.
- That subscribers take their turns in the order that they subscribed, each frame before the next.
- That checksum.stet's definition gives Modbus's published values.
- Which `ReadError` a failed read gives, and the fake.
- Speed: test/large_captures.stet runs a million frames, one of 64 MB, and long stretches, including some of 140,000 frames, through the built package, and the like with stray `00`s. That the time grows in step with the bytes isn't proved.

tests/model.tests also compares a `Framer` with a slow model of SPEC.md and NOTES.md, over generated calls and several latencies, with `skips_stray_zero` on and off.

The ranges of a `Line`'s numbers, and the counts' overflow, are checked as the program runs, where the compiler can't prove them.
