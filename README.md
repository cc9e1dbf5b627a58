# framer
This Stet package finds the frames on a serial line whose messages have no length field and no delimiter, as in Modbus RTU. You pass in bytes with their arrival times. It ends a frame wherever the line goes quiet, checks the frame's checksum, and hands each good frame to your subscribers.

Stet programs can import it, and so can a library that's built for JavaScript. A library that's built for Python, C or Rust can't.

## A first program
With this package in a folder named framer, make a program beside it:

```sh
stet new meter tool empty
cd meter
stet add ../framer field/framer
echo "  may use tasks" >> package.stet
```
The last line lets the package contain a subscriber's panic, and belongs under the package's entry. Put this in src/main.stet:

```stet
import field/framer { Line, TimedByte }

fn main() {
  line = Line { baud: 9600, parity: :even }
  request = framer.with_checksum([17, 3, 0, 0, 0, 1])
  reply = framer.with_checksum([17, 3, 2, 0, 215])
  damaged = reply[..6] + [0]

  framer.run(line, (edit bus) => {
    bus.subscribe("log", frame => {
      Console.print("{frame.bytes.size} bytes for instrument {frame.payload()[0]}")
    })

    var at = 0s
    for bytes in [request, reply, damaged] {
      for value in bytes {
        at += line.timing().character
        bus.push([TimedByte { value, at }])
      }

      at += 10ms  // The line is silent, which ends the frame.
    }

    bus.finish()
    Console.print("{bus.counts}")
    for report in bus.reports() {
      if report.last_failure is some(failure) { Log.line("{report.name} failed: {failure}") }
    }
  })
}
```
Then `stet run` prints this:

```text
8 bytes for instrument 17
7 bytes for instrument 17
Counts { delivered: 2, broken: 0, bad_checksum: 1 }
```
For a longer example, run `stet run demo/main.stet` in the package's folder.

## How frames are found
A byte's time is when its last bit arrived, as a Duration since any one moment, such as `Clock.monotonic() - start`. So the silence between two bytes is the time between them, less one character time.

A silence of over 3.5 character times (the *frame gap*) ends a frame. The frame is then counted in one of three ways:

- It's **broken** if it has a silence of over 1.5 character times (the *pause limit*) inside it.
- Otherwise it has a **bad checksum** if it has under three bytes, if its last two aren't Modbus's CRC-16, or if it's idle noise, which is `ff ff` followed by nothing but `00`s.
- Otherwise it's *good*, and is **delivered**.

The bytes between two such gaps are called a *stretch*, and the last one is *open* until it ends. A stretch is one frame unless you turn on one of two settings, which are described further down. Use a [latency](#a-device-that-holds-bytes-back) if your device hands bytes over late, as a USB adapter does, since that hides real silences and invents others. [Skip a stray `00`](#a-stray-00-in-front-of-a-frame) if a transmitter puts one in front of its frames.

| Call | What it does |
|-|-|
| `framer.run(line, body)` | Lends `body` a framer, and calls `finish()` when `body` returns or fails. To see the last frames in `counts` and `reports()`, call `finish()` yourself first. |
| `Line { baud, data_bits, parity, stop_bits }` | Describes the line, which is 8N1 by default. The checksum needs all 8 data bits. `line.timing()` gives the character time and the two limits. |
| `subscribe(name, action)` | Runs `action` on each good frame. A frame has `payload()`, `bytes`, `first_at` and `last_at`. |
| `push(batch)` | Takes any number of timed bytes. |
| `push_read(bytes, at)` | Takes one read, and gives each byte the time at which that was handed over. |
| `quiet_until(now)` | Says that every byte that arrived before `now` has been pushed, which may end the open stretch. `deadline()` says when to call it. |
| `finish()` | Ends the open stretch, as at the end of a capture. |
| `listen()`, `poll()` | Make those calls for you, from a `Source`. `poll` reads it once, and `listen` goes on until it fails or closes. Its closing ends the open stretch. |
| `counts`, `open_size()` | Say how many frames came to each end, and how many bytes are in the open stretch. |
| `reports()` | Says how many frames each subscriber handled and failed on, and gives its last failure. |
| `framer.with_checksum(payload)` | Returns a frame as a sender would put it on the wire. |

### What to watch for
- **A good frame may not be the one that was sent, so check that a payload has the size and form that you expect.** A `00` just after a frame always passes as part of it, and a frame that has lost a last `00` passes too. Each of the two settings adds rarer cases.
- **A few payloads can't be sent,** because their frames look like idle noise. They are an empty one, `ff`, and `ff ff` with any number of `00`s.
- **A stretch has no size limit.** With no latency, you can call `finish()` when `open_size()` is larger than any frame of yours. With a latency, [don't](#a-line-that-never-goes-quiet).

### Subscribers
An action may use ports, wait, fail or panic. **Its failures only show in `reports()`,** so look there.

Actions count as tasks, so they can't edit your local variables. Keep their state in std's `shared_state`. **A panic in a `shared type`'s `edit self` method ends the whole program,** even if a subscriber called it.

Subscribers take turns, so **one that's stuck holds up the others and the reading of the line.** Limit any wait that could last with `tasks.limit_waits`. After your task is canceled they share five more seconds, and then their waits and file writes fail. If one has to save every frame, do its work inside `tasks.uncanceled`.

### A live line, and your tests
The package opens no device, so provide its `Source` port for yours. `read(deadline)` returns `:bytes(batch)`, `:quiet(now)` if the deadline passes first, `:closed` or `:failed(reason)`. Nothing calls `read` while a subscriber runs, so **take each byte's time as it arrives,** and not as it's read. To look at `reports()` or `open_size()` on a line that stays open, write `while bus.poll() { … }` in place of `listen`.

In a .tests file, `FakeSource` sends bytes with the silences that you choose, and `fail_read(reason)` makes a read fail.

```stet
import field/framer { Counts, FakeSource, Line, Source }

const line = Line { baud: 9600, parity: :even }

test "an instrument that stalls loses one frame" with Source = FakeSource(line) {
  reply = framer.with_checksum([17, 3, 2, 0, 215])
  Source.send(reply[..3])
  Source.pause(2ms)
  Source.send(reply[3..])
  Source.pause(10ms)
  Source.send_frame([17, 3, 2, 0, 216])

  framer.run(line, (edit bus) => {
    bus.listen()
    expect bus.counts == Counts { delivered: 1, broken: 1 }
  })
}
```

## A device that holds bytes back
An adapter hands over several bytes at once, and late. Set the line's `latency` to the longest that it holds any byte, from `0s` (the default) to `1s`, as in `Line { baud: 9600, latency: 20ms }`. Then give each byte the time of its read, as `push_read` does. In a test, `FakeSource(line, period: 16ms)` plays such an adapter, with a read at each multiple of the period in which bytes have arrived.

The pause limit, the frame gap and the `deadline()` each grow by the latency. A stretch can then hold several frames, which the package cuts apart by their checksums when it ends.

A silence is *doubtful* if it plus the latency is over 3.5 character times, so that it may really have ended a frame. A *way* divides all of a stretch, at doubtful silences, into one or more good frames of at most 256 bytes. Each way that only joins frames of another is set aside. If exactly one way is left, its frames are delivered, even if the stretch is good as a whole. Otherwise the stretch is judged as one frame, however long it is.

### Choosing a latency
Count from a byte's last bit to the moment that you take its read's time, including the driver and any wait for your program to run. **With too small a latency, frames are still broken or cut in two, and lost.** But the costs below grow with it, so choose the smallest that your device keeps to. These figures weren't measured, since the package hasn't been tried on real hardware.

- **For a USB adapter,** take its latency timer, and add 1 ms for USB's polling and a few for your system. For the 16 ms that FTDI's chips start with, try `20ms`. If you can turn the timer down to 1 ms, do, and try `5ms`.
- **For a UART with a receive buffer,** add its trigger level to its timeout, both in character times, and then add your system's delay. A 16550's timeout is 4, so a level of 8 at 9,600 baud 8E1 needs about `14ms`. If senders may pause inside a frame, count 2.5 character times for each byte of the level, which gives about `28ms`.

### What a latency costs
- **Frames come later,** since nothing in a stretch is delivered or counted until it ends.
- **A short pause can go unseen,** if it's within the wider pause limit.
- **A damaged frame takes the rest of its stretch with it,** and they all count as one discarded frame. So does a frame of over 256 bytes that shares its stretch. A stretch with two ways left is lost too, even with no noise, unless it's good as a whole.
- **A frame whose own bytes are several good frames may be cut into them.** That's very unlikely by chance, but a payload that carries other frames can do it. Noise can also, rarely, get a frame cut into parts that pass.
- **Frames can be delivered joined,** if they pass the checksum together and there isn't exactly one way left. That takes a way that cuts inside a frame, or a fault such as noise, a frame of over 256 bytes or too small a latency.
- **Cutting takes memory and time.** Each byte of a stretch takes about 25 bytes of memory with frames of about 8 bytes, and about 45 with frames of 3 bytes. Each is looked at up to about 256 times.

### A line that never goes quiet
If the latency hides every silence on a busy line, the open stretch grows and nothing is delivered. Don't cure that with `finish()`, unless you'd rather lose frames than run out of memory, since you can't tell whether you're between frames. **With a latency, finishing or starting to listen inside a frame loses that whole stretch,** which counts as one discarded frame. After such a `finish()`, the next stretch begins inside a frame, and is lost too.

A silence on the wire is sure to end a stretch if it's over 3.5 character times plus twice the latency. So either of these works, with figures for 9,600 baud 8E1:

- Use a latency that's small enough for the line's own silences, if your device keeps within it. Frames that are 5 ms apart allow `494us`, and frames that are 20 ms apart allow nearly `8ms`.
- Have the master leave such a silence now and then, as after each round of polls. With a latency of `20ms`, that takes 44,011 µs or more.

## A stray 00 in front of a frame
On an RS-485 line with weak biasing, a transmitter that switches on can put a `00` just before its frame, and the two are discarded together. If a capture shows that, write `Line { baud: 9600, skips_stray_zero: true }`. Otherwise leave the setting off. Proper biasing is the real cure.

A stray `00` at the start of a stretch then counts as a frame with a bad checksum, so you still see the noise. The rest is judged as if it had come alone, and the silence after the `00` breaks nothing. Stretches end where they did, and `open_size()` includes the `00` until then.

A good frame can begin with `00` too, as a Modbus broadcast does. So a `00` is only *stray* if its stretch is no good as a whole, and has no way with the `00` left in. A broadcast is still delivered, with or without a stray `00` in front. **A damaged broadcast counts as two frames, and can, rarely, pass without its `00`.**

The setting keeps each open byte's time, as a latency does, which takes about 12 bytes of memory for each. With a latency too, a stretch that begins with `00` may be searched twice.

It doesn't cure these:
- **Any other noise in front of a frame,** such as `ff` or a second `00`, still loses the frame. Noise inside a frame or after it isn't skipped either.
- **A `00` that doesn't start a stretch** isn't skipped. With no latency, one that comes within the frame gap of the frame before joins the two, and both are lost. With a latency, a reply often shares a stretch with its request. Its `00` is then delivered on the end of the request, or the whole stretch is lost if the silence before the `00` is over the pause limit.
- **A `00` that passes the checksum by chance,** along with frames that a latency has joined to it, is delivered as a broadcast. That can't happen with one frame and no latency.

## What's proved
These hold for the `Framer` that you call, after any calls in any order, with any times. The claims are in framer.stet, timing.stet, checksum.stet, tally.stet, splitter.stet and proved/, and framing/ defines their terms.

- **No byte is lost.** Each byte that you push is in exactly one counted frame or in the open stretch, in order, and `open_size()` is the number in that stretch. None is left open when `run` returns or fails. `push_read` pushes each of its bytes with the read's time.
- **The limits are right.** They are 1.5 and 3.5 character times, each plus the latency, and a character includes its start, parity and stop bits. Rounding never takes a silence that's within a limit to be over it, and never overlooks one that's over by a microsecond or more.
- **Stretches end where they should,** however the bytes are batched. That's at each silence over the frame gap, each `finish` and each `quiet_until` from the `deadline()` on, and nowhere else. If you only `finish` at the end, and each `quiet_until` is true, that's just at those silences. Scanning a run of bytes at a time gives the same stretches as scanning them one by one.
- **Each frame that has ended is counted once,** as described above, so idle noise is never delivered. A good frame between two frame gaps is delivered once it has ended, unless your own call ended a stretch inside it. With a latency, one whose own bytes are several good frames may be delivered as those.
- **The checksum is the CRC-16 that checksum.stet defines a bit at a time.** Every payload that can be sent passes after `with_checksum`, and a good frame with any one byte damaged no longer passes as a whole.
- **Each subscriber is offered exactly the good frames that ended after it subscribed,** each once and in order, however often it or any other has failed. Its report counts each offer as handled or failed, and has the last failure.
- **`poll` and `listen` push every byte that they read,** in order. They only call `finish` when the source closes and `quiet_until` when it reports quiet, and only fail when a read does. `poll` reads once, with the current `deadline()`, and a failed read leaves the open stretch and the counts as they were.
- **If exactly one way is left, the stretch is cut that way,** and each frame has the times of its own first and last bytes. Any other stretch is one frame, unless a stray `00` is skipped. With no latency, nothing but a stray `00` is ever cut off.
- **A stray `00` is skipped exactly as described above,** so skipping never costs a frame that would have been delivered. With the setting on and no latency, a good frame with one `00` in front is delivered with its own bytes and times, if the two are a stretch.
- **If your device keeps within its latency,** a silence on the wire of over 3.5 character times plus twice the latency ends a stretch.
- **On a line with no noise, a stretch's frames are delivered just as they were sent,** however the reads fall, unless some way cuts inside one of them. Even then, no frame is cut in two unless its own bytes are several good frames. This needs all of these:
  - Every byte belongs to a good frame of at most 256 bytes, so there's no stray `00`, and senders keep to the line's own limits in whole microseconds.
  - Your device keeps within its latency.
  - Each `quiet_until` is true, and you only `finish`, or leave `run`, between frames.

The proofs take your times, your latency and std's claims as true. They don't say that a call ends, or that a good frame is one that was sent on a noisy line. They use this package's own subscribers and sources, so to rely on one in a proof of yours, put a claim on your function that makes the calls. The ranges of a `Line`'s numbers, and the counts' overflow, are checked as the program runs where the compiler can't prove them.

## What's only tested
- Ordinary polls get through with a latency. How often a way cuts inside a frame depends on the frames' data and sizes, and isn't proved.
- `run` makes its framer for your `Line`, and `subscribe` stores your action and keeps its failure's message.
- Each offer does start the action, even after a cancel or a deadline, and a panic ends only that one call, outside a `shared type`'s edit.
- Subscribers take their turns in the order that they subscribed, each frame before the next.
- The checksum's definition gives Modbus's published values.
- A failed read gives the right `ReadError`, and the fake behaves as described.
- The time taken grows in step with the bytes. test/large_captures.stet runs a million frames, one frame of 64 MB and stretches of 140,000 frames through the built package.

tests/model.tests also compares a `Framer` with a slow model of the rules, over generated calls, with several latencies and with `skips_stray_zero` on and off.
