# Reviews

## 2027-01-07, at c8a0dcb
**No bug found.** There are some gaps for the owner to decide, below.

### What I tried
All of it went through a separate program that had added the package.
- 30,000 generated runs of pushes, reads, reports of quiet and finishes, against a model that I wrote from the tickets and NOTES.md. They covered every format, baud rates from 1 to the largest, latencies up to 1 s, stray `00`s, silences on both sides of each limit, and times that tie or go backward. Frames, times, counts, open sizes and deadlines all agreed. The two ends of a Duration's range did no harm either.
- Subscribers that fail, panic 200,000 times, overflow the stack, run out of memory, wait 6 s or run a framer of their own, and 100,000 subscribers at once. None stopped the next. After a deadline and a stuck subscriber, one in `tasks.uncanceled` still saved all 1,500 frames.
- A deadline during `listen`, and failed reads inside frames on a fake with a period. No byte was lost.
- Six kinds of awkward stretch, at 1 MB and 8 MB. The time grew about in step, at up to 1.5 s a MB.
- README.md's four samples, which work.

### For the owner to decide
Each of these follows from a rule in a ticket or NOTES.md, but could hurt a user. The worst is first. The line is 9,600 baud 8E1, P is `11 03 00 00 00 01 86 9a`, and R is `11 03 02 00 d7 39 d9`.

1. **With a latency, ordinary polling of four registers can lose every frame.** Set a latency of 20 ms, and a fake's period to 16 ms. Send `11 03 00 00 00 04 46 99` and its reply `11 03 08 00 01 00 02 00 03 00 04 59 d4` in turn, 5 ms apart. Six polls deliver 12 frames. Seven, or a hundred, deliver none, and count as one bad checksum, though nothing was damaged. Any six pairs of a 13-byte and then an 8-byte frame pass the checksum together, whatever they hold, so there's always a second way to cut. If the stretch is just those six pairs, they're delivered as one frame of 126 bytes. Long stretches of mixed sizes are lost too: with replies of 1 to 20 registers at random, 4 of 100 stretches of 200 frames didn't come out as sent, and 28 of 100 of 2,000 frames. Is it still right to discard a stretch whose second way only joins the first way's frames?
2. **With a latency, `skips_stray_zero` misses a reply that shares a stretch with its request.** One read of P, `00` and R delivers P with the `00` on its end, so its payload gains the byte `86`, and no noise is counted. The ticket's case 5 asks for this, but it will be the usual case behind a USB adapter.
3. **With `skips_stray_zero`, a broadcast with one damaged byte can be delivered as a frame that nobody sent.** No latency is needed. Send `00 10 00 01 00 08 10 00 01 00 02 00 03 00 04 00 05 00 06 00 07 00 08 7f 41`, with its 22nd byte changed from `00` to `3f`. All but the leading `00` is delivered, as a frame for instrument 16. With the setting off it's discarded. Of the 65,280 ways to damage one byte of a 256-byte broadcast, two get through, whatever it holds: the 22nd byte xor `3f`, and the 90th xor `17`. Rule 12 requires this, since the bytes are also a good frame after a stray `00`.
4. **With a latency, noise can get a frame cut in two, and both parts delivered.** Each of these takes a 1 in 65,536 chance in the data, and nothing is counted as discarded. The latency is 20 ms, and each is one read.
   - `00`, then the good frame `11 03 0a 00 01 00 02 00 03 00 04 22 52 a8 ea`, then P, with `skips_stray_zero` on or off. It delivers `00 11 … 22 52`, and then `a8 ea` joined to P.
   - `11 03 0a 00 01 00 45 12 03 00 04 00 05 c5 c2`, with `c5` damaged to `e1`. It delivers the first 8 bytes and then the last 7. With no latency it's discarded.
5. **With a latency, some sizes are always joined.** P, any frame of 112 bytes, P and R in one read are delivered as one frame. So are a stray `00`, any reply of 46 registers (97 bytes), P and R, even with `skips_stray_zero`.
6. **On any line, a last `00` can be added or dropped unseen.** P and then `00` is delivered with a longer payload. `11 03 02 00 f4 78 00` without its last byte is delivered with a shorter one.

## 2027-01-07, at 6ddcff6
**No bug found.** I looked where the review above didn't. Its six gaps stand, and there are three more below.

### What I tried
All of it went through a separate program that had added the package.
- "No slower" (rules 9 and 13), against the versions before the latency and before the stray `00`, on ten mixes of frame size, batch size and subscribers. The best times were from 23% faster to 9% slower, and no more than 6% slower than the first version.
- A live `Source` on a pipe, in real time, with reads every 16 ms, stray `00`s and a subscriber that always panics. All 240 frames came out as sent when the pipe closed, on a SIGTERM, and with `listen` interrupted 4,000 times. Bytes that a source returns after the task's deadline are kept.
- Subscribers that write real files, panic while they hold a file's lock, set their own time limits, cancel their siblings, go over the caller's memory limit, or outlive the locals that they captured. None stopped the next. One that spins under the caller's CPU limit ends the whole call. The compiler refuses a subscriber that would outlive its provider, and a swap of two framers.
- Three lines at once, a release of the importing program, and a JavaScript build of it.
- Memory. It stays flat over 10 million frames with a failing subscriber, and over 3 million calls of `run`. README.md's figures hold for ordinary frames. A stretch of 3-byte frames takes about 45 bytes for each, and not 25.
- With a latency: frames inside other frames, a frame of each size up to 40 times over, and up to 40 polls of each count of 1 to 125 registers. Only four registers lost frames, which is gap 1 above.
- The fake, with periods from 1 µs to `forever`, negative and endless pauses, and sends between polls.

### For the owner to decide
The line, P and R are as above, and the worst is first.

7. **With a latency, README.md's advice for a line that never goes quiet loses most of the frames.** It says to call `finish()` when `open_size()` gets too large, but the caller can't tell whether that's between frames. Set a latency of 20 ms, and a fake's period to 16 ms. Send P and R in turn, 5 ms apart, 10,000 frames in all, and run `while bus.poll() { if bus.open_size() > 4096 { bus.finish() } }`. It delivers 2,337, and counts the other 7,663 as 14 bad checksums. With no `finish()` it delivers them all, but only when the source closes. Starting or stopping on such a line does the same: 1,000 good frames are all lost if the last 3 bytes of R come before them, or if the first 3 of P and a failed read come after. Rule 4 requires this. Should there be a way to take the whole frames from a long open stretch?
8. **The noise `ff ff 00` is delivered as a frame,** on any line, with the payload `ff`. So is `ff ff` with more `00`s after it. NOTES.md refuses `ff ff` as idle noise, but one stray `00` after it makes three bytes with a right checksum. With a latency, one read of P, `ff ff 00` and R delivers three frames, and counts no noise. No other run of up to eight `ff`s and `00`s passes the checksum. A Modbus frame has at least four bytes, but that limit would only stop the shortest of these.
9. **A library for Python, C or Rust can't use the package.** If an `export fn` calls `framer.run` and subscribes, `stet release --lib python`, `c` or `rust` fails with `no-budget`, since those builds can't isolate a subscriber. `--lib js` works. SPEC.md only asks for a package that programs import, but README.md doesn't mention this.
