# Notes

## Rules that must always hold
A *stretch* is the bytes between two silences of more than 3.5 character times plus the line's latency. With no latency, each stretch is one frame, apart from a stray `00` that rule 11 skips.

1. A stretch ends exactly where the line is silent for more than that, in whole microseconds, however my bytes were batched. A frame ends there, and elsewhere only where rule 4 cuts a stretch, or after a stray `00` that rule 11 skips.
2. Every byte that I pass in lands in exactly one frame, and that frame is counted once: as delivered, broken or failed on its checksum.
3. I'm only handed a good frame. It has at least three bytes, a right checksum, and no silence of more than 1.5 character times plus the latency. It's never `ff ff` followed by nothing but `00`s, which is what noise on an idle line looks like.
4. A *way* divides all of a stretch, at doubtful silences, into one or more good frames of at most 256 bytes. A silence is *doubtful* if it plus the latency exceeds 3.5 character times. Each way that only joins frames of another is set aside. If exactly one is left, its frames are delivered, even if the stretch is good as a whole. Otherwise, unless rule 11 applies, the stretch is one frame, however long, which is delivered if it's good and else discarded. Nothing is picked out of it.
5. A frame that was sent properly is never thrown away, unless a latency puts it in a stretch with other bytes. Then rule 4 decides.
6. If every frame is sent properly and has at most 256 bytes, my device keeps within its latency, and I only end a stretch between frames, then however the reads fall:
   - No frame is cut in two, unless its own bytes are several good frames.
   - A stretch's frames are delivered just as they were sent, whatever their sizes, unless some way cuts inside one of them.
7. Each of my subscribers gets every good frame once, in arrival order.
8. A subscriber that fails doesn't stop the others.
9. With no latency, every answer is what it would be if the package had no latencies, and comes no slower.
10. The time taken grows in step with the number of bytes, whatever they are.
11. If my line has `skips_stray_zero`, a stray `00` at the start of a stretch is a frame of its own, which fails on its checksum. Rule 4 then judges the rest as if it had come alone, except that no second byte is skipped. A `00` is *stray* if its stretch is no good as a whole, and has no way at all, as rule 4 defines one. So a broadcast keeps its `00`.
12. With that setting on and no latency, a frame that was sent properly, with one stray `00` in front of it, is delivered just as it was sent.
13. With that setting off, as it is by default, every answer is what it would be if the package had no such setting, and comes no slower.

## Other rules
- A silence is the time between two bytes, less the character time that the second spent on the wire.
- Each byte of a read takes the time at which the read was handed over, so the silences inside it are negative. An empty read changes nothing.
- A latency is from zero, the default, to one second. Any other is refused, as a baud rate of zero is.
- Until a stretch ends, nothing in it is delivered or counted, and the open size is all of its bytes, including a stray `00`. A frame that's cut from it has the times of its own first and last bytes.
- A silence of exactly 3.5 character times plus the latency doesn't end a stretch. It's a pause that's too long, as a slightly shorter one is.
- The character time is rounded up to a whole microsecond, and the two limits are rounded down. So a silence that's over a limit by less than a microsecond may count as within it.
- The limits are computed at every baud rate. They aren't fixed above 19,200 baud, as Modbus advises.
- A character has a start bit, 5 to 8 data bits, an optional parity bit, and 1 or 2 stop bits.
- The checksum is Modbus's CRC-16, low byte first. That includes lines of under 8 data bits, where most frames can't carry it, though `FakeSource` carries all 8 bits on any line.
- A frame of fewer than three bytes fails on its checksum. So does idle noise, unless it's broken, and a stretch has no way that would make a frame of it.
- A good frame that's followed by `00` bytes, with no silence over the pause limit, still passes Modbus's checksum, and is delivered with a longer payload. One that's cut off just before a last byte of `00` passes too, with a shorter one.
- There's no longest stretch. On a line that never goes quiet, it grows until the caller finishes it.
- A byte whose time ties with the one before it, or goes backward, has a negative silence before it. It isn't refused, since real timestamps jitter, and the checksum catches two frames that were joined that way.
- A stretch that `finish` or `quiet_until` has ended stays ended. The next byte starts a new one, even if no silence came before it, or its time shows that the report of quiet was false.
- A discarded stretch with a silence over the pause limit counts as broken, whether its checksum is right or wrong, and even if that silence is doubtful. The bytes after the pause belong to it too. The silence after a skipped `00` breaks nothing, and needn't be doubtful.
- A damaged frame that really began with `00` can't be told from one with a stray `00` in front. With `skips_stray_zero`, it counts as two frames.
- When the source closes, or `run`'s body returns or fails, the open stretch ends as if the line had gone quiet.
- Subscribers run one at a time, in the order that they subscribed, so a slow one delays the rest. One that fails or panics stays subscribed, and that frame isn't offered to it again. Its last failure stays in its report after it next succeeds.
- A subscriber has no time limit, so one that's stuck holds up the others and the reading of the line.
- A good frame counts as delivered even if it has no subscribers, or if they all fail on it.
- Frames that have ended are still delivered after the task is canceled. The subscribers' waits then share five more seconds, which a stuck one uses up.
- A `FakeSource` with a period has one read at each multiple of it, with the bytes that have arrived since the last, up to and including that instant. If there are none, there's no read.
- On such a fake, a read that's told to fail comes after the one that holds the bytes sent before it, and doesn't split that one. Bytes that a test sends after it has taken a read are sent after that read's time.
