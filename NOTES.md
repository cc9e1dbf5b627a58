# Notes

## Rules that must always hold
A *stretch* is the bytes between two silences of more than 3.5 character times plus the line's latency.

1. A stretch ends exactly where the line is silent for more than that, in whole microseconds, however my bytes were batched. A frame ends there, and elsewhere only where rule 4 or 5 cuts a stretch.
2. Every byte that I pass in lands in exactly one frame, and that frame is counted once: as delivered, broken or failed on its checksum.
3. I'm only handed a good frame. It has at least three bytes, a right checksum, and no silence of more than 1.5 character times plus the latency. It's never `ff ff` followed by nothing but `00`s, which is what noise on an idle line looks like.
4. A *way* divides all of a stretch, at doubtful silences, into one or more good frames of at most 256 bytes. A silence is *doubtful* if it plus the latency exceeds 3.5 character times. Each way that only joins frames of another is set aside. If exactly one is left, its frames are delivered, even if the stretch is good as a whole. Otherwise, unless rule 5 applies, the stretch is one frame, however long, which is delivered if it's good and else discarded. Nothing is picked out of it.
5. If my line has `skips_stray_zero`, a stray `00` at the start of a stretch is a frame of its own, which fails on its checksum. Rule 4 then judges the rest as if it had come alone, except that no second byte is skipped. A `00` is *stray* if its stretch is no good as a whole, and has no way at all. So a broadcast keeps its `00`.
6. A frame that was sent properly is never thrown away, unless a latency puts it in a stretch with other bytes. Then rule 4 decides.
   - With `skips_stray_zero` and no latency, it's delivered just as it was sent even if it has one stray `00` in front.
   - If every frame is sent properly and has at most 256 bytes, my device keeps within its latency, and I only end a stretch between frames, then however the reads fall, a stretch's frames are delivered just as they were sent, whatever their sizes, unless some way cuts inside one of them. Even then, no frame is cut in two unless its own bytes are several good frames.
7. Each of my subscribers gets every good frame once, in arrival order, and one that fails doesn't stop the others.
8. The time taken grows in step with the number of bytes, whatever they are.

## Other rules
- A line has a baud rate of at least 1, 5 to 8 data bits, and 1 or 2 stop bits. A number outside its range is refused, and so is a latency outside its own.
- The character time is rounded up to a whole microsecond, and the two limits are rounded down. So a silence that's over a limit by less than a microsecond may count as within it.
- The limits are computed at every baud rate. They aren't fixed above 19,200 baud, as Modbus advises.
- A silence of exactly 3.5 character times plus the latency doesn't end a stretch. It's a pause that's too long, as a slightly shorter one is.
- A byte whose time ties with the one before it, as in one read, or goes backward, has a negative silence before it. It isn't refused, since real timestamps jitter, and the checksum catches two frames that were joined that way.
- An empty read changes nothing.
- A stretch that `finish` or `quiet_until` has ended stays ended. The next byte starts a new one, even if no silence came before it, or its time shows that the report of quiet was false.
- The checksum is sent low byte first. It's the same on lines of under 8 data bits, where most frames can't carry it, though `FakeSource` carries all 8 bits on any line.
- A discarded stretch with a silence over the pause limit counts as broken, even if that silence is doubtful. The bytes after the pause belong to it too.
- The silence after a skipped `00` needn't be doubtful.
- A good frame counts as delivered even if it has no subscribers, or if they all fail on it.
- A subscriber's last failure stays in its report after it next succeeds.
- A read of a `FakeSource` with a period includes a byte that arrives at that very instant. A read that's told to fail comes after the one that holds the bytes sent before it, and doesn't split that one. Bytes that a test sends after it has taken a read are sent after that read's time.
