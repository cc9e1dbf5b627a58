# Notes

## Open questions
- **Is a gap the silence between two bytes, or the time between their arrivals?** SPEC.md speaks of silence and pauses, so it's the silence: the time between two arrivals, less the character time that the second byte spent on the wire. Otherwise a sender's legal pause of one character time would break its frame.
- **Which checksum?** SPEC.md only says that it has two bytes. Its timing is Modbus RTU's, so this is Modbus's CRC-16, low byte first.
- **What's the checksum on a line with fewer than 8 data bits?** It's still the CRC-16, whose bytes need all 8. So on a 7-bit line three frames in four can't be sent with their checksum, and would fail on it. `FakeSource` carries all 8 bits on any line, so a test won't show that. The alternatives are to refuse such lines, or to name a checksum for them.
- **What does a gap of exactly 3.5 character times do?** It doesn't exceed 3.5, so it doesn't end the frame, and it isn't "shorter than 3.5" either. It breaks the frame, as a slightly shorter one does.
- **Is a silence rounded to whole microseconds too, or only the limits?** It's rounded down, so one that's over a limit by less than a microsecond may count as within it. At 38,400 baud 8N1, bytes that arrive 1,172 microseconds apart break a frame, where exact arithmetic would end it. The alternative is to round only once, at 2.5 and 4.5 character times between arrivals. But then a pause of exactly 1.5 character times could break a frame at 1,200 baud, just by how its arrival times were rounded.
- **Should the limits stop shrinking above 19,200 baud?** Modbus advises fixing them at 750 and 1,750 microseconds there. SPEC.md says to compute them, so they're computed at every rate.
- **Is there a longest frame?** SPEC.md gives none, so there's none. A line that never goes quiet makes the open frame grow until the caller finishes it.
- **Should a subscriber that's stuck count as one that failed?** SPEC.md gives no time limit, so there's none, and it holds up the others and the reading of the line. After a cancel it also uses up the five seconds that they all share, so a later one that writes to disk fails on every frame that's left. The alternative is a time limit for each action, which would cut off slow ones that work.

## Rules that must always hold
1. A frame ends exactly where the line is silent for more than 3.5 character times, in whole microseconds, however my bytes were batched.
2. Every byte that I pass in lands in exactly one frame, and that frame is counted once: as delivered, broken or failed on its checksum.
3. I'm never handed a frame that had a pause of more than 1.5 character times in it, or whose checksum is wrong.
4. A frame that was sent properly is never thrown away.
5. Each of my subscribers gets every good frame once, in arrival order.
6. A subscriber that fails doesn't stop the others.

## Other rules
- A frame of fewer than three bytes fails on its checksum. That includes `ff ff`, the checksum of nothing, which is what noise on an idle line looks like.
- A good frame that's followed by `00` bytes with no silence still passes Modbus's checksum, and is delivered with a longer payload. One that's cut off just before a last byte of `00` passes too, with a shorter one.
- A byte whose time ties with the one before it, or goes backward, has no silence before it. It isn't refused, since real timestamps jitter, and the checksum catches two frames that were joined that way.
- A frame that `finish` or `quiet_until` has ended stays ended. The next byte starts a new frame, even if no silence came before it, or its time shows that the report of quiet was false.
- A frame that's broken counts as broken, whether its checksum is right or wrong. The bytes after the pause belong to it too.
- Subscribers run one at a time, in the order that they subscribed, so a slow one delays the rest. One that fails or panics stays subscribed, and that frame isn't offered to it again. Its last failure stays in its report after it next succeeds.
- A good frame counts as delivered even if it has no subscribers, or if they all fail on it.
- Frames that have ended are still delivered after the task is canceled. The subscribers' waits then share five more seconds.
- When the source closes, or `run`'s body returns or fails, the open frame ends as if the line had gone quiet.
- The character time is rounded up to a whole microsecond, and the two limits are rounded down.
- A character has a start bit, 5 to 8 data bits, an optional parity bit, and 1 or 2 stop bits.
