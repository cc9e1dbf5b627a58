// What rounding to whole microseconds can and can't do to the judging of a silence.

part of proved

// How far the silence exceeds the latency, with nothing rounded. Times are multiplied by the baud
// rate.
spec fn true_silence(line: Line, earlier: Duration, later: Duration) -> Int {
  (later.micros() - earlier.micros() - line.latency.micros()) * line.baud
    - 1_000_000 * line.character_bits()
}

// Rounding never costs a sender a frame that it kept within the limits.
pub proof fn a_legal_pause_does_no_harm(line: Line, earlier: Duration, later: Duration) {
  require true_silence(line, earlier, later) <= 1_500_000 * line.character_bits()
  claim line.timing().gap(earlier, later) is :continues
}

// A pause that's a whole microsecond over the first limit is never overlooked.
pub proof fn a_long_pause_is_noticed(line: Line, earlier: Duration, later: Duration) {
  require true_silence(line, earlier, later) >= 1_500_000 * line.character_bits() + line.baud
  claim line.timing().gap(earlier, later) is not :continues
}

// A frame is never cut in two at a silence that was within the second limit.
pub proof fn a_short_silence_ends_no_frame(line: Line, earlier: Duration, later: Duration) {
  require true_silence(line, earlier, later) <= 3_500_000 * line.character_bits()
  claim line.timing().gap(earlier, later) is not :ends
}

// Two frames are never joined if the silence between them is a whole microsecond over the limit.
pub proof fn a_long_silence_ends_a_frame(line: Line, earlier: Duration, later: Duration) {
  require true_silence(line, earlier, later) >= 3_500_000 * line.character_bits() + line.baud
  claim line.timing().gap(earlier, later) is :ends
}
