expect Line { baud: 9600 }.character_bits() == 10
expect Line { baud: 9600, parity: :even }.character_bits() == 11
expect Line { baud: 9600, stop_bits: 2 }.character_bits() == 11
expect Line { baud: 9600, data_bits: 5 }.character_bits() == 7
expect Line { baud: 9600, data_bits: 7, parity: :mark, stop_bits: 2 }.character_bits() == 11

test "every kind of parity takes one bit, in every format" {
  plain = Line { baud: 9600, data_bits: each(5..9), stop_bits: each(1, 2) }
  parity = each(Parity.even, :odd, :mark, :space)
  expect Line { ..plain, parity }.character_bits() == plain.character_bits() + 1
}

fn times(line: Line) -> (Duration, Duration, Duration) {
  timing = line.timing()
  (timing.character, timing.longest_pause, timing.frame_gap)
}

expect times(Line { baud: 9600, parity: :even }) == (1146us, 1718us, 4010us)
expect times(Line { baud: 9600, parity: :space }) == (1146us, 1718us, 4010us)
expect times(Line { baud: 10_000 }) == (1000us, 1500us, 3500us)
expect times(Line { baud: 115_200 }) == (87us, 130us, 303us)
expect times(Line { baud: 1, parity: :odd, stop_bits: 2 }) == (12s, 18s, 42s)
expect times(Line { baud: Int.max_value() }) == (1us, 0us, 0us)
expect times(Line { baud: 9600, parity: :even, latency: 16ms }) == (1146us, 17_718us, 20_010us)
expect times(Line { baud: 1, parity: :odd, stop_bits: 2, latency: 1s }) == (12s, 19s, 43s)

test "a latency is from zero to one second" {
  expect Latency.of(each(0s, 1us, 1s)) is not none
  expect Latency.of(each(-1us, 1s + 1us, forever)) is none
}

test "a silence has to exceed a limit, and not just reach it" {
  timing = Line { baud: 10_000 }.timing()
  expect timing.gap(0s, 1ms) == :continues
  expect timing.gap(0s, 1ms + 1500us) == :continues
  expect timing.gap(0s, 1ms + 1501us) == :breaks
  expect timing.gap(0s, 1ms + 3500us) == :breaks
  expect timing.gap(0s, 1ms + 3501us) == :ends
}

test "a silence that's over a limit by less than a microsecond may count as within it" {
  // These silences are 12,500.7 microseconds against a limit of 12,500, and 911.6 against 911.5.
  expect Line { baud: 1200 }.timing().gap(0s, 20_834us) == :continues
  expect Line { baud: 38_400 }.timing().gap(0s, 1172us) == :breaks

  expect Line { baud: 1200 }.timing().gap(0s, 20_835us) == :breaks
  expect Line { baud: 38_400 }.timing().gap(0s, 1173us) == :ends
}

test "times that tie, go backward or lie far apart" {
  timing = Line { baud: 9600 }.timing()
  latest = (1 << 60) * 1us
  expect timing.gap(5s, 5s) == :continues
  expect timing.gap(5s, 4s) == :continues
  expect timing.gap(latest, -latest) == :continues
  expect timing.gap(-latest, latest) == :ends
}

test "a silence is doubtful if it plus the latency exceeds the line's own frame gap" {
  timing = Line { baud: 10_000, latency: 2ms }.timing()
  expect not timing.is_doubtful(0s, 1ms + 1500us)
  expect timing.is_doubtful(0s, 1ms + 1501us)
}
