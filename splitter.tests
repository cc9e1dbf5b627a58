import ./timing { Line }

// A character takes 1 ms, so bytes that arrive over 2.5 ms apart break a stretch, and over 4.5 ms
// apart end it.
fn new_splitter() -> Splitter { Splitter(Line { baud: 10_000 }.timing()) }

// Bytes numbered from 1 that arrive at these times, in microseconds.
fn arriving(times: [Int]) -> List<TimedByte> {
  List.filled_by(times.size, i => TimedByte { value: u8.wrap(i + 1), at: times[i] * 1us })
}

fn span(bytes: [u8], first: Int, last: Int, is_broken: Bool = false) -> Span {
  Span { bytes, first_at: first * 1us, last_at: last * 1us, is_broken }
}

test "a long silence ends a stretch, and the last one stays open" {
  var splitter = new_splitter()
  expect splitter.push(arriving([0, 1000, 3500, 8001, 9001])) == [span([1, 2, 3], 0, 3500)]
  expect splitter.finish() == [span([4, 5], 8001, 9001)]
  expect splitter.finish() == []
}

test "a pause breaks the whole stretch, and not the next" {
  var splitter = new_splitter()
  second = 1000 + each(2501, 4500)
  expect splitter.push(arriving([0, 1000, second, 6000, 20_000]))
    == [span([1, 2, 3, 4], 0, 6000, is_broken: true)]

  expect splitter.finish() == [span([5], 20_000, 20_000)]
}

test "it doesn't matter where one batch ends and the next begins" {
  stream = arriving([0, 1000, 4000, 9000, 10_000, 20_000])
  first_size = each(0..7)
  var splitter = new_splitter()
  stretches = splitter.push(stream[..first_size]) + splitter.push(stream[first_size..])
  expect stretches == [span([1, 2, 3], 0, 4000, is_broken: true), span([4, 5], 9000, 10_000)]
}

test "quiet ends a stretch at its deadline, and no sooner" {
  var splitter = new_splitter()
  expect splitter.deadline() is none and splitter.quiet_until(1h) == []
  expect splitter.push(arriving([0, 1000])) == []
  expect splitter.deadline() == 5501us
  expect splitter.quiet_until(5500us) == []
  expect splitter.quiet_until(5501us) == [span([1, 2], 0, 1000)]
  expect splitter.deadline() is none
}

test "a time that ties or goes backward is no silence" {
  var splitter = new_splitter()
  expect splitter.push(arriving([9000, 9000, 0, 1000])) == []
  expect splitter.finish() == [span([1, 2, 3, 4], 9000, 1000)]
}

// How long after the byte before it a byte arrives. Most cases are at the edge of a limit.
table Spacing    | time: Duration {
  backward       | -700us
  back_to_back   | 1000us
  longest_pause  | 2500us
  shortest_break | 2501us
  longest_break  | 4500us
  shortest_end   | 4501us
}

test "the batched scan agrees with the byte-by-byte one" (batches: List<List<(u8, Spacing)>>) {
  timing = new_splitter().timing
  var open: Span? = none, plain_open: Span? = none, now = 0s
  for spaced in batches {
    var batch = List<TimedByte>()
    for (value, spacing) in spaced {
      now += spacing.time
      batch.push(TimedByte { value, at: now })
    }

    expect scan(timing, edit open, batch) == plain_scan(timing, edit plain_open, batch)
    expect open == plain_open
  }
}
