// The reads of a FakeSource that plays an adapter.

import framer { FakeSource, Source }
import ./helpers { p, plain_line, r }

with Source = FakeSource(plain_line, period: 16ms)

// What the Source returns until it closes, with a failure as no bytes.
fn remaining_reads() -> List<(List<u8>, Int)> {
  var reads = List<(List<u8>, Int)>()
  loop {
    match Source.read(none) {
      :bytes(batch) => {
        expect batch.all(byte => byte.at == batch[0].at)
        reads.push((batch.map(byte => byte.value), batch[0].at.micros()))
      }
      :failed(_) => reads.push(([], 0))
      else => return reads
    }
  }
}

test "the fake hands over what has arrived at each multiple of its period" {
  Source.send(p)
  Source.pause(4500us)
  Source.send(r)
  expect remaining_reads() == [(p + r[..2], 16_000), (r[2..], 32_000)]
}

test "a read includes a byte at its own instant, and there's none without bytes" {
  Source.pause(16_000us - 1146us)
  Source.send([1, 2])
  Source.pause(64_001us - 17_146us - 1146us)
  Source.send([])
  Source.send([3])
  expect remaining_reads() == [([1], 16_000), ([2], 32_000), ([3], 80_000)]
}

test "a failure splits no read, and a read that's been taken gets no more bytes" {
  Source.send([1])
  Source.fail_read("overrun")
  Source.send([2])
  expect remaining_reads() == [([1, 2], 16_000), ([], 0)]

  Source.send([3])
  expect remaining_reads() == [([3], 32_000)]
}
