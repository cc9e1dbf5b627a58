// Noise on an idle line, which is ff ff and then any number of 00s.

import framer { Counts }
import ./helpers { Frames, Inbox, counts_after_reads, delivered, late_by, p, plain_line, r }

with Inbox = Frames {}

test "idle noise is no frame, alone or between good ones" {
  noise = concat([[0xff, 0xff], List.filled(each(0, 1, 3, 254, 300), 0)])
  expect counts_after_reads(late_by(each(0s, 20ms)), [(noise, 0)]) == Counts { bad_checksum: 1 }
  expect counts_after_reads(late_by(20ms), [(p + noise + r, 0)]) == Counts { bad_checksum: 1 }
  expect Inbox.all == []
}

test "idle noise with too long a pause is broken" {
  expect counts_after_reads(plain_line, [([0xff, 0xff], 0), ([0], 2865)]) == Counts { broken: 1 }
}

test "a frame that only resembles idle noise is delivered" {
  frames: List<List<u8>> = [
    [0xff, 0xff, 0, 1, 0xc1, 0xc0],
    [0xff, 0, 0x40, 0x40],
    [0xfe, 0x3e, 0xc0],
  ]
  for frame in frames {
    expect counts_after_reads(plain_line, [(frame, 0)]) == Counts { delivered: 1 }
  }

  expect counts_after_reads(late_by(20ms), [(frames.join([]), 0)]) == Counts { delivered: 3 }
  expect delivered() == frames + frames
}
