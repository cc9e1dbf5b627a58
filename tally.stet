// Sorts frames into the good, the broken and those that fail on their checksum, and counts them.

import ./checksum { passes_checksum, is_idle_noise, is_intact }
import ./framing { is_good }
import ./splitter { Span }

// A good frame, with the arrival times of its first and last bytes.
pub type Frame {
  pub readonly bytes: List<u8>,  // The whole frame, including its checksum.
  pub readonly first_at: Duration,
  pub readonly last_at: Duration,
}
  claim @bytes.size > 2

  // Subscribers are only ever handed a Frame, so they never get noise from an idle line.
  claim not is_idle_noise(@bytes)

pub Frame is Equal

// The frame without its checksum. It has at least one byte.
pub fn Frame.payload(self) -> [u8] {
  claim result + @bytes[@bytes.size - 2..] == @bytes

  @bytes[..@bytes.size - 2]
}

// How many frames have come to each end. Each frame is counted once.
pub data Counts { delivered: Int = 0, broken: Int = 0, bad_checksum: Int = 0 }

// Counts each frame, and returns the good ones in order.
internal fn keep_good(edit counts: Counts, take frames: List<Span>) -> List<Frame> {
  claim result.map(frame => frame.as_span()) == (old frames).filter(is_good)
  claim counts.delivered == old counts.delivered + result.size
  claim counts.broken == old counts.broken + (old frames).count(frame => frame.is_broken)
  claim counts.bad_checksum
    == old counts.bad_checksum
      + (old frames).count(frame => not frame.is_broken and not passes_checksum(frame.bytes))

  // No frame goes uncounted, or is counted twice.
  claim counts.total() == (old counts).total() + (old frames).size

  var good = List<Frame>()
  for frame in take frames {
    if frame.is_broken {
      counts.broken += 1
    } else if not is_intact(frame.bytes) {
      counts.bad_checksum += 1
    } else {
      counts.delivered += 1
      good.push(Frame { bytes: frame.bytes, first_at: frame.first_at, last_at: frame.last_at })
    }
  }

  good
}

internal spec fn Counts.total(self) -> Int { @delivered + @broken + @bad_checksum }

internal spec fn Frame.as_span(self) -> Span {
  Span { bytes: @bytes, first_at: @first_at, last_at: @last_at, is_broken: false }
}
