// Sorts frames into the good, the broken and those that fail on their checksum, and counts them.

import ./checksum { is_intact }
import ./splitter { RawFrame }

// A good frame, with the arrival times of its first and last bytes.
pub type Frame {
  pub readonly bytes: List<u8>,  // The whole frame, including its checksum.
  pub readonly first_at: Duration,
  pub readonly last_at: Duration,
}
  claim @bytes.size > 2

pub Frame is Equal

// The frame without its checksum. It has at least one byte.
pub fn Frame.payload(self) -> [u8] { @bytes[..@bytes.size - 2] }

// How many frames have come to each end. Each frame is counted once.
pub data Counts { delivered: Int = 0, broken: Int = 0, bad_checksum: Int = 0 }

// Counts each frame, and returns the good ones in order.
internal fn keep_good(edit counts: Counts, take frames: List<RawFrame>) -> List<Frame> {
  var good = List<Frame>()
  for frame in take frames {
    if frame.is_broken {
      counts.broken += 1
    } else if not is_intact(frame.bytes) {
      counts.bad_checksum += 1
    } else {
      counts.delivered += 1
      good.push(Frame { bytes: frame.bytes, first_at: frame.first_at, last_at: frame.last_at })
    }
  }

  good
}
