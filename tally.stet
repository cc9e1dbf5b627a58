// Sorts stretches into good frames, broken ones and those that fail on their checksum, and counts
// them.

import ./checksum { ends_in_its_crc, is_intact }
import ./cutting { only_way_to_cut }
import ./framing { RawFrame, frames_in, is_good }
import ./splitter { Stretch, TimedByte }
import ./timing { Timing }

// A good frame, with the arrival times of its first and last bytes.
pub type Frame {
  pub readonly bytes: List<u8>,  // The whole frame, including its checksum.
  pub readonly first_at: Duration,
  pub readonly last_at: Duration,
}
  claim @bytes.size > 2

pub Frame is Equal

fn Frame.of(piece: [TimedByte]) -> Frame {
  Frame {
    bytes: piece.map(byte => byte.value),
    first_at: piece[0].at,
    last_at: piece[piece.size - 1].at,
  }
}

// The frame without its checksum. It has at least one byte.
pub fn Frame.payload(self) -> [u8] {
  claim result + @bytes[@bytes.size - 2..] == @bytes

  @bytes[..@bytes.size - 2]
}

// How many frames have come to each end. Each frame is counted once.
pub data Counts { delivered: Int = 0, broken: Int = 0, bad_checksum: Int = 0 }

// Counts each frame in the stretches, and returns the good ones in order.
internal fn keep_good(
  timing: Timing,
  edit counts: Counts,
  take stretches: List<Stretch>,
) -> List<Frame> {
  spec frames = frames_in(timing, old stretches)

  claim result.map(frame => frame.as_raw()) == frames.filter(is_good)
  claim counts.delivered == old counts.delivered + result.size
  claim counts.broken == old counts.broken + frames.count(frame => frame.is_broken)
  claim counts.bad_checksum
    == old counts.bad_checksum
      + frames.count(frame => not frame.is_broken and not ends_in_its_crc(frame.bytes))

  // No frame goes uncounted, or is counted twice.
  claim counts.total() == (old counts).total() + frames.size

  var good = List<Frame>()
  for stretch in take stretches {
    if not stretch.is_broken and is_intact(stretch.bytes) {
      good.push(Frame {
        bytes: stretch.bytes,
        first_at: stretch.first_at,
        last_at: stretch.last_at,
      })
    } else if only_way_to_cut(timing, stretch.timed) is some(pieces) {
      good.append(pieces.map(Frame.of))
    } else if stretch.is_broken {
      counts.broken += 1
    } else {
      counts.bad_checksum += 1
    }
  }

  counts.delivered += good.size
  good
}

internal spec fn Counts.total(self) -> Int { @delivered + @broken + @bad_checksum }

internal spec fn Frame.as_raw(self) -> RawFrame {
  RawFrame { bytes: @bytes, first_at: @first_at, last_at: @last_at, is_broken: false }
}
