// How long a character takes on a serial line, and what a silence between two bytes means.

import ./framing

pub type Baud = Int where it >= 1
pub type DataBits = Int where 5 <= it <= 8
pub type StopBits = Int where 1 <= it <= 2
pub type Parity = no_parity | even | odd | mark | space
pub type Latency = Duration where 0s <= it <= 1s

// A serial line's speed and character format. The defaults are 8N1.
pub data Line {
  baud: Baud,
  data_bits: DataBits = 8,
  parity: Parity = :no_parity,
  stop_bits: StopBits = 1,
  latency: Latency = 0s,  // The longest that the device holds any byte before it hands it over.
  skips_stray_zero: Bool = false,  // Whether a stray 00 at the start of a stretch is cut off.
}

// The bits that one byte takes on the wire, including its start bit.
pub fn Line.character_bits(self) -> Int {
  // Mark and space parity check nothing, but their bit is still sent.
  spec parity_bits = match @parity {
    :no_parity => 0
    :even | :odd | :mark | :space => 1
  }

  claim result == 1 + @data_bits + parity_bits + @stop_bits

  1 + @data_bits + Int(@parity is not :no_parity) + @stop_bits
}

// A line's times, in whole microseconds, and its settings for framing. Both limits include the
// latency.
pub type Timing {
  pub readonly character: Duration,      // One character on the wire.
  pub readonly longest_pause: Duration,  // A longer silence than this breaks a frame.
  pub readonly frame_gap: Duration,      // A longer silence than this ends a stretch.
  pub readonly latency: Latency,
  pub readonly skips_stray_zero: Bool,
}
  claim 0s < @character <= 1m and @latency <= @longest_pause <= @frame_gap <= 1m

pub fn Line.timing(self) -> Timing {
  // Both sides are multiplied by the baud rate, so these compare with the exact times.
  spec exact = 1_000_000 * @character_bits()

  claim result.latency == @latency and result.skips_stray_zero == @skips_stray_zero
  claim (result.character.micros() - 1) * @baud < exact <= result.character.micros() * @baud
  claim every silence: Int {
    (silence + @latency.micros() > result.longest_pause.micros())
      == (2 * silence * @baud > 3 * exact)
  }

  claim every silence: Int {
    (silence + @latency.micros() > result.frame_gap.micros()) == (2 * silence * @baud > 7 * exact)
  }

  // The character is rounded up, so that a silence is never taken for longer than it was.
  bits = @character_bits()
  Timing {
    character: (1_000_000 * bits).ceil_div(@baud) * 1us,
    longest_pause: (1_500_000 * bits / @baud) * 1us + @latency,
    frame_gap: (3_500_000 * bits / @baud) * 1us + @latency,
    latency: @latency,
    skips_stray_zero: @skips_stray_zero,
  }
}

// With no latency, a silence that's long enough to be doubtful ends its stretch, so none is in one.
internal fn Timing.may_have_doubts(self) -> Bool { @latency > 0s }

// Whether a stretch can ever be more than one frame.
internal fn Timing.may_cut(self) -> Bool { @may_have_doubts() or @skips_stray_zero }

// What a silence does to the stretch before it.
internal type Gap = continues | breaks | ends

// Judges the silence between two bytes, from the times at which their last bits arrived.
internal fn Timing.gap(self, earlier: Duration, later: Duration) -> Gap {
  spec idle = framing.silence(self, earlier, later)

  claim (result is :ends) == (idle > @frame_gap.micros())
  claim (result is :continues) == (idle <= @longest_pause.micros())

  silence = @silence(earlier, later)
  if silence > @frame_gap.micros() {
    :ends
  } else if silence > @longest_pause.micros() {
    :breaks
  } else {
    :continues
  }
}

// Whether the line may really have been silent for long enough to end a frame between two bytes,
// with the latency hiding it.
internal fn Timing.is_doubtful(self, earlier: Duration, later: Duration) -> Bool {
  claim result == framing.is_doubtful(self, earlier, later)

  own_frame_gap = @frame_gap - @latency
  @silence(earlier, later) + @latency.micros() > own_frame_gap.micros()
}

fn Timing.silence(self, earlier: Duration, later: Duration) -> Int {
  later.micros() - earlier.micros() - @character.micros()
}
