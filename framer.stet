// Splits a serial line's bytes into frames wherever the line goes quiet.

pub module

import ./checksum
import ./timing

pub type Line = timing.Line
pub type Baud = timing.Baud
pub type DataBits = timing.DataBits
pub type Parity = timing.Parity
pub type StopBits = timing.StopBits
pub type Timing = timing.Timing

// Returns a payload followed by its checksum, as a sender puts it on the wire.
pub fn with_checksum(payload: [u8]) -> List<u8> { checksum.with_checksum(payload) }
