// Splits a serial line's bytes into frames wherever the line goes quiet.

pub module

import ./timing

pub type Line = timing.Line
pub type Baud = timing.Baud
pub type DataBits = timing.DataBits
pub type Parity = timing.Parity
pub type StopBits = timing.StopBits
pub type Timing = timing.Timing
