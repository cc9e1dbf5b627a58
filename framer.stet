// Splits a serial line's bytes into frames wherever the line goes quiet.

pub module
