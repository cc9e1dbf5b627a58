// The record that proofs keep of the calls so far, and what it means for that to be right.

part of framing

// What a splitter has been given so far, and the stretches that it has returned.
internal spec data History {
  stream: List<TimedByte> = [],
  caller_ends: List<Int> = [],
  ended: List<Span> = [],
}

internal spec fn History.frames(self, timing: Timing) -> [Span] {
  frames_of_stream(timing, @stream, @ended)
}

internal spec fn History.then(self, batch: [TimedByte], ended: [Span]) -> History {
  History { stream: @stream + batch, caller_ends: @caller_ends, ended: @ended + ended }
}

// The history after the caller ends these stretches, at the end of the stream.
internal spec fn History.then_caller_ends(self, ended: [Span]) -> History {
  History { stream: @stream, caller_ends: @caller_ends + [@stream.size], ended: @ended + ended }
}

// The stretches that were returned, and then the open one, are the stream's stretches. One is open
// unless the stream is empty, or the caller has ended it since its last byte.
internal spec fn History.is_right(self, timing: Timing, open: Span?) -> Bool {
  is_splitting(timing, @stream, @caller_ends, @ended + as_list(open))
    and (open is none) == (@stream.size == 0 or @caller_ends.has(@stream.size))
    and every at in @caller_ends { at <= @stream.size }
}

internal spec fn as_list(open: Span?) -> [Span] {
  if open is some(stretch) { [stretch] } else { [] }
}

// Whatever came earlier, it's right for `batch` to end these stretches, and to turn the open
// stretch from `before` into `after`.
internal spec fn carries_on(
  timing: Timing,
  before: Span?,
  batch: [TimedByte],
  ended: [Span],
  after: Span?,
) -> Bool {
  every past: History {
    if past.is_right(timing, before) { past.then(batch, ended).is_right(timing, after) }
  }
}
