// What it means to frame a stream correctly. None of this is compiled, and it calls none of the
// code that it judges.
//
// framing/ defines the terms that claims use, so read it to judge what's proved. lemmas/ has the
// steps that proofs need on the same subjects, and no rule's meaning depends on those.

part framing/stretches, framing/ways, framing/frames, framing/history, framing/sender
part lemmas/stretches, lemmas/ways, lemmas/frames, lemmas/history, lemmas/sender

import ./checksum { passes_checksum }
import ./splitter { Span, TimedByte }
import ./tally { Counts }
import ./timing { Timing }
