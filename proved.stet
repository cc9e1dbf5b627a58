// The laws that users rely on, apart from those that are claims on one function or type. They're in
// proved/, by subject, and are only here for their proofs. framing/ defines their terms.

part proved/rounding, proved/stretches, proved/ways, proved/stray_zero, proved/whole_frames
part proved/delivery

import ./checksum { a_zero_in_front_is_caught, passes_checksum }
import ./framer { Framer }
import ./framing {
  FrameList, History, a_streams_frames_are_whole_or_several, a_stretchs_frame_is_counted,
  a_way_divides, are_at_boundaries, are_whole, are_whole_or_several, as_list, as_stretch,
  caller_ends_between_frames, cuts_of, cutting_keeps_the_stretches, each_cut_has_a_way,
  ends_at_boundaries_change_nothing, every_way_joins_the_finest, every_way_joins_the_one_left,
  frames_of_stream, frames_of_stretch, frames_sent, frames_without_skipping, has_finest_way,
  has_no_silence_over, is_between_frames, is_boundary, is_cut, is_good, is_only_way_left,
  is_sent_properly, is_splitting, is_stretch_of, is_way, joining_leaves_fewer, joins,
  keeps_within_latency, later_frames_follow, position_of_stretch, shortest_pieces,
  shortest_pieces_are_a_way, silence, size_of, stands_alone, stretches_end_between_frames,
  stretches_hold_every_byte, such_bytes_are_a_stretch, the_senders_way_is_finest, way_through,
  without_doubts_nothing_is_cut, without_latency_or_skipping_nothing_is_cut,
}
import ./splitter { Span, TimedByte }
import ./timing { Line, Timing }
