// Facts about the room that a request's first bytes need in the bounce buffer.

import ../bytewise { fits_in_place, is_series, must_copy, room_for }
import ../limits { Limits }
import ../spans { Span }
import ./in_place { cutting_keeps_what_is_copied }

pub proof fn room_only_grows(limits: Limits, requested: [Int], count: Int, more: Int) {
  require count <= more
  claim room_for(limits, requested, count) <= room_for(limits, requested, more)
}

pub proof fn staged_bytes_take_room(limits: Limits, requested: [Int], start: Int, end: Int) {
  require 0 <= start < end and every i in start..end { must_copy(limits, requested, i) }
  claim room_for(limits, requested, end) == room_for(limits, requested, start + 1) + end - start - 1
}

pub proof fn bytes_in_place_need_no_copy(
  limits: Limits,
  requested: [Int],
  position: Int,
  part: Span,
) {
  require is_series(requested, position, part.address, part.size)
  require limits.suits(part.address, part.size) and position % limits.size_alignment == 0
  claim every i in position..position + part.size { not must_copy(limits, requested, i) }
  claim room_for(limits, requested, position + part.size) == room_for(limits, requested, position)

  // The part itself is the piece that could hold them.
  prove fits_in_place(limits, requested, position, position + part.size)
}

pub proof fn no_room_means_no_copies(limits: Limits, requested: [Int], count: Int) {
  decreases count

  claim (room_for(limits, requested, count) == 0)
    == every i in 0..count { not must_copy(limits, requested, i) }

  if count > 0 { no_room_means_no_copies(limits, requested, count - 1) }
}

pub proof fn cutting_keeps_room(limits: Limits, requested: [Int], size: Int, count: Int) {
  require limits.size_alignment > 0 and size % limits.size_alignment == 0
  require 0 <= count <= size <= requested.size
  decreases count

  claim room_for(limits, requested[..size], count) == room_for(limits, requested, count)

  if count > 0 {
    cutting_keeps_what_is_copied(limits, requested, size, count - 1)
    cutting_keeps_room(limits, requested, size, count - 1)
  }
}
