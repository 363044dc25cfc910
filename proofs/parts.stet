// Facts about the pieces and the room that a request's first bytes need.

import ../bytewise { fits_in_place, last_part_size, must_copy, pieces_for, room_for, starts_part }
import ../limits { Limits }
import ./counts { longer_parts_have_more_pieces, longer_parts_have_more_pieces_at }

// The bytes from start up to end are all in one part, which may have begun before them.
pub proof fn part_goes_on(limits: Limits, requested: [Int], start: Int, end: Int) {
  require 0 <= start < end
  require every i in start + 1..end { not starts_part(limits, requested, i) }
  decreases end

  claim last_part_size(limits, requested, end)
    == last_part_size(limits, requested, start + 1) + end - start - 1

  if end > start + 1 { part_goes_on(limits, requested, start, end - 1) }
}

pub proof fn pieces_only_grow(limits: Limits, requested: [Int], count: Int, more: Int) {
  require 0 <= count <= more
  decreases more

  claim pieces_for(limits, requested, count) <= pieces_for(limits, requested, more)

  if count < more {
    pieces_only_grow(limits, requested, count, more - 1)
    size = last_part_size(limits, requested, more)
    longer_parts_have_more_pieces(limits, size - 1, size)
    longer_parts_have_more_pieces_at(limits, requested.get(more - size) else 0, size - 1, size)
  }
}

// Cutting a request at an aligned size doesn't change whether an earlier byte has to be copied.
proof fn cutting_keeps_what_is_copied(limits: Limits, requested: [Int], size: Int, position: Int) {
  require limits.size_alignment > 0 and size % limits.size_alignment == 0
  require 0 <= position < size <= requested.size
  claim must_copy(limits, requested[..size], position) == must_copy(limits, requested, position)

  // A piece that's in place starts at an aligned position, so what's before the cut is legal too.
  prove every start in 0..=position {
    every end in position + 1..=requested.size {
      if fits_in_place(limits, requested, start, end) {
        fits_in_place(limits, requested[..size], start, min(end, size))
      }
    }
  }
}

pub proof fn cutting_keeps_needs(limits: Limits, requested: [Int], size: Int, count: Int) {
  require limits.size_alignment > 0 and size % limits.size_alignment == 0
  require 0 <= count <= size <= requested.size
  decreases count

  claim room_for(limits, requested[..size], count) == room_for(limits, requested, count)
  claim last_part_size(limits, requested[..size], count) == last_part_size(limits, requested, count)
  claim pieces_for(limits, requested[..size], count) == pieces_for(limits, requested, count)

  if count > 0 {
    cutting_keeps_what_is_copied(limits, requested, size, count - 1)
    cutting_keeps_needs(limits, requested, size, count - 1)
    cutting_keeps_needs(limits, requested, size, count - last_part_size(limits, requested, count))
  }
}
