// Facts about the parts and the pieces that a request's first bytes make.

import ../bytewise { last_part_size, must_copy, pieces_for, starts_part }
import ../limits { Limits }
import ./counts {
  later_bytes_have_fewer_pieces, longer_parts_have_more_pieces, longer_parts_have_more_pieces_at,
}
import ./in_place { cutting_keeps_what_is_copied }

// The bytes from start up to end are all in one part, which may have begun before them.
pub proof fn part_goes_on(limits: Limits, requested: [Int], start: Int, end: Int) {
  require 0 <= start < end
  require every i in start + 1..end { not starts_part(limits, requested, i) }
  decreases end

  claim last_part_size(limits, requested, end)
    == last_part_size(limits, requested, start + 1) + end - start - 1

  if end > start + 1 { part_goes_on(limits, requested, start, end - 1) }
}

pub proof fn pieces_only_grow(limits: Limits, requested: [Int], count: Int, more: Int) {
  require 0 <= count <= more
  decreases more

  claim pieces_for(limits, requested, count) <= pieces_for(limits, requested, more)

  if count < more {
    pieces_only_grow(limits, requested, count, more - 1)
    size = last_part_size(limits, requested, more)
    longer_parts_have_more_pieces(limits, size - 1, size)
    longer_parts_have_more_pieces_at(limits, requested.get(more - size) else 0, size - 1, size)
  }
}

pub proof fn cutting_keeps_pieces(limits: Limits, requested: [Int], size: Int, count: Int) {
  require limits.size_alignment > 0 and size % limits.size_alignment == 0
  require 0 <= count <= size <= requested.size
  decreases count

  claim last_part_size(limits, requested[..size], count) == last_part_size(limits, requested, count)
  claim pieces_for(limits, requested[..size], count) == pieces_for(limits, requested, count)

  if count > 0 {
    cutting_keeps_what_is_copied(limits, requested, size, count - 1)
    cutting_keeps_pieces(limits, requested, size, count - 1)
    cutting_keeps_pieces(limits, requested, size, count - last_part_size(limits, requested, count))
  }
}

pub proof fn the_rest_needs_no_more(limits: Limits, requested: [Int], cut: Int, count: Int) {
  require limits.error() is none and 0 <= cut <= count <= requested.size
  require every i in 0..requested.size { not must_copy(limits, requested, i) }
  require every i in 0..requested.size - cut { not must_copy(limits, requested[cut..], i) }
  decreases count

  claim pieces_for(limits, requested[cut..], count - cut) <= pieces_for(limits, requested, count)

  if count > cut {
    size = last_part_size(limits, requested, count)
    last_part_is_cut(limits, requested, cut, count)
    if size <= count - cut {
      the_rest_needs_no_more(limits, requested, cut, count - size)
    } else {
      prove not must_copy(limits, requested, count - size)
      later_bytes_have_fewer_pieces(limits, requested[count - size], size, size - (count - cut))
    }
  }
}

proof fn last_part_is_cut(limits: Limits, requested: [Int], cut: Int, count: Int) {
  require 0 <= cut <= count <= requested.size
  require every i in 0..requested.size { not must_copy(limits, requested, i) }
  require every i in 0..requested.size - cut { not must_copy(limits, requested[cut..], i) }
  decreases count

  spec size = last_part_size(limits, requested, count)

  claim last_part_size(limits, requested[cut..], count - cut) == min(size, count - cut)
  claim every i in count - size..count {
    requested[i] == requested[count - size] + i - (count - size)
  }

  if count > cut { last_part_is_cut(limits, requested, cut, count - 1) }
}
