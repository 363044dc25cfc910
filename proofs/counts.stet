// Facts about lines, and about how many pieces one part is split into.

import ../bytewise { longest_inner_piece, piece_count, piece_count_at, pieces_between_lines }
import ../limits { Limits }
import ../spans { Span }
import ./multiples { multiples_subtract, remainders_add }

pub proof fn inner_bytes_cross_no_line(
  limits: Limits,
  address: Int,
  size: Int,
  inner: Int,
  count: Int,
) {
  require limits.is_between_lines(address, size)
  require 0 <= address <= inner and count > 0 and inner + count <= address + size
  claim limits.is_between_lines(inner, count)
}

// A line is aligned in both ways, so the bytes on each side of it suit the device if all of them
// do.
pub proof fn cutting_at_a_line(limits: Limits, address: Int, size: Int) {
  require limits.error() is none and limits.suits(address, size)
  require not limits.is_between_lines(address, size)

  spec head = limits.bytes_before_line(address, size)

  claim 0 < head < size and limits.is_between_lines(address, head)
  claim limits.suits(address, head) and limits.suits(address + head, size - head)
  claim piece_count_at(limits, address, size)
    == pieces_between_lines(limits, head) + piece_count_at(limits, address + head, size - head)

  if limits.boundary is some(boundary) {
    prove (address + head) % boundary == 0
    multiples_subtract(address + head, address, limits.address_alignment)
  }
}

proof fn more_bytes_have_more_pieces(limits: Limits, size: Int, more: Int) {
  require size <= more
  decreases size

  claim pieces_between_lines(limits, size) <= pieces_between_lines(limits, more)

  piece_size = longest_inner_piece(limits)
  if size > limits.max_piece_size and piece_size > 0 {
    more_bytes_have_more_pieces(limits, size - piece_size, more - piece_size)
  }
}

pub proof fn longer_parts_have_more_pieces(limits: Limits, size: Int, more: Int) {
  require size <= more
  decreases size

  claim piece_count(limits, size) <= piece_count(limits, more)

  more_bytes_have_more_pieces(limits, size, more)
  if limits.boundary is some(boundary) and boundary > 0 {
    if size > boundary {
      longer_parts_have_more_pieces(limits, size - boundary, more - boundary)
    } else {
      more_bytes_have_more_pieces(limits, size, boundary)
    }
  }
}

pub proof fn longer_parts_have_more_pieces_at(limits: Limits, address: Int, size: Int, more: Int) {
  require size <= more
  claim piece_count_at(limits, address, size) <= piece_count_at(limits, address, more)

  head = limits.bytes_before_line(address, size)
  longer_head = limits.bytes_before_line(address, more)
  more_bytes_have_more_pieces(limits, head, longer_head)
  longer_parts_have_more_pieces(limits, size - head, more - longer_head)
}

pub proof fn later_bytes_have_fewer_pieces(limits: Limits, address: Int, size: Int, count: Int) {
  require limits.error() is none and address >= 0 and 0 <= count < size
  decreases size

  claim piece_count_at(limits, address + count, size - count)
    <= piece_count_at(limits, address, size)

  head = limits.bytes_before_line(address, size)
  if count < head {
    more_bytes_have_more_pieces(limits, head - count, head)
  } else if limits.boundary is some(boundary) {
    later_bytes_have_fewer_pieces(limits, address + head, size - head, count - head)
  }
}

pub proof fn pieces_hold(limits: Limits, count: Int, size: Int) {
  require count >= 1 and longest_inner_piece(limits) > 0
  decreases count

  spec piece_size = longest_inner_piece(limits)

  claim (pieces_between_lines(limits, size) <= count)
    == (size <= (count - 1) * piece_size + limits.max_piece_size)

  if count > 1 { pieces_hold(limits, count - 1, size - piece_size) }
}

// The bytes from one line to the next always make the same number of pieces.
pub proof fn lines_add_pieces(limits: Limits, boundary: Size, lines: Int, rest: Int) {
  require limits.boundary == some(boundary)
    and boundary > 0
    and lines >= 0
    and 0 <= rest <= boundary
  decreases lines

  claim piece_count(limits, lines * boundary + rest)
    == lines * pieces_between_lines(limits, boundary) + pieces_between_lines(limits, rest)

  if lines > 0 { lines_add_pieces(limits, boundary, lines - 1, rest) }
}

proof fn one_more_piece_is_enough(limits: Limits, size: Int, more: Int) {
  require limits.error() is none and size > 0 and 0 < more <= limits.max_piece_size

  spec unit = max(limits.address_alignment, limits.size_alignment)

  require size % unit == 0
  decreases size

  claim pieces_between_lines(limits, size + more) <= pieces_between_lines(limits, size) + 1

  if size > limits.max_piece_size {
    one_more_piece_is_enough(limits, size - longest_inner_piece(limits), more)
  }
}

pub proof fn joining_adds_no_pieces(limits: Limits, address: Int, size: Int, more: Int) {
  require limits.error() is none and limits.suits(address, size)
  require limits.suits(address + size, more) and more <= limits.max_piece_size
  require limits.is_between_lines(address + size, more)
  decreases size

  claim limits.suits(address, size + more)
  claim piece_count_at(limits, address, size + more) <= piece_count_at(limits, address, size) + 1

  multiples_subtract(address + size, address, limits.address_alignment)
  head = limits.bytes_before_line(address, size + more)
  if limits.is_between_lines(address, size + more) {
    one_more_piece_is_enough(limits, size, more)
  } else if head < size {
    cutting_at_a_line(limits, address, size)
    joining_adds_no_pieces(limits, address + head, size - head, more)
  } else if limits.boundary is some(boundary) {
    // The last bytes cross no line, so this one is just before them.
    if head > size { remainders_add(address, size, boundary) }
  }
}

// Staged parts cross no line, wherever in the bounce buffer they are.
pub proof fn staged_part_takes_pieces(limits: Limits, bounce: Span, address: Int, size: Int) {
  require limits.is_between_lines(bounce.address, bounce.size) and size > 0
  require bounce.address <= address and address + size <= bounce.end()
  claim piece_count_at(limits, address, size) == piece_count(limits, size)
}
