// Shows that a request which isn't too long makes only so many pieces.

import ../bytewise {
  addresses_of, longest_inner_piece, piece_count, piece_count_at, pieces_between_lines,
  total_piece_count,
}
import ../limits { Limits }
import ../spans { Span, total_size }
import ../too_long { length_unit }
import ./moves

// Unless there's only one, the pieces are on average at least half as long as a piece may be.
proof fn pieces_are_half_full(limits: Limits, size: Int) {
  require limits.error() is none and size >= 0
  decreases size

  claim size <= limits.max_piece_size
    or pieces_between_lines(limits, size) * limits.max_piece_size <= 2 * size

  // An alignment is no longer than a piece, so rounding down to one loses less than half.
  prove limits.max_piece_size < 2 * longest_inner_piece(limits)

  if size > limits.max_piece_size {
    pieces_are_half_full(limits, size - longest_inner_piece(limits))
  }
}

proof fn a_unit_makes_two_pieces(limits: Limits, size: Int) {
  require limits.error() is none and size >= 0
  decreases size

  spec unit = length_unit(limits)

  claim (pieces_between_lines(limits, size) - 1) * unit <= 2 * size
  claim (piece_count(limits, size) - 1) * unit <= 2 * size

  pieces_are_half_full(limits, size)
  if limits.boundary is some(boundary) and size > boundary {
    a_unit_makes_two_pieces(limits, size - boundary)
  }
}

// How many of a part's pieces may be short. They're its last, and the last before its first line.
pub spec fn short_piece_count(limits: Limits) -> Int {
  if limits.boundary is none { 1 } else { 2 }
}

proof fn few_pieces_are_short(limits: Limits, address: Int, size: Int) {
  require limits.error() is none and address >= 0 and size >= 0
  claim (piece_count_at(limits, address, size) - short_piece_count(limits)) * length_unit(limits)
    <= 2 * size

  head = limits.bytes_before_line(address, size)
  a_unit_makes_two_pieces(limits, size - head)
}

proof fn all_pieces_are_half_full(limits: Limits, parts: [Span]) {
  require limits.error() is none
  decreases parts.size

  claim (total_piece_count(limits, parts) - short_piece_count(limits) * parts.size)
      * length_unit(limits)
    <= 2 * total_size(parts)

  if parts.last() is some(last) {
    all_pieces_are_half_full(limits, parts[..parts.size - 1])
    few_pieces_are_short(limits, last.address, last.size)
  }
}

// The parts stand for the buffers, which either add up to at most `count` of length_unit, or are
// each no longer than one.
pub proof fn pieces_are_few(limits: Limits, buffers: [Span], parts: [Span], count: Int) {
  require limits.error() is none and count >= 0
  require addresses_of(parts).size == addresses_of(buffers).size
  require total_size(buffers) <= count * length_unit(limits)
    or every buffer in buffers { buffer.size <= length_unit(limits) }
  claim total_piece_count(limits, parts)
    <= short_piece_count(limits) * parts.size + 2 * max(count, buffers.size)

  moves.one_address_for_each_byte(buffers)
  moves.one_address_for_each_byte(parts)
  all_pieces_are_half_full(limits, parts)
  prove total_size(buffers) <= max(count, buffers.size) * length_unit(limits)
}
