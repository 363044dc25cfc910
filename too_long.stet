// The rule that refuses a request as too long. A plan lists all of its pieces, so without this rule
// a wild length could fill the host's memory.
//
// Length is judged in *units*, and a buffer is *long* if it has more than one. A request is too
// long if it adds up to more than 2^24 units, and has a long buffer. Other buffers make only a few
// pieces each, so there may be any number of them.

import ./limits { Limits }
import ./spans { Span, bytes_before_longer, total_size }

// This many units make at most about 2^25 pieces.
pub const max_units = 1 << 24

// A unit makes about two pieces at most, whether it's alignment or lines that cut them short.
pub fn length_unit(limits: Limits) -> Size {
  boundary = limits.boundary else return limits.max_piece_size
  min(limits.max_piece_size, 2 * boundary)
}

// Returns how many bytes a request may have, whatever its buffers are.
pub inline fn always_allowed_size(limits: Limits) -> i128 { i128(length_unit(limits)) * max_units }

pub inline fn is_too_long(limits: Limits, buffers: [Span], total: Size) -> Bool {
  unit = length_unit(limits)
  i128(total) > always_allowed_size(limits) and buffers.any(buffer => buffer.size > unit)
}

// Returns how many of some buffers' first bytes make a request that isn't too long, if short_size
// of their bytes come before the first long buffer. Cut down to one unit, that buffer isn't long,
// so a request may have that much of it.
pub inline fn allowed_size(limits: Limits, short_size: Size) -> i128 {
  max(always_allowed_size(limits), i128(short_size) + i128(length_unit(limits)))
}

// Returns how many bytes come before the first long buffer, or all of them if there's none.
pub fn size_before_long_buffer(limits: Limits, buffers: [Span]) -> Size {
  proved require total_size(buffers) <= Size.largest()
  claim result == bytes_before_longer(buffers, length_unit(limits))

  unit = length_unit(limits)
  var size: Size = 0
  for index, buffer in buffers {
    invariant size + bytes_before_longer(buffers[index..], unit)
      == bytes_before_longer(buffers, unit)

    if buffer.size > unit { break }
    size += buffer.size
  }

  size
}
