// The rule that refuses a request as too long. A plan lists all of its pieces, so without this rule
// a wild length could fill the host's memory.
//
// Length is judged in *units*, and a buffer is *long* if it has more than one. A request is too
// long if it adds up to more than 2^24 units, and has a long buffer. Other buffers make only a few
// pieces each, so there may be any number of them.

import ./limits { Limits }
import ./spans { Span, bytes_before_longer, total_size }

// This many units make at most about 2^25 pieces.
pub const max_units = 1 << 24

// A unit makes about two pieces at most, whether it's alignment or lines that cut them short.
pub fn length_unit(limits: Limits) -> Size {
  boundary = limits.boundary else return limits.max_piece_size
  min(limits.max_piece_size, 2 * boundary)
}

// Returns how many of some buffers' first bytes a request may have, if short_size of their bytes
// come before the first long buffer. This is the rule, and the functions below only apply it.
pub inline fn allowed_size(limits: Limits, short_size: Size) -> i128 {
  unit = i128(length_unit(limits))

  // A request that ends within one unit of the long buffer's start has too little of it to be long.
  max(unit * max_units, i128(short_size) + unit)
}

// Whether a request of this size is allowed, whatever its buffers are.
pub inline fn is_always_allowed(limits: Limits, size: Size) -> Bool {
  i128(size) <= allowed_size(limits, 0)
}

pub inline fn is_too_long(limits: Limits, buffers: [Span], total: Size) -> Bool {
  proved require total == total_size(buffers)

  // The first test only saves most requests a look at their buffers.
  not is_always_allowed(limits, total)
    and i128(total) > allowed_size(limits, size_before_long_buffer(limits, buffers))
}

// Returns how many bytes come before the first long buffer, or all of them if there's none.
pub fn size_before_long_buffer(limits: Limits, buffers: [Span]) -> Size {
  proved require total_size(buffers) <= Size.largest()
  claim result == bytes_before_longer(buffers, length_unit(limits))

  unit = length_unit(limits)
  var size: Size = 0
  for index, buffer in buffers {
    invariant size + bytes_before_longer(buffers[index..], unit)
      == bytes_before_longer(buffers, unit)

    if buffer.size > unit { break }
    size += buffer.size
  }

  size
}
