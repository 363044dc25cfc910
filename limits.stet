// What a device accepts.

import ./proofs/multiples { mask_is_remainder }
import ./spans { Span }

pub data Limits {
  address_alignment: Size = 1,  // Each piece starts at a multiple of this power of two.
  size_alignment: Size = 1,     // Each piece's size is a multiple of this power of two.
  max_piece_size: Size = Size.largest(),
  max_pieces: Size = Size.largest(),  // This is for one transfer.
  lowest_address: u64 = 0,
  highest_address: u64 = u64.max_value(),  // The device can reach this address too.
  boundary: Size? = none,  // No piece crosses a line, which is a multiple of this power of two.
}

pub type LimitsError =
  | alignment_not_power_of_two
  | max_piece_size_below_alignment
  | no_pieces_allowed
  | nothing_reachable
  | boundary_not_power_of_two
  | boundary_below_address_alignment
  | size_alignment_above_address_alignment  // This is allowed if there's no boundary.

LimitsError is Shown {
  fn text(self) -> Text {
    match self {
      :alignment_not_power_of_two => "address_alignment and size_alignment must be powers of two"
      :max_piece_size_below_alignment => "max_piece_size can't be less than either alignment"
      :no_pieces_allowed => "max_pieces must be at least 1"
      :nothing_reachable => "lowest_address can't be above highest_address"
      :boundary_not_power_of_two => "boundary must be a power of two"
      :boundary_below_address_alignment => "boundary can't be less than address_alignment"
      :size_alignment_above_address_alignment =>
        "with a boundary, size_alignment can't be more than address_alignment"
    }
  }
}

// Returns what's wrong with the description itself, if anything.
pub fn Limits.error(self) -> LimitsError? {
  claim (result is none)
    == (@address_alignment.is_power_of_two()
      and @size_alignment.is_power_of_two()
      and @address_alignment <= @max_piece_size
      and @size_alignment <= @max_piece_size
      and @max_pieces >= 1
      and @lowest_address <= @highest_address
      and if @boundary is some(boundary) {
        boundary.is_power_of_two() and @size_alignment <= @address_alignment <= boundary
      })

  @basic_error() else @boundary_error()
}

// Returns what's wrong with the limits that every device has, if anything.
internal fn Limits.basic_error(self) -> LimitsError? {
  if not @address_alignment.is_power_of_two() or not @size_alignment.is_power_of_two() {
    :alignment_not_power_of_two
  } else if @max_piece_size < max(@address_alignment, @size_alignment) {
    // Otherwise a long buffer couldn't be cut into legal pieces, even in the bounce buffer.
    :max_piece_size_below_alignment
  } else if @max_pieces == 0 {
    :no_pieces_allowed
  } else if @lowest_address > @highest_address {
    :nothing_reachable
  } else {
    none
  }
}

// Returns what's wrong with the boundary, if there is one.
internal fn Limits.boundary_error(self) -> LimitsError? {
  boundary = try @boundary
  if not boundary.is_power_of_two() {
    :boundary_not_power_of_two
  } else if boundary < @address_alignment {
    :boundary_below_address_alignment
  } else if @size_alignment > @address_alignment {
    // Otherwise a cut at a line could leave a piece whose size isn't aligned.
    :size_alignment_above_address_alignment
  } else {
    none
  }
}

// Returns how many of the span's bytes come before the first line that it crosses, or all of them.
internal fn Limits.size_before_line(self, span: Span) -> Size {
  proved require @error() is none
  claim result == @bytes_before_line(span.address, span.size)

  boundary = @boundary else return span.size
  proof mask_is_remainder(span.address, boundary)
  min(span.size, boundary - Int(span.address & u64(boundary - 1)))
}

internal fn Limits.has_line_in(self, span: Span) -> Bool {
  proved require @error() is none
  claim result == not @is_between_lines(span.address, span.size)

  @size_before_line(span) < span.size
}

// Whether the device can reach every byte of the span.
pub fn Limits.reaches(self, span: Span) -> Bool {
  claim result
    == (span.size == 0
      or (@lowest_address <= span.address and span.address + span.size - 1 <= @highest_address))

  span.size == 0
    or (@lowest_address <= span.address <= @highest_address
      and u64(span.size - 1) <= @highest_address - span.address)
}

// Whether these bytes are all on the same side of every line.
pub spec fn Limits.is_between_lines(self, address: Int, size: Int) -> Bool {
  if @boundary is some(boundary) { boundary > 0 and address % boundary + size <= boundary }
}

pub spec fn Limits.bytes_before_line(self, address: Int, size: Int) -> Int {
  if @boundary is some(boundary) and boundary > 0 {
    min(size, boundary - address % boundary)
  } else {
    size
  }
}

// What "legal" means for one piece. It's only for claims, so it shares nothing with the planner.
pub spec fn Limits.allows(self, piece: Span) -> Bool {
  @address_alignment > 0
    and piece.address % @address_alignment == 0
    and @size_alignment > 0
    and piece.size % @size_alignment == 0
    and 1 <= piece.size <= @max_piece_size
    and @lowest_address <= piece.address
    and piece.address + piece.size - 1 <= @highest_address
    and @is_between_lines(piece.address, piece.size)
}

// Whether these bytes would be a legal piece, if a piece could be of any length and cross lines.
pub spec fn Limits.suits(self, address: Int, size: Int) -> Bool {
  @address_alignment > 0
    and address % @address_alignment == 0
    and @size_alignment > 0
    and size % @size_alignment == 0
    and size >= 1
    and @lowest_address <= address
    and address + size - 1 <= @highest_address
}
