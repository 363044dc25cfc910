// What a device accepts.

import ./spans { Span }

pub data Limits {
  address_alignment: Size = 1,  // Each piece starts at a multiple of this power of two.
  size_alignment: Size = 1,     // Each piece's size is a multiple of this power of two.
  max_piece_size: Size = Size.largest(),
  max_pieces: Size = Size.largest(),  // This is for one transfer.
  lowest_address: u64 = 0,
  highest_address: u64 = u64.max_value(),  // The device can reach this address too.
}

pub type LimitsError =
  | alignment_not_power_of_two
  | max_piece_size_below_alignment
  | no_pieces_allowed
  | nothing_reachable

LimitsError is Shown {
  fn text(self) -> Text {
    match self {
      :alignment_not_power_of_two => "address_alignment and size_alignment must be powers of two"
      :max_piece_size_below_alignment => "max_piece_size can't be less than either alignment"
      :no_pieces_allowed => "max_pieces must be at least 1"
      :nothing_reachable => "lowest_address can't be above highest_address"
    }
  }
}

// Returns what's wrong with the description itself, if anything.
pub fn Limits.error(self) -> LimitsError? {
  claim (result is none)
    == (@address_alignment.is_power_of_two()
      and @size_alignment.is_power_of_two()
      and @address_alignment <= @max_piece_size
      and @size_alignment <= @max_piece_size
      and @max_pieces >= 1
      and @lowest_address <= @highest_address)

  if not @address_alignment.is_power_of_two() or not @size_alignment.is_power_of_two() {
    :alignment_not_power_of_two
  } else if @max_piece_size < max(@address_alignment, @size_alignment) {
    // Otherwise a long buffer couldn't be cut into legal pieces, even in the bounce buffer.
    :max_piece_size_below_alignment
  } else if @max_pieces == 0 {
    :no_pieces_allowed
  } else if @lowest_address > @highest_address {
    :nothing_reachable
  } else {
    none
  }
}

// Whether the device can reach every byte of the span.
pub fn Limits.reaches(self, span: Span) -> Bool {
  claim result
    == (span.size == 0
      or (@lowest_address <= span.address and span.address + span.size - 1 <= @highest_address))

  span.size == 0
    or (@lowest_address <= span.address <= @highest_address
      and u64(span.size - 1) <= @highest_address - span.address)
}

// What "legal" means for one piece. It's only for claims, so it shares nothing with the planner.
pub spec fn Limits.allows(self, piece: Span) -> Bool {
  @address_alignment > 0
    and piece.address % @address_alignment == 0
    and @size_alignment > 0
    and piece.size % @size_alignment == 0
    and 1 <= piece.size <= @max_piece_size
    and @lowest_address <= piece.address
    and piece.address + piece.size - 1 <= @highest_address
}

// Whether these bytes would be a legal piece, if a piece could be of any length.
pub spec fn Limits.suits(self, address: Int, size: Int) -> Bool {
  @address_alignment > 0
    and address % @address_alignment == 0
    and @size_alignment > 0
    and size % @size_alignment == 0
    and size >= 1
    and @lowest_address <= address
    and address + size - 1 <= @highest_address
}
