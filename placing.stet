// Turns a layout into a plan, for a request or for a block that's copied whole.

part of scatter

// Finds staging space for a layout of these buffers, and makes it a plan. It lists every piece, so
// the caller must already have refused what's too long.
inline fn Planner.place(
  edit self,
  take layout: Layout,
  buffers: [Span],
  total: Size,
  direction: Direction,
) -> Plan fails Refusal {
  proved require @is_well_formed(buffers) and total == total_size(buffers)
  proved require layout.is_legal(@limits, @usable, @usable.address)
  proved require layout.covers(addresses_of(buffers), @usable.address)

  spec requested = addresses_of(buffers)
  spec needed = old layout.staged_size

  claim @has_setup_of(old self)
  claim if fails refusal {
    identical(self, old self) and refusal is :bounce_buffer_busy and not @has_room_for(needed)
  }

  claim if succeeds { @has_made(result) and @has_reserved(result, old self) }
  claim if succeeds {
    (old self).is_lowest_space(result.staging, needed) and (old self).has_room_for(needed)
  }

  claim if succeeds and needed > 0 {
    distance = result.staging.address - @usable.address
    addresses_of(result.pieces)
      == moves.shifted_addresses(addresses_of(old layout.parts), @usable, distance)
  }

  claim if succeeds {
    result.covers(requested, direction) and result.start == 0 and result.size == total
  }

  claim if succeeds {
    result.max_pieces == @limits.max_pieces
      and every piece in result.pieces { @limits.allows(piece) }
  }

  claim if succeeds {
    result.pieces.size == total_piece_count(@limits, old layout.parts)
  }

  claim if succeeds and old layout.copies.is_empty() {
    result.copies_before.is_empty() and result.copies_after.is_empty()
  }

  // The bytes that are staged are those that the layout staged.
  claim if succeeds {
    every i, address in requested {
      (addresses_of(result.pieces)[i] == address) == (addresses_of(old layout.parts)[i] == address)
    }
  }

  // Nothing can fail once the space has been reserved.
  var held = Span { address: @usable.address, size: 0 }
  if layout.staged_size > 0 {
    proof room_is_at_an_offset(self, layout.staged_size)
    space = @staging.reserve(layout.staged_size) else fail :bounce_buffer_busy
    held = Span { address: @usable.address + u64(space.start), size: space.end - space.start }
    prove (old self).has_room_at(held.address, layout.staged_size)
    proof moves.bytes_miss_what_their_spans_do(buffers, @usable)
    proof moves.shifting_bytes_shifts_needed_moves(
      addresses_of(buffers),
      addresses_of(layout.parts),
      @usable,
      space.start,
    )
    layout.move_staging(proof_only(@limits), @usable, space.start)
  }

  // The layout is now right for the space that's held, wherever that is.
  prove layout.covers(addresses_of(buffers), held.address) and layout.staged_size <= held.size

  copies_after = if direction is :to_device {
    []
  } else {
    layout.copies.map(each => each.reversed())
  }

  proof if direction is not :to_device {
    moves.reversing_copies_reverses_moves(layout.copies, copies_after)
  }

  pieces = split(@limits, take layout.parts)
  proof moves.one_address_for_each_byte(buffers)
  proof moves.one_address_for_each_byte(pieces)
  Plan {
    pieces,
    copies_before: if direction is :from_device { [] } else { take layout.copies },
    copies_after,
    staging: held,
    start: 0,
    size: total,
    max_pieces: @limits.max_pieces,
    planner_id: @id,
  }
}
