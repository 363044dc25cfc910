// Terms for a Gauge's state, and facts about how many of a request's bytes fit.

part of fit

// Whether the counts are those of the request's first bytes, and within the limits.
spec fn Gauge.is_exact(self) -> Bool {
  requested = @request.addresses
  @limits.error() is none
    and @stretch_size <= @size <= requested.size <= Size.largest()
    and (@size - @stretch_size) % @limits.size_alignment == 0
    and (@stretch_size > 0) == (@size > 0 and must_copy(@limits, requested, @size - 1))
    and (@stretch_size == 0 or last_part_size(@limits, requested, @size) == @stretch_size)
    and @pieces_left == @limits.max_pieces - pieces_for(@limits, requested, @size - @stretch_size)
    and piece_count(@limits, @stretch_size) <= @pieces_left
    and not @wants_room
    and if @room is some(room) { @staged_size == room_for(@limits, requested, @size) <= room }
}

// Whether its bytes fit, and one more wouldn't.
spec fn Gauge.is_full(self) -> Bool {
  fits(@limits, @request.addresses, @size, @room)
    and not fits(@limits, @request.addresses, @size + 1, if @wants_room { @room } else { none })
}

spec fn Gauge.must_copy_next(self, count: Int) -> Bool {
  0 < count <= @request.addresses.size - @size
    and every i in @size..@size + count { must_copy(@limits, @request.addresses, i) }
}

// Whether the size bytes from this position on begin a part that stays in place.
spec fn begins_part_in_place(limits: Limits, requested: [Int], position: Int, size: Int) -> Bool {
  0 <= position < position + size <= requested.size
    and starts_part(limits, requested, position)
    and is_series(requested, position, requested[position], size)
    and every i in position..position + size { not must_copy(limits, requested, i) }
}

proof fn bytes_in_place_need(
  limits: Limits,
  requested: [Int],
  position: Int,
  size: Int,
  count: Int,
) {
  require begins_part_in_place(limits, requested, position, size) and 0 <= count <= size
  decreases count

  claim pieces_for(limits, requested, position + count)
    == pieces_for(limits, requested, position) + piece_count_at(limits, requested[position], count)
  claim room_for(limits, requested, position + count) == room_for(limits, requested, position)

  if count > 0 {
    part_goes_on(limits, requested, position, position + count)
    bytes_in_place_need(limits, requested, position, size, count - 1)
  }
}

proof fn staged_bytes_need(gauge: Gauge, count: Int) {
  require gauge.is_exact() and gauge.must_copy_next(count)

  spec limits = gauge.limits
  spec requested = gauge.request.addresses
  spec end = gauge.size + count
  spec before = room_for(limits, requested, gauge.size)

  claim last_part_size(limits, requested, end) == gauge.stretch_size + count
  claim pieces_for(limits, requested, end)
    == limits.max_pieces - gauge.pieces_left + piece_count(limits, gauge.stretch_size + count)
  claim room_for(limits, requested, end)
    == count
      + if gauge.stretch_size > 0 { before } else { rounded_up(before, limits.address_alignment) }

  part_goes_on(limits, requested, gauge.size, end)
  staged_bytes_take_room(limits, requested, gauge.size, end)
}

pub proof fn fewer_bytes_fit(limits: Limits, requested: [Int], count: Int, more: Int, room: Size?) {
  require 0 <= count <= more
  claim if fits(limits, requested, more, room) { fits(limits, requested, count, room) }

  pieces_only_grow(limits, requested, count, more)
  room_only_grows(limits, requested, count, more)
}
