// The terms and lemmas that only the proofs inside layout.stet use.

part of layout

// How many of the request's bytes have been dealt with.
spec fn Cutter.position(self) -> Int { total_size(@layout.parts) + @stretch_size }

spec fn Cutter.staged_end(self) -> Int { @bounce.address + @layout.staged_size }

// Where the device will see each byte that has been dealt with.
spec fn Cutter.seen(self) -> [Int] {
  addresses_of(@layout.parts) + range_list(@staged_end() - @stretch_size, @staged_end())
}

spec fn Cutter.must_copy(self, position: Int) -> Bool {
  must_copy(@limits, @request.addresses, position)
}

// A stretch is never cut in two, which would waste room on padding.
spec fn Cutter.may_end_stretch(self) -> Bool {
  not (0 < @position() < @request.addresses.size
    and @must_copy(@position() - 1)
    and @must_copy(@position()))
}

spec fn Cutter.lacks_room(self) -> Bool {
  room_for(@limits, @request.addresses, @request.addresses.size) > @bounce.size
}

// Whether the span holds the request's next bytes.
spec fn Cutter.is_next(self, span: Span) -> Bool {
  not span.wraps()
    and span.misses(@bounce)
    and is_series(@request.addresses, @position(), span.address, span.size)
}

// Whether the span also has all of the bytes that they can be joined with.
spec fn Cutter.is_next_run(self, run: Span) -> Bool {
  @is_next(run)
    and is_break(@request.addresses, @position())
    and is_break(@request.addresses, @position() + run.size)
}

// Whether nothing has been staged so far, and none of the run needs to be.
spec fn Cutter.keeps_whole(self, run: Span) -> Bool {
  @layout.staged_size == 0
    and @layout.copies.is_empty()
    and (run.size == 0 or @limits.suits(run.address, run.size))
}

// Whether the device can use this part of a run in place, once it's split.
spec fn can_stay_in_place(
  limits: Limits,
  run: Span,
  stretch_size: Int,
  start: Int,
  end: Int,
) -> Bool {
  0 <= start < end <= run.size
    and limits.suits(run.address + start, end - start)
    and (stretch_size + start) % limits.size_alignment == 0
}

// Whether every such part lies from start up to end.
spec fn has_every_part_in_place(
  limits: Limits,
  run: Span,
  stretch_size: Int,
  start: Int,
  end: Int,
) -> Bool {
  every from in 0..run.size {
    every to in 0..=run.size {
      if can_stay_in_place(limits, run, stretch_size, from, to) { start <= from and to <= end }
    }
  }
}

pub proof fn bytes_in_place_need_no_copy(
  limits: Limits,
  requested: [Int],
  position: Int,
  part: Span,
) {
  require is_series(requested, position, part.address, part.size)
  require limits.suits(part.address, part.size) and position % limits.size_alignment == 0
  claim every i in position..position + part.size { not must_copy(limits, requested, i) }
  claim room_for(limits, requested, position + part.size) == room_for(limits, requested, position)

  // The part itself is the piece that could hold them.
  prove fits_in_place(limits, requested, position, position + part.size)
}

proof fn part_in_place_takes_pieces(limits: Limits, requested: [Int], position: Int, part: Span) {
  require is_series(requested, position, part.address, part.size) and part.size > 0
  require every i in position..position + part.size { not must_copy(limits, requested, i) }
  require starts_part(limits, requested, position)
  claim pieces_for(limits, requested, position + part.size)
    == pieces_for(limits, requested, position) + piece_count_at(limits, part.address, part.size)

  part_goes_on(limits, requested, position, position + part.size)
}

// A piece can't reach past a break, so one that holds any of a run in place is a part of that run.
pub proof fn other_bytes_must_be_copied(
  limits: Limits,
  requested: [Int],
  position: Int,
  run: Span,
  stretch_size: Int,
  start: Int,
  end: Int,
) {
  require limits.error() is none
  require is_series(requested, position, run.address, run.size)
  require is_break(requested, position) and is_break(requested, position + run.size)
  require 0 <= stretch_size <= position and (position - stretch_size) % limits.size_alignment == 0
  require has_every_part_in_place(limits, run, stretch_size, start, end)
  claim every i in position..position + run.size {
    start <= i - position < end or must_copy(limits, requested, i)
  }

  prove every from in 0..position + run.size {
    every to in position + 1..=requested.size {
      if fits_in_place(limits, requested, from, to) {
        start <= from - position and to - position <= end
      }
    }
  }
}

// As in part_in_place, `aligned` is the first offset that's in reach and has an aligned address,
// and `start` is the first from there on that leaves the stretch an aligned size.
proof fn no_part_in_place_starts_sooner(
  limits: Limits,
  run: Span,
  stretch_size: Int,
  aligned: Int,
  start: Int,
  from: Int,
  to: Int,
) {
  require limits.error() is none and stretch_size >= 0
  require can_stay_in_place(limits, run, stretch_size, from, to)
  require 0 <= aligned
    and run.address + aligned < max(run.address, limits.lowest_address) + limits.address_alignment
  require (run.address + aligned) % limits.address_alignment == 0
  require aligned <= start < aligned + limits.size_alignment
    and (stretch_size + start) % limits.size_alignment == 0
  claim start <= from and (run.address + start) % limits.address_alignment == 0
  claim (to - start) % limits.size_alignment == 0 and start + limits.size_alignment <= to

  spec address_unit = limits.address_alignment
  spec size_unit = limits.size_alignment
  multiples_subtract(stretch_size + from, stretch_size + start, size_unit)
  if address_unit <= size_unit {
    larger_alignment_implies_smaller(from - start, address_unit, size_unit)
  } else {
    larger_alignment_implies_smaller(from - aligned, size_unit, address_unit)
  }
}

// The run is in reach up to `end`.
proof fn part_in_place_is_longest(
  limits: Limits,
  run: Span,
  stretch_size: Int,
  aligned: Int,
  start: Int,
  end: Int,
) {
  require limits.error() is none and stretch_size >= 0
  require 0 <= aligned
    and run.address + aligned < max(run.address, limits.lowest_address) + limits.address_alignment
  require (run.address + aligned) % limits.address_alignment == 0
  require aligned <= start < aligned + limits.size_alignment
    and (stretch_size + start) % limits.size_alignment == 0
  require end == min(run.size, limits.highest_address + 1 - run.address)

  spec unit = limits.size_alignment
  spec has_part = (run.address + start) % limits.address_alignment == 0 and start + unit <= end
  spec size = (end - start) - (end - start) % unit

  claim if has_part {
    has_every_part_in_place(limits, run, stretch_size, start, start + size)
  } else {
    has_every_part_in_place(limits, run, stretch_size, 0, 0)
  }

  prove every from in 0..run.size {
    every to in 0..=run.size {
      if can_stay_in_place(limits, run, stretch_size, from, to) {
        has_part and start <= from and to <= start + size
      }
    }
  } by {
    no_part_in_place_starts_sooner(limits, run, stretch_size, aligned, start, from, to)
  }
}

pub proof fn staged_bytes_take_room(limits: Limits, requested: [Int], start: Int, end: Int) {
  require 0 <= start < end and every i in start..end { must_copy(limits, requested, i) }
  claim room_for(limits, requested, end) == room_for(limits, requested, start + 1) + end - start - 1
}

pub proof fn room_only_grows(limits: Limits, requested: [Int], count: Int, more: Int) {
  require count <= more
  claim room_for(limits, requested, count) <= room_for(limits, requested, more)
}

pub spec fn total_piece_count(limits: Limits, parts: [Span]) -> Int {
  parts.sum(part => piece_count_at(limits, part.address, part.size))
}

spec fn Cutter.piece_count(self) -> Int { total_piece_count(@limits, @layout.parts) }

proof fn all_pieces_are_half_full(limits: Limits, parts: [Span]) {
  require limits.error() is none
  decreases parts.size

  claim (total_piece_count(limits, parts) - short_piece_count(limits) * parts.size)
      * length_unit(limits)
    <= 2 * total_size(parts)

  if parts.last() is some(last) {
    all_pieces_are_half_full(limits, parts[..parts.size - 1])
    few_pieces_are_short(limits, last.address, last.size)
  }
}

// The parts stand for the buffers, which either add up to at most `count` of length_unit, or are
// each no longer than one.
pub proof fn pieces_are_few(limits: Limits, buffers: [Span], parts: [Span], count: Int) {
  require limits.error() is none and count >= 0
  require addresses_of(parts).size == addresses_of(buffers).size
  require total_size(buffers) <= count * length_unit(limits)
    or every buffer in buffers { buffer.size <= length_unit(limits) }
  claim total_piece_count(limits, parts)
    <= short_piece_count(limits) * parts.size + 2 * max(count, buffers.size)

  moves.one_address_for_each_byte(buffers)
  moves.one_address_for_each_byte(parts)
  all_pieces_are_half_full(limits, parts)
  prove total_size(buffers) <= max(count, buffers.size) * length_unit(limits)
}

// Staged parts cross no line, wherever in the bounce buffer they are.
pub proof fn staged_part_takes_pieces(limits: Limits, bounce: Span, address: Int, size: Int) {
  require can_stage_in(limits, bounce) and size > 0
  require bounce.address <= address and address + size <= bounce.end()
  claim piece_count_at(limits, address, size) == piece_count(limits, size)
}

proof fn shifting_keeps_pieces(limits: Limits, bounce: Span, parts: [Span], shifted: [Span]) {
  require can_stage_in(limits, bounce) and shifted.size == parts.size
  require every i, part in parts {
    shifted[i] == part
      or (shifted[i].size == part.size > 0
        and part.lies_in(bounce.address, bounce.end())
        and shifted[i].lies_in(bounce.address, bounce.end()))
  }

  decreases parts.size

  claim total_piece_count(limits, shifted) == total_piece_count(limits, parts)

  last = parts.size - 1
  if last >= 0 {
    shifting_keeps_pieces(limits, bounce, parts[..last], shifted[..last])
  }
}
