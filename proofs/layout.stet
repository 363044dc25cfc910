// The terms and lemmas that only the proofs inside layout.stet use.

part of layout

// How many of the request's bytes have been dealt with.
spec fn Cutter.position(self) -> Int { total_size(@layout.parts) + @stretch_size }

spec fn Cutter.staged_end(self) -> Int { @bounce.address + @layout.staged_size }

// Where the device will see each byte that has been dealt with.
spec fn Cutter.seen(self) -> [Int] {
  addresses_of(@layout.parts) + range_list(@staged_end() - @stretch_size, @staged_end())
}

spec fn Cutter.must_copy(self, position: Int) -> Bool {
  must_copy(@limits, @request.addresses, position)
}

// A stretch is never cut in two, which would waste room on padding.
spec fn Cutter.may_end_stretch(self) -> Bool {
  not (0 < @position() < @request.addresses.size
    and @must_copy(@position() - 1)
    and @must_copy(@position()))
}

spec fn Cutter.lacks_room(self) -> Bool {
  room_for(@limits, @request.addresses, @request.addresses.size) > @bounce.size
}

// Whether the span holds the request's next bytes.
spec fn Cutter.is_next(self, span: Span) -> Bool {
  not span.wraps()
    and span.misses(@bounce)
    and is_series(@request.addresses, @position(), span.address, span.size)
}

// Whether the span also has all of the bytes that they can be joined with.
spec fn Cutter.is_next_run(self, run: Span) -> Bool {
  @is_next(run)
    and is_break(@request.addresses, @position())
    and is_break(@request.addresses, @position() + run.size)
}

// Whether nothing has been staged so far, and none of the run needs to be.
spec fn Cutter.keeps_whole(self, run: Span) -> Bool {
  @layout.staged_size == 0
    and @layout.copies.is_empty()
    and (run.size == 0 or @limits.suits(run.address, run.size))
}

proof fn part_in_place_takes_pieces(limits: Limits, requested: [Int], position: Int, part: Span) {
  require is_series(requested, position, part.address, part.size) and part.size > 0
  require every i in position..position + part.size { not must_copy(limits, requested, i) }
  require starts_part(limits, requested, position)
  claim pieces_for(limits, requested, position + part.size)
    == pieces_for(limits, requested, position) + piece_count_at(limits, part.address, part.size)

  part_goes_on(limits, requested, position, position + part.size)
}

spec fn Cutter.piece_count(self) -> Int { total_piece_count(@limits, @layout.parts) }

proof fn shifting_keeps_pieces(limits: Limits, bounce: Span, parts: [Span], shifted: [Span]) {
  require can_stage_in(limits, bounce) and shifted.size == parts.size
  require every i, part in parts {
    shifted[i] == part
      or (shifted[i].size == part.size > 0
        and part.lies_in(bounce.address, bounce.end())
        and shifted[i].lies_in(bounce.address, bounce.end()))
  }

  decreases parts.size

  claim total_piece_count(limits, shifted) == total_piece_count(limits, parts)

  last = parts.size - 1
  if last >= 0 {
    shifting_keeps_pieces(limits, bounce, parts[..last], shifted[..last])
  }
}
