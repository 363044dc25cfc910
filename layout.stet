// Cuts a request into legal pieces. lay_out decides where each byte goes, in one pass over the
// buffers, and split then cuts up whatever is too long or crosses a line.
//
// Buffers that are adjacent in memory are joined into a run. Each run has at most one part that the
// device can use in place. The bytes between two such parts, which may come from many runs, are a
// stretch, and are packed together in the bounce buffer.
//
// `stet doc layout.stet --code` prints this file without its proofs.

part proofs/layout

import ./bytewise {
  addresses_of, are_staged_in, copies_only_what_it_must, is_break, is_series, last_part_size,
  longest_inner_piece, moves_needed, moves_of, must_copy, piece_count, piece_count_at,
  pieces_between_lines, pieces_for, pieces_needed, room_for, room_needed, starts_part,
  total_piece_count,
}
import ./limits { Limits }
import ./proofs/counts {
  cutting_at_a_line, inner_bytes_cross_no_line, joining_adds_no_pieces, staged_part_takes_pieces,
}
import ./proofs/in_place {
  can_stay_in_place, has_every_part_in_place, other_bytes_must_be_copied, part_in_place_is_longest,
}
import ./proofs/moves
import ./proofs/multiples { larger_alignment_implies_smaller, mask_is_remainder, multiples_add }
import ./proofs/parts { part_goes_on }
import ./proofs/room { bytes_in_place_need_no_copy, room_only_grows, staged_bytes_take_room }
import ./spans { ByteCopy, Span, total_size }
import ./staging { align_up }

pub data Layout {
  parts: List<Span> = [],  // Each would be a legal piece, but may be too long or cross lines.
  copies: List<ByteCopy> = [],  // These go from the buffers to the bounce buffer.
  staged_size: Size = 0,  // How much of the bounce buffer is used, from its start, with padding.
}

// Each part is legal but for its length, and is either clear of the bounce buffer or in the space
// that's in use, which begins at start. Each copy goes to that space.
pub spec fn Layout.is_legal(self, limits: Limits, bounce: Span, start: Int) -> Bool {
  start + @staged_size <= bounce.end()
    and (every each in @copies { each.size > 0 and start <= each.to < start + @staged_size })
    and every part in @parts {
      limits.suits(part.address, part.size)
        and (part.misses(bounce) or part.lies_in(start, start + @staged_size))
    }
}

// The parts stand for the requested bytes, and the copies move just those that aren't in place.
pub spec fn Layout.covers(self, requested: [Int], start: Int) -> Bool {
  addresses_of(@parts).size == requested.size
    and moves_of(@copies) == moves_needed(requested, addresses_of(@parts))
    and are_staged_in(moves_of(@copies), start, start + @staged_size)
}

pub spec fn can_stage_in(limits: Limits, bounce: Span) -> Bool {
  limits.error() is none
    and limits.reaches(bounce)
    and limits.is_between_lines(bounce.address, bounce.size)
    and (bounce.size == 0 or bounce.address % limits.address_alignment == 0)
}

pub data NoRoom {}

// Lays a request out as if it had the whole bounce buffer to itself.
pub fn lay_out(limits: Limits, bounce: Span, buffers: [Span]) -> Layout fails NoRoom {
  proved require can_stage_in(limits, bounce)
  proved require every buffer in buffers { not buffer.wraps() and buffer.misses(bounce) }
  proved require total_size(buffers) <= Size.largest()
  proved require total_size(buffers) % limits.size_alignment == 0

  claim if succeeds { result.is_legal(limits, bounce, bounce.address) }
  claim if succeeds { result.covers(addresses_of(buffers), bounce.address) }
  claim if succeeds {
    copies_only_what_it_must(limits, addresses_of(buffers), addresses_of(result.parts))
  }

  claim fails == (room_needed(limits, buffers) > bounce.size)
  claim if succeeds { result.staged_size == room_needed(limits, buffers) }
  claim if succeeds { result.parts.size <= 2 * buffers.size + 1 }
  claim if succeeds {
    total_piece_count(limits, result.parts) == pieces_needed(limits, buffers)
  }

  spec is_legal_list = every buffer in buffers { buffer.size == 0 or limits.allows(buffer) }
  claim if is_legal_list {
    succeeds
      and result.copies.is_empty()
      and result.staged_size == 0
      and total_piece_count(limits, result.parts) <= buffers.size
  }

  proof moves.one_address_for_each_byte(buffers)
  spec request = Request { addresses: addresses_of(buffers) }
  var cutter = Cutter { limits, bounce, request: proof_only(request) }
  var run = Span { address: 0, size: 0 }
  cutter.layout.parts.reserve(buffers.size)
  for index, buffer in buffers {
    invariant cutter.limits == limits and cutter.bounce == bounce and cutter.request == request
    invariant cutter.position() + run.size == total_size(buffers[..index])
    invariant cutter.is_next(run) and is_break(request.addresses, cutter.position())
    invariant run.size > 0 or cutter.position() == 0
    invariant cutter.layout.parts.size + 2 * min(run.size, 1) <= 2 * index
    invariant if is_legal_list {
      cutter.keeps_whole(run)
        and cutter.piece_count() + piece_count_at(limits, run.address, run.size) <= index
    }

    proof moves.span_is_in_request(buffers, index)
    if run.is_followed_by(buffer) {
      proof if is_legal_list and run.size > 0 and buffer.size > 0 {
        joining_adds_no_pieces(limits, run.address, run.size, buffer.size)
      }

      run.size += buffer.size
    } else if buffer.size > 0 {
      cutter.add_run(run)
      run = buffer
    }
  }

  cutter.add_run(run)
  cutter.end_stretch()
  cutter.layout
}

// Packs all of the runs' bytes together at the start of the bounce buffer, which must have room.
pub fn lay_out_whole(bounce: Span, runs: [Span]) -> Layout {
  proved require not bounce.wraps() and total_size(runs) <= bounce.size
  proved require every run in runs { run.size > 0 and run.misses(bounce) }

  claim result.staged_size == total_size(runs) and result.parts.size == 1
  claim result.parts[0].address == bounce.address and result.parts[0].size == total_size(runs)
  claim result.covers(addresses_of(runs), bounce.address)
  claim every each in result.copies {
    each.size > 0 and bounce.address <= each.to < bounce.address + result.staged_size
  }

  spec requested = addresses_of(runs)
  proof moves.one_address_for_each_byte(runs)
  var copies = List<ByteCopy>(), size: Size = 0
  for index, run in runs {
    invariant size == total_size(runs[..index])
    invariant moves_of(copies)
      == moves_needed(requested, range_list(bounce.address, bounce.address + size))
    invariant are_staged_in(moves_of(copies), bounce.address, bounce.address + size)
    invariant every each in copies {
      each.size > 0 and bounce.address <= each.to < bounce.address + size
    }

    spec end = bounce.address + size
    proof moves.span_is_in_request(runs, index)
    proof moves.needed_moves_grow(
      requested,
      range_list(bounce.address, end),
      run.address,
      end,
      run.size,
    )
    prove range_list(bounce.address, end + run.size)
      == range_list(bounce.address, end) + range_list(end, end + run.size)
    copies.push(ByteCopy { from: run.address, to: bounce.address + u64(size), size: run.size })
    size += run.size
  }

  Layout { parts: [Span { address: bounce.address, size }], copies, staged_size: size }
}

// Moves all that's staged further into the bounce buffer. No buffer may overlap that, so an address
// is enough to tell a staged part from one that's used in place.
pub fn Layout.move_staging(edit self, limits: ProofOnly<Limits>, bounce: Span, distance: Size) {
  proved require can_stage_in(limits, bounce) and @is_legal(limits, bounce, bounce.address)
  proved require distance % limits.address_alignment == 0 and distance + @staged_size <= bounce.size
  claim @is_legal(limits, bounce, bounce.address + distance) and @staged_size == old @staged_size
  claim addresses_of(@parts) == moves.shifted_addresses(addresses_of(old @parts), bounce, distance)
  claim moves_of(@copies) == moves.shifted_moves(moves_of(old @copies), distance)
  claim total_piece_count(limits, @parts) == total_piece_count(limits, old @parts)

  if distance == 0 { return }
  for edit part in @parts {
    if bounce.has(part.address) { part.address += u64(distance) }
  }

  for edit each in @copies { each.to += u64(distance) }
  proof moves.shifting_pieces_shifts_bytes(old @parts, @parts, bounce, distance)
  proof shifting_keeps_pieces(limits, bounce, old @parts, @parts)
  proof moves.shifting_copies_shifts_moves(old @copies, @copies, distance)
}

pub spec data Request { addresses: List<Int> }

type Cutter {
  limits: Limits,
  bounce: Span,
  request: ProofOnly<Request>,
  layout: Layout = Layout {},
  stretch_size: Size = 0,  // The last bytes that were staged, which aren't in a part yet.
}
  // The parts are legal, and the stretch starts where a piece may.
  claim can_stage_in(@limits, @bounce) and @layout.is_legal(@limits, @bounce, @bounce.address)
  claim total_size(@layout.parts) % @limits.size_alignment == 0
  claim @stretch_size <= @layout.staged_size
  claim @stretch_size == 0 or (@layout.staged_size - @stretch_size) % @limits.address_alignment == 0

  // The parts and the stretch cover the request up to the position.
  claim @position() == @seen().size <= @request.addresses.size
  claim moves_of(@layout.copies) == moves_needed(@request.addresses, @seen())
  claim are_staged_in(moves_of(@layout.copies), @bounce.address, @staged_end())

  // No more has been copied, and no more room taken, than those bytes need.
  claim copies_only_what_it_must(@limits, @request.addresses, @seen())
  claim @layout.staged_size == room_for(@limits, @request.addresses, @position())
  claim if @stretch_size > 0 { @must_copy(@position() - 1) } else { @may_end_stretch() }

  // The parts and the stretch are as long as they can be.
  claim @piece_count() == pieces_for(@limits, @request.addresses, total_size(@layout.parts))
  claim @stretch_size == 0
    or last_part_size(@limits, @request.addresses, @position()) == @stretch_size

  claim every method {
    @limits == old @limits and @bounce == old @bounce and @request == old @request
  }

inline fn Cutter.add_run(edit self, run: Span) {
  proved require @is_next_run(run)
  claim @layout.parts.size <= old @layout.parts.size + 2 * min(run.size, 1)
  claim if succeeds { @position() == (old self).position() + run.size } else { @lacks_room() }
  claim if (old self).keeps_whole(run) {
    succeeds
      and @keeps_whole(run)
      and @piece_count()
        == (old self).piece_count() + piece_count_at(@limits, run.address, run.size)
  }

  if run.size == 0 { return }

  // Most runs are whole pages, and are legal as they are.
  misalignment = (run.address & u64(@limits.address_alignment - 1))
    | u64(run.size & (@limits.size_alignment - 1))
    | u64(@stretch_size)
  if misalignment == 0 and @limits.reaches(run) {
    prove @stretch_size == 0 and @limits.suits(run.address, run.size) by {
      mask_is_remainder(run.address, @limits.address_alignment)
    }

    // The next piece will start at an aligned position too.
    proof multiples_add(@position(), run.size, @limits.size_alignment)
    proof moves.needed_moves_grow(@request.addresses, @seen(), run.address, run.address, run.size)
    proof bytes_in_place_need_no_copy(@limits, @request.addresses, @position(), run)
    proof part_in_place_takes_pieces(@limits, @request.addresses, @position(), run)
    @layout.parts.push(run)
    prove @seen() == (old self).seen() + run.addresses()
  } else {
    @add_awkward_run(run)
  }
}

fn Cutter.add_awkward_run(edit self, run: Span) {
  proved require run.size > 0 and @is_next_run(run)
  claim @layout.parts.size <= old @layout.parts.size + 2
  claim if succeeds { @position() == (old self).position() + run.size } else { @lacks_room() }
  claim if (old self).keeps_whole(run) {
    succeeds
      and @keeps_whole(run)
      and @piece_count()
        == (old self).piece_count() + piece_count_at(@limits, run.address, run.size)
  }

  (start, end) = part_in_place(@limits, run, @stretch_size) else {
    @stage(run.address, run.size)
    return
  }

  proof other_bytes_must_be_copied(
    @limits,
    @request.addresses,
    @position(),
    run,
    @stretch_size,
    start,
    end,
  )
  part = Span { address: run.address + u64(start), size: end - start }
  proof bytes_in_place_need_no_copy(@limits, @request.addresses, @position() + start, part)
  if start > 0 { @stage(run.address, start) }
  @end_stretch()
  @keep_in_place(part)
  if end < run.size { @stage(run.address + u64(end), run.size - end) }
}

// Returns the offsets at which the longest part of a run that needs no copying starts and ends.
pub fn part_in_place(limits: Limits, run: Span, stretch_size: Size) -> (Int, Int)? {
  proved require limits.error() is none and run.size > 0 and not run.wraps()
  claim if result is some((start, end)) { can_stay_in_place(limits, run, stretch_size, start, end) }
  claim if result is some((start, end)) {
    has_every_part_in_place(limits, run, stretch_size, start, end)
  } else {
    has_every_part_in_place(limits, run, stretch_size, 0, 0)
  }

  address_mask = u64(limits.address_alignment - 1)
  size_mask = u64(limits.size_alignment - 1)
  first = max(run.address, limits.lowest_address)
  last = min(run.address + u64(run.size - 1), limits.highest_address)
  if first > last { return none }

  // The part has to start at an aligned address, and also leave the stretch before it an aligned
  // size. If rounding up for the second spoils the first, then no offset can satisfy both.
  var start = first - run.address + padding(first, address_mask)
  spec aligned = start
  start += padding(u64(stretch_size) + start, size_mask)
  proof part_in_place_is_longest(limits, run, stretch_size, aligned, start, last - run.address + 1)
  proof mask_is_remainder(run.address +% start, limits.address_alignment)
  if ((run.address +% start) & address_mask) != 0 { return none }

  end = last - run.address + 1
  if end <= start + size_mask { return none }
  proof mask_is_remainder(end - start, limits.size_alignment)
  (Int(start), Int(start + ((end - start) & ~size_mask)))
}

// Returns the distance from n up to the next multiple of mask + 1, which is a power of two.
fn padding(n: u64, mask: u64) -> u64 {
  proved require mask < Size.largest() and Int(mask + 1).is_power_of_two()
  claim result <= mask and (n + result) % (mask + 1) == 0

  (0 -% n) & mask
}

inline fn Cutter.keep_in_place(edit self, part: Span) {
  proved require @stretch_size == 0 and @is_next(part) and @limits.suits(part.address, part.size)
  proved require starts_part(@limits, @request.addresses, @position())
  claim @stretch_size == 0 and @position() == (old self).position() + part.size
  claim @layout.parts.size == old @layout.parts.size + 1

  proof moves.needed_moves_grow(@request.addresses, @seen(), part.address, part.address, part.size)
  proof bytes_in_place_need_no_copy(@limits, @request.addresses, @position(), part)
  proof part_in_place_takes_pieces(@limits, @request.addresses, @position(), part)
  @layout.parts.push(part)
  prove @seen() == (old self).seen() + part.addresses()
}

fn Cutter.stage(edit self, address: u64, size: Size) {
  proved require size > 0 and @is_next(Span { address, size })
  proved require every i in @position()..@position() + size { @must_copy(i) }

  claim if succeeds { @stretch_size == old @stretch_size + size } else { @lacks_room() }
  claim @layout.parts == old @layout.parts

  offset = if @stretch_size == 0 {
    align_up(@layout.staged_size, @limits.address_alignment)
  } else {
    @layout.staged_size
  }

  proof staged_bytes_take_room(@limits, @request.addresses, @position(), @position() + size)
  proof part_goes_on(@limits, @request.addresses, @position(), @position() + size)
  proof room_only_grows(@limits, @request.addresses, @position() + size, @request.addresses.size)
  prove offset + size == room_for(@limits, @request.addresses, @position() + size)
  if offset + size > @bounce.size { fail NoRoom {} }
  spec to = @bounce.address + offset
  proof moves.needed_moves_grow(@request.addresses, @seen(), address, to, size)
  @layout.copies.push(ByteCopy { from: address, to: @bounce.address + u64(offset), size })
  @layout.staged_size = offset + size
  @stretch_size += size
  prove @seen() == (old self).seen() + range_list(to, to + size)
}

fn Cutter.end_stretch(edit self) {
  proved require @stretch_size % @limits.size_alignment == 0 and @may_end_stretch()
  claim @stretch_size == 0 and @position() == (old self).position()
  claim if old @stretch_size == 0 { @layout == old @layout }
  claim @layout.parts.size <= old @layout.parts.size + 1

  if @stretch_size == 0 { return }
  offset = @layout.staged_size - @stretch_size
  proof staged_part_takes_pieces(@limits, @bounce, @bounce.address + offset, @stretch_size)
  @layout.parts.push(Span { address: @bounce.address + u64(offset), size: @stretch_size })
  @stretch_size = 0
}

// Splits the parts that are too long or cross a line. A few parts can make more pieces than memory
// holds, so this should wait until the request can't be refused.
pub inline fn split(limits: Limits, take parts: List<Span>) -> List<Span> {
  proved require limits.error() is none
  proved require every part in parts { limits.suits(part.address, part.size) }

  claim every piece in result { limits.allows(piece) }
  claim every piece in result {
    any part in old parts { piece.lies_in(part.address, part.end()) }
  }

  claim addresses_of(result) == addresses_of(old parts)
  claim result.size == total_piece_count(limits, old parts)

  if limits.boundary is none and parts.all(part => part.size <= limits.max_piece_size) {
    return parts
  }

  var pieces = List<Span>()
  pieces.reserve(parts.size)
  for part in parts { add_part(edit pieces, limits, part) }

  pieces
}

// Cuts a part at each line that it crosses, and splits what's between them.
fn add_part(edit pieces: List<Span>, limits: Limits, part: Span) {
  proved require limits.error() is none and limits.suits(part.address, part.size)
  spec kept = old pieces.size
  spec count = piece_count_at(limits, part.address, part.size)

  claim (old pieces).is_prefix_of(pieces) and pieces.size == kept + count
  claim every piece in pieces[kept..] {
    limits.allows(piece) and piece.lies_in(part.address, part.end())
  }

  claim addresses_of(pieces) == addresses_of(old pieces) + part.addresses()

  var rest = part
  loop {
    invariant limits.suits(rest.address, rest.size)
      and rest.end() == part.end()
      and rest.address >= part.address
    invariant pieces.size + piece_count_at(limits, rest.address, rest.size) == kept + count
    invariant addresses_of(pieces) + rest.addresses() == addresses_of(old pieces) + part.addresses()
    decreases rest.size

    size = limits.size_before_line(rest)
    proof if size < rest.size { cutting_at_a_line(limits, rest.address, rest.size) }
    add_pieces(edit pieces, limits, Span { address: rest.address, size })
    if size == rest.size { return }
    rest = Span { address: rest.address + u64(size), size: rest.size - size }
  }
}

// Splits a span that's legal but for its size into as few pieces as possible.
fn add_pieces(edit pieces: List<Span>, limits: Limits, span: Span) {
  proved require limits.error() is none and limits.suits(span.address, span.size)
  proved require limits.is_between_lines(span.address, span.size)
  spec kept = old pieces.size

  claim (old pieces).is_prefix_of(pieces)
    and pieces.size == kept + pieces_between_lines(limits, span.size)
  claim every piece in pieces[kept..] {
    limits.allows(piece) and piece.lies_in(span.address, span.end())
  }

  claim addresses_of(pieces) == addresses_of(old pieces) + span.addresses()

  piece_size = split_size(limits)
  var rest = span
  while rest.size > limits.max_piece_size {
    invariant limits.suits(rest.address, rest.size)
      and rest.end() == span.end()
      and rest.address >= span.address
    invariant pieces.size + pieces_between_lines(limits, rest.size)
      == kept + pieces_between_lines(limits, span.size)
    invariant every piece in pieces[kept..] {
      limits.allows(piece) and piece.lies_in(span.address, span.end())
    }

    // Each piece is within the span, so it crosses no line either.
    proof inner_bytes_cross_no_line(limits, span.address, span.size, rest.address, piece_size)
    pieces.push(Span { address: rest.address, size: piece_size })
    rest = Span { address: rest.address + u64(piece_size), size: rest.size - piece_size }
  }

  // Nor does the last.
  proof inner_bytes_cross_no_line(limits, span.address, span.size, rest.address, rest.size)
  pieces.push(rest)
}

// Returns the size of each of a part's pieces but the last. They have to end where another may
// start.
pub fn split_size(limits: Limits) -> Size {
  proved require limits.error() is none
  claim result == longest_inner_piece(limits) and 0 < result <= limits.max_piece_size
  claim result % limits.address_alignment == 0 and result % limits.size_alignment == 0

  size = limits.max_piece_size & ~(max(limits.address_alignment, limits.size_alignment) - 1)
  proof larger_alignment_implies_smaller(
    size,
    min(limits.address_alignment, limits.size_alignment),
    max(limits.address_alignment, limits.size_alignment),
  )
  size
}
