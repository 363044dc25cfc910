// Finds how many of a request's bytes fit in one transfer. It follows layout.stet's rules, but only
// counts, and stops where the list or the staging space is full.
//
// One pass is enough, since cutting a request at a multiple of size_alignment doesn't change where
// any earlier byte goes.

part proofs/fit

import ./bytewise {
  addresses_of, is_break, is_series, last_part_size, must_copy, piece_count, piece_count_at,
  pieces_between_lines, pieces_for, room_for, rounded_up, starts_part,
}
import ./layout { Request, part_in_place, split_size }
import ./limits { Limits }
import ./proofs/counts { lines_add_pieces, longer_parts_have_more_pieces, pieces_hold }
import ./proofs/in_place { other_bytes_must_be_copied }
import ./proofs/moves
import ./proofs/parts { part_goes_on, pieces_only_grow }
import ./proofs/room { bytes_in_place_need_no_copy, room_only_grows, staged_bytes_take_room }
import ./spans { Span, are_runs, total_size }
import ./staging { align_up }

pub data Fit {
  size: Size,  // Any aligned count of the first bytes fits if it's at most this, and no other does.
  wants_room: Bool,  // If this is false, more room wouldn't help.
}

// Whether the first count bytes need no more pieces than a list holds, and no more than this room.
pub spec fn fits(limits: Limits, requested: [Int], count: Int, room: Size?) -> Bool {
  pieces_for(limits, requested, count) <= limits.max_pieces
    and if room is some(size) { room_for(limits, requested, count) <= size }
}

// Measures up to `most` bytes of the runs, given this much unbroken staging space. With none for
// the room, only the list is a limit.
pub fn measure(limits: Limits, runs: [Span], most: Size, room: Size?) -> Fit {
  proved require limits.error() is none and are_runs(runs)
  proved require most <= total_size(runs) <= Size.largest()

  spec requested = addresses_of(runs)

  claim result.size <= most and fits(limits, requested, result.size, room)
  claim result.size == most
    or not fits(limits, requested, result.size + 1, if result.wants_room { room } else { none })

  proof moves.one_address_for_each_byte(runs)
  spec request = Request { addresses: requested }
  var gauge = Gauge { limits, room, request: proof_only(request), pieces_left: limits.max_pieces }
  for index, run in runs {
    invariant gauge.is_exact() and gauge.size == total_size(runs[..index])

    proof moves.span_is_in_request(runs, index)
    proof moves.run_ends_at_a_break(runs, index)
    if gauge.size >= most or not gauge.add_run(run) { break }
  }

  proof fewer_bytes_fit(limits, requested, min(gauge.size, most), gauge.size, room)
  Fit { size: min(gauge.size, most), wants_room: gauge.wants_room and gauge.size < most }
}

// Whether all of the runs' first size bytes fit.
pub inline fn all_fit(limits: Limits, runs: [Span], size: Size, room: Size?) -> Bool {
  proved require limits.error() is none and are_runs(runs)
  proved require size <= total_size(runs) <= Size.largest()
  claim result == fits(limits, addresses_of(runs), size, room)

  fitting = measure(limits, runs, size, room).size
  proof if fitting < size {
    fewer_bytes_fit(limits, addresses_of(runs), fitting + 1, size, room)
  }

  fitting == size
}

// Each method adds as many of its bytes as fit, and returns whether that was all of them.
type Gauge {
  limits: Limits,
  room: Size?,
  request: ProofOnly<Request>,
  pieces_left: Size,  // The stretch's pieces haven't been taken from this yet.
  size: Size = 0,
  stretch_size: Size = 0,
  staged_size: Size = 0,  // This is only counted if there's a room.
  wants_room: Bool = false,
}
  claim every method {
    @limits == old @limits and @room == old @room and @request == old @request
  }

fn Gauge.add_run(edit self, run: Span) -> Bool {
  proved require @is_exact() and run.size > 0 and not run.wraps()
  proved require is_series(@request.addresses, @size, run.address, run.size)
  proved require is_break(@request.addresses, @size)
    and is_break(@request.addresses, @size + run.size)
  claim if result { @is_exact() and @size == old @size + run.size } else { @is_full() }

  (start, end) = part_in_place(@limits, run, @stretch_size) else return @stage(run.size)
  proof other_bytes_must_be_copied(
    @limits, @request.addresses, @size, run, @stretch_size, start, end,
  )
  part = Span { address: run.address + u64(start), size: end - start }
  proof bytes_in_place_need_no_copy(@limits, @request.addresses, @size + start, part)

  (start == 0 or @stage(start))
    and @keep_in_place(part)
    and (end == run.size or @stage(run.size - end))
}

inline fn Gauge.keep_in_place(edit self, part: Span) -> Bool {
  proved require @is_exact() and begins_part_in_place(@limits, @request.addresses, @size, part.size)
  proved require @request.addresses[@size] == part.address
  proved require @size % @limits.size_alignment == 0 and part.size % @limits.size_alignment == 0
  claim if result { @is_exact() and @size == old @size + part.size } else { @is_full() }

  if @stretch_size > 0 { @pieces_left -= count_pieces(@limits, @stretch_size) }
  @stretch_size = 0

  fitting = take_pieces(@limits, edit @pieces_left, part)
  proof bytes_in_place_need(@limits, @request.addresses, @size, part.size, fitting)
  proof if fitting < part.size {
    bytes_in_place_need(@limits, @request.addresses, @size, part.size, fitting + 1)
  }

  @size += fitting
  fitting == part.size
}

fn Gauge.stage(edit self, size: Size) -> Bool {
  proved require @is_exact() and @must_copy_next(size)
  claim if result { @is_exact() and @size == old @size + size } else { @is_full() }

  var fitting = min(size, longest_part(@limits, @pieces_left) - @stretch_size)
  if @room is some(room) {
    offset = if @stretch_size == 0 {
      min(align_up(@staged_size, @limits.address_alignment), room)
    } else {
      @staged_size
    }

    @wants_room = fitting > room - offset
    fitting = min(fitting, room - offset)
    @staged_size = offset + fitting
  }

  proof if fitting > 0 { staged_bytes_need(old self, fitting) }
  proof if fitting < size { staged_bytes_need(old self, fitting + 1) }
  @stretch_size += fitting
  @size += fitting
  fitting == size
}

// Takes the pieces for as much of a part as there are pieces left for, and returns its size.
inline fn take_pieces(limits: Limits, edit pieces_left: Size, part: Span) -> Size {
  proved require limits.error() is none and part.size > 0
  claim result <= part.size
  claim pieces_left == old pieces_left - piece_count_at(limits, part.address, result)
  claim result == part.size or piece_count_at(limits, part.address, result + 1) > old pieces_left

  // Most parts are one piece.
  head = limits.size_before_line(part)
  if head == part.size and head <= limits.max_piece_size and pieces_left > 0 {
    pieces_left -= 1
    return head
  }

  fitting = min(head, longest_between_lines(limits, pieces_left))
  pieces_left -= count_between_lines(limits, fitting)
  if fitting < head or head == part.size { return fitting }

  // The rest begins at a line, so the later lines needn't be visited.
  more = min(part.size - head, longest_part(limits, pieces_left))
  pieces_left -= count_pieces(limits, more)
  head + more
}

// Returns how many pieces a part of this size is split into, if it begins at a line or crosses
// none.
pub fn count_pieces(limits: Limits, size: Size) -> Size {
  proved require limits.error() is none
  claim result == piece_count(limits, size)

  if limits.boundary is some(boundary) and size > boundary {
    proof lines_add_pieces(limits, boundary, size / boundary, size % boundary)
    return size / boundary * count_between_lines(limits, boundary)
      + count_between_lines(limits, size % boundary)
  }

  count_between_lines(limits, size)
}

fn count_between_lines(limits: Limits, size: Size) -> Size {
  proved require limits.error() is none
  claim result == pieces_between_lines(limits, size) and result <= size

  if size <= limits.max_piece_size { return min(size, 1) }
  more = (size - limits.max_piece_size).ceil_div(split_size(limits))
  proof pieces_hold(limits, more, size)
  proof pieces_hold(limits, more + 1, size)
  more + 1
}

// Returns the size of the longest part that begins at a line, and is split into no more than count
// pieces.
fn longest_part(limits: Limits, count: Size) -> Size {
  proved require limits.error() is none
  claim every size in 0..=Size.largest() {
    (size <= result) == (piece_count(limits, size) <= count)
  }

  boundary = limits.boundary else return longest_between_lines(limits, count)
  per_line = count_between_lines(limits, boundary)
  lines = count / per_line
  rest = longest_between_lines(limits, count % per_line)
  longest = i128(lines) * i128(boundary) + i128(rest)

  // The pieces that are left over don't reach the next line.
  prove rest < boundary
  proof lines_add_pieces(limits, boundary, lines, rest)
  proof lines_add_pieces(limits, boundary, lines, rest + 1)
  prove every size in 0..=Size.largest() {
    (size <= longest) == (piece_count(limits, size) <= count)
  } by {
    if size <= longest {
      longer_parts_have_more_pieces(limits, size, longest)
    } else {
      longer_parts_have_more_pieces(limits, longest + 1, size)
    }
  }

  Int(min(longest, i128(Size.largest())))
}

fn longest_between_lines(limits: Limits, count: Size) -> Size {
  proved require limits.error() is none
  claim every size in 0..=Size.largest() {
    (size <= result) == (pieces_between_lines(limits, size) <= count)
  }

  if count == 0 { return 0 }
  longest = i128(count - 1) * i128(split_size(limits)) + i128(limits.max_piece_size)
  prove every size in 0..=Size.largest() {
    (size <= longest) == (pieces_between_lines(limits, size) <= count)
  } by {
    pieces_hold(limits, count, size)
  }

  Int(min(longest, i128(Size.largest())))
}
