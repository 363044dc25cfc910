// What requests and plans mean, a byte at a time. This is only for claims, so it shares nothing
// with the planner.

import ./limits { Limits }
import ./spans { ByteCopy, Span }

// The address of each byte, in order.
pub spec fn addresses_of(spans: [Span]) -> [Int] { spans.flat_map(span => span.addresses()) }

// Whether the size bytes from this position on are neighbors in memory, and begin at this address.
pub spec fn is_series(addresses: [Int], position: Int, address: Int, size: Int) -> Bool {
  0 <= position <= position + size <= addresses.size
    and every i in position..position + size { addresses[i] == address + i - position }
}

// Whether these bytes of a request could be a piece where they are, however long. The pieces before
// it would all have aligned sizes, so it has to start at an aligned position too.
pub spec fn fits_in_place(limits: Limits, requested: [Int], start: Int, end: Int) -> Bool {
  0 <= start < end <= requested.size
    and is_series(requested, start, requested[start], end - start)
    and limits.suits(requested[start], end - start)
    and start % limits.size_alignment == 0
}

// Whether no legal plan could leave the byte at this position in place.
pub spec fn must_copy(limits: Limits, requested: [Int], position: Int) -> Bool {
  opaque
  every start in 0..=position {
    every end in position + 1..=requested.size { not fits_in_place(limits, requested, start, end) }
  }
}

// Whether the bytes that the device sees somewhere else are just those that have to be copied.
pub spec fn copies_only_what_it_must(limits: Limits, requested: [Int], seen: [Int]) -> Bool {
  seen.size <= requested.size
    and every i, address in seen { (address != requested[i]) == must_copy(limits, requested, i) }
}

// The room that the first count bytes take in the bounce buffer. Each unbroken series of those that
// have to be copied starts at an aligned address.
pub spec fn room_for(limits: Limits, requested: [Int], count: Int) -> Int {
  decreases count
  claim result >= 0

  if count <= 0 { return 0 }
  before = room_for(limits, requested, count - 1)
  if not must_copy(limits, requested, count - 1) { return before }
  if count > 1 and must_copy(limits, requested, count - 2) { return before + 1 }
  rounded_up(before, limits.address_alignment) + 1
}

pub spec fn room_needed(limits: Limits, buffers: [Span]) -> Int {
  room_for(limits, addresses_of(buffers), addresses_of(buffers).size)
}

pub spec fn rounded_up(n: Int, unit: Int) -> Int {
  opaque

  claim result >= n
  claim if n >= 0 and unit > 0 { result % unit == 0 and result < n + unit }

  if n <= 0 or unit <= 0 or n % unit == 0 { n } else { n + unit - n % unit }
}

// Whether the byte at this position doesn't come right after the one before it in memory.
pub spec fn is_break(addresses: [Int], position: Int) -> Bool {
  not 0 < position < addresses.size or addresses[position] != addresses[position - 1] + 1
}

// The longest piece that can end inside a part, where the next piece has to start.
pub spec fn longest_inner_piece(limits: Limits) -> Int {
  unit = max(max(limits.address_alignment, limits.size_alignment), 1)
  limits.max_piece_size - limits.max_piece_size % unit
}

// How many pieces this many bytes are split into, if they cross no line.
pub spec fn pieces_between_lines(limits: Limits, size: Int) -> Int {
  decreases size
  claim result >= 0

  if size <= 0 { return 0 }
  if size <= limits.max_piece_size or longest_inner_piece(limits) <= 0 { return 1 }
  1 + pieces_between_lines(limits, size - longest_inner_piece(limits))
}

// How many pieces a part of this many bytes is split into, if it begins at a line.
pub spec fn piece_count(limits: Limits, size: Int) -> Int {
  decreases size
  claim result >= 0

  if limits.boundary is some(boundary) and 0 < boundary < size {
    pieces_between_lines(limits, boundary) + piece_count(limits, size - boundary)
  } else {
    pieces_between_lines(limits, size)
  }
}

// How many it's split into, if it begins at this address.
pub spec fn piece_count_at(limits: Limits, address: Int, size: Int) -> Int {
  claim result >= 0

  head = limits.bytes_before_line(address, size)
  pieces_between_lines(limits, head) + piece_count(limits, size - head)
}

// How many pieces all of these parts are split into.
pub spec fn total_piece_count(limits: Limits, parts: [Span]) -> Int {
  parts.sum(part => piece_count_at(limits, part.address, part.size))
}

// A part is an unbroken series of bytes that have to be copied, or of neighbors that don't.
pub spec fn starts_part(limits: Limits, requested: [Int], position: Int) -> Bool {
  position <= 0
    or if must_copy(limits, requested, position) {
      not must_copy(limits, requested, position - 1)
    } else {
      must_copy(limits, requested, position - 1) or is_break(requested, position)
    }
}

// How many of the first count bytes are in the same part as the last of them.
pub spec fn last_part_size(limits: Limits, requested: [Int], count: Int) -> Int {
  decreases count
  claim if count > 0 { 1 <= result <= count } else { result == 0 }

  if count <= 0 { return 0 }
  if starts_part(limits, requested, count - 1) { return 1 }
  last_part_size(limits, requested, count - 1) + 1
}

// The pieces that the first count bytes make, if each part is split by itself. Staged bytes cross
// no line unless they're too many for any bounce buffer, and are then counted from one.
pub spec fn pieces_for(limits: Limits, requested: [Int], count: Int) -> Int {
  decreases count
  claim result >= 0

  if count <= 0 { return 0 }
  size = last_part_size(limits, requested, count)
  pieces_for(limits, requested, count - size)
    + if must_copy(limits, requested, count - 1) {
      piece_count(limits, size)
    } else {
      piece_count_at(limits, requested.get(count - size) else 0, size)
    }
}

pub spec fn pieces_needed(limits: Limits, buffers: [Span]) -> Int {
  pieces_for(limits, addresses_of(buffers), addresses_of(buffers).size)
}

// Whether a block starts at this position, and at an aligned address.
pub spec fn starts_aligned_block(
  requested: [Int],
  block_size: Int,
  alignment: Int,
  position: Int,
) -> Bool {
  0 <= position < requested.size
    and (block_size > 0 and position % block_size == 0)
    and (alignment > 0 and requested[position] % alignment == 0)
}

// The last such position up to `most`, or 0 if there's none.
pub spec fn last_aligned_block(
  requested: [Int],
  block_size: Int,
  alignment: Int,
  most: Int,
) -> Int {
  decreases most
  claim 0 <= result <= max(most, 0)
  claim result == 0 or starts_aligned_block(requested, block_size, alignment, result)
  claim every later in result + 1..=most {
    not starts_aligned_block(requested, block_size, alignment, later)
  }

  if most <= 0 { return 0 }
  if starts_aligned_block(requested, block_size, alignment, most) { return most }
  last_aligned_block(requested, block_size, alignment, most - 1)
}

// One byte that's copied.
pub spec data Move { from: Int, to: Int }

pub spec fn paired(sources: [Int], targets: [Int]) -> [Move] {
  claim result.size == min(sources.size, targets.size)
  claim every i, move in result { move.from == sources[i] and move.to == targets[i] }

  range_list(0, min(sources.size, targets.size)).map(i => Move { from: sources[i], to: targets[i] })
}

pub spec fn moves_between(from: Int, to: Int, size: Int) -> [Move] {
  paired(range_list(from, from + size), range_list(to, to + size))
}

// Each byte that the copies move, in order.
pub spec fn moves_of(copies: [ByteCopy]) -> [Move] {
  copies.flat_map(each => moves_between(each.from, each.to, each.size))
}

// The nth byte that the device sees stands for the nth byte that was requested. Wherever those have
// different addresses, the byte has to be moved.
pub spec fn moves_needed(requested: [Int], seen: [Int]) -> [Move] {
  paired(requested, seen).filter(move => move.from != move.to)
}

// Whether the moves go to addresses from start up to end, and each to a higher one than the last.
// Then no two bytes are staged in the same place.
pub spec fn are_staged_in(moves: [Move], start: Int, end: Int) -> Bool {
  (every move in moves { start <= move.to < end }) and every j in 0..moves.size {
    every i in 0..j { moves[i].to < moves[j].to }
  }
}

pub spec fn reversed_moves(moves: [Move]) -> [Move] {
  moves.map(move => Move { from: move.to, to: move.from })
}

// The first count items, or all of them if there are fewer.
pub spec fn first_of<T: Exact>(items: [T], count: Int) -> [T] {
  items[..max(min(count, items.size), 0)]
}

pub spec fn count_in(span: Span, addresses: [Int]) -> Int {
  addresses.count(address => span.address <= address < span.end())
}

// Whether these are the first of the copies, but that the last may be shorter. None is empty.
pub spec fn is_cut_short(kept: [ByteCopy], copies: [ByteCopy]) -> Bool {
  kept.size <= copies.size and every i, each in kept {
    each.from == copies[i].from
      and each.to == copies[i].to
      and 0 < each.size <= copies[i].size
      and (each.size == copies[i].size or i == kept.size - 1)
  }
}
