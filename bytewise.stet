// What requests and plans mean, a byte at a time. This is only for claims, so it shares nothing
// with the planner.

import ./spans { ByteCopy, Span }

// The address of each byte, in order.
pub spec fn addresses_of(spans: [Span]) -> [Int] { spans.flat_map(span => span.addresses()) }

// Whether the size bytes from this position on are neighbors in memory, and begin at this address.
pub spec fn is_series(addresses: [Int], position: Int, address: Int, size: Int) -> Bool {
  0 <= position <= position + size <= addresses.size
    and every i in position..position + size { addresses[i] == address + i - position }
}

// One byte that's copied.
pub spec data Move { from: Int, to: Int }

pub spec fn paired(sources: [Int], targets: [Int]) -> [Move] {
  claim result.size == min(sources.size, targets.size)
  claim every i, move in result { move.from == sources[i] and move.to == targets[i] }

  range_list(0, min(sources.size, targets.size)).map(i => Move { from: sources[i], to: targets[i] })
}

pub spec fn moves_between(from: Int, to: Int, size: Int) -> [Move] {
  paired(range_list(from, from + size), range_list(to, to + size))
}

// Each byte that the copies move, in order.
pub spec fn moves_of(copies: [ByteCopy]) -> [Move] {
  copies.flat_map(each => moves_between(each.from, each.to, each.size))
}

// The nth byte that the device sees stands for the nth byte that was requested. Wherever those have
// different addresses, the byte has to be moved.
pub spec fn moves_needed(requested: [Int], seen: [Int]) -> [Move] {
  paired(requested, seen).filter(move => move.from != move.to)
}

// Whether the moves go to addresses from start up to end, and each to a higher one than the last.
// Then no two bytes are staged in the same place.
pub spec fn are_staged_in(moves: [Move], start: Int, end: Int) -> Bool {
  (every move in moves { start <= move.to < end }) and every j in 0..moves.size {
    every i in 0..j { moves[i].to < moves[j].to }
  }
}

pub spec fn reversed_moves(moves: [Move]) -> [Move] {
  moves.map(move => Move { from: move.to, to: move.from })
}
