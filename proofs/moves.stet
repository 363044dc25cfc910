// Facts about bytewise.stet's lists of addresses and of moves.

import ../bytewise {
  Move, addresses_of, are_staged_in, count_in, first_of, is_break, is_series, moves_between,
  moves_needed, moves_of, paired, reversed_moves,
}
import ../spans { ByteCopy, Span, are_runs, total_size }

pub proof fn one_address_for_each_byte(spans: [Span]) {
  claim addresses_of(spans).size == total_size(spans)
}

pub proof fn needed_moves_grow(requested: [Int], seen: [Int], from: Int, to: Int, size: Int) {
  require is_series(requested, seen.size, from, size)
  claim moves_needed(requested, seen + range_list(to, to + size))
    == moves_needed(requested, seen) + if from == to { [] } else { moves_between(from, to, size) }

  prove paired(requested, seen + range_list(to, to + size))
    == paired(requested, seen) + moves_between(from, to, size)
}

pub proof fn reversing_copies_reverses_moves(copies: [ByteCopy], reversed: [ByteCopy]) {
  require reversed.size == copies.size
  require every i, each in copies {
    reversed[i] == ByteCopy { from: each.to, to: each.from, size: each.size }
  }

  claim moves_of(reversed) == reversed_moves(moves_of(copies))
}

pub spec fn shifted_address(address: Int, bounce: Span, distance: Int) -> Int {
  if bounce.address <= address < bounce.end() { address + distance } else { address }
}

pub spec fn shifted_addresses(addresses: [Int], bounce: Span, distance: Int) -> [Int] {
  addresses.map(address => shifted_address(address, bounce, distance))
}

pub spec fn shifted_moves(moves: [Move], distance: Int) -> [Move] {
  moves.map(move => Move { from: move.from, to: move.to + distance })
}

pub proof fn shifting_pieces_shifts_bytes(
  pieces: [Span],
  shifted: [Span],
  bounce: Span,
  distance: Int,
) {
  require shifted.size == pieces.size
  require every i, piece in pieces {
    (piece.misses(bounce) or piece.lies_in(bounce.address, bounce.end()))
      and shifted[i].size == piece.size
      and shifted[i].address == shifted_address(piece.address, bounce, distance)
  }

  claim addresses_of(shifted) == shifted_addresses(addresses_of(pieces), bounce, distance)
}

pub proof fn shifting_copies_shifts_moves(copies: [ByteCopy], shifted: [ByteCopy], distance: Int) {
  require shifted.size == copies.size
  require every i, each in copies {
    shifted[i].from == each.from
      and shifted[i].to == each.to + distance
      and shifted[i].size == each.size
  }

  claim moves_of(shifted) == shifted_moves(moves_of(copies), distance)
}

pub proof fn shifting_bytes_shifts_needed_moves(
  requested: [Int],
  seen: [Int],
  bounce: Span,
  distance: Int,
) {
  require requested.size == seen.size and distance >= 0
  require every address in requested { not bounce.address <= address < bounce.end() }
  require are_staged_in(moves_needed(requested, seen), bounce.address, bounce.end() - distance)

  spec shifted = shifted_addresses(seen, bounce, distance)

  claim moves_needed(requested, shifted) == shifted_moves(moves_needed(requested, seen), distance)
  claim every i, address in requested { (shifted[i] == address) == (seen[i] == address) }

  shifting_keeps_the_same_moves(paired(requested, seen), paired(requested, shifted), distance)
}

proof fn shifting_keeps_the_same_moves(pairs: [Move], shifted: [Move], distance: Int) {
  require shifted.size == pairs.size
  require every i, pair in pairs {
    if pair.from == pair.to {
      shifted[i] == pair
    } else {
      shifted[i].from == pair.from
        and shifted[i].to == pair.to + distance
        and shifted[i].from != shifted[i].to
    }
  }

  claim shifted.filter(move => move.from != move.to)
    == shifted_moves(pairs.filter(move => move.from != move.to), distance)
}

pub proof fn bytes_miss_what_their_spans_do(spans: [Span], other: Span) {
  require every span in spans { span.misses(other) }
  claim every address in addresses_of(spans) { not other.address <= address < other.end() }
}

pub proof fn spans_miss_what_their_bytes_do(spans: [Span], other: Span) {
  require every address in addresses_of(spans) { not other.address <= address < other.end() }
  claim every span in spans { span.misses(other) }

  prove every index, span in spans { span.misses(other) } by {
    span_is_in_request(spans, index)
    spec shared = max(span.address, other.address)
    prove span.misses(other)
      or addresses_of(spans)[total_size(spans[..index]) + shared - span.address] == shared
  }
}

pub proof fn span_is_in_request(spans: [Span], index: Int) {
  require 0 <= index < spans.size
  claim is_series(
    addresses_of(spans),
    total_size(spans[..index]),
    spans[index].address,
    spans[index].size,
  )

  one_address_for_each_byte(spans[..index])
}

pub proof fn run_ends_at_a_break(runs: [Span], index: Int) {
  require 0 <= index < runs.size and are_runs(runs)
  claim is_break(addresses_of(runs), total_size(runs[..index]) + runs[index].size)

  one_address_for_each_byte(runs)
}

pub proof fn counting_goes_on(done: [Int], piece: Span, staging: Span, count: Int) {
  require count >= 0 and piece.is_in_or_clear_of(staging)

  spec size = min(piece.size, max(count - done.size, 0))
  spec is_staged = staging.address <= piece.address < staging.end()

  claim count_in(staging, first_of(done + piece.addresses(), count))
    == count_in(staging, first_of(done, count)) + if is_staged { size } else { 0 }
}

// The moves that the first count bytes need come first, and there's one for each that's staged.
pub proof fn first_bytes_need_first_moves(
  requested: [Int],
  seen: [Int],
  staging: Span,
  count: Int,
) {
  require requested.size == seen.size and 0 <= count <= seen.size
  require every address in requested { not staging.address <= address < staging.end() }
  require are_staged_in(moves_needed(requested, seen), staging.address, staging.end())

  claim first_of(reversed_moves(moves_needed(requested, seen)), count_in(staging, seen[..count]))
    == reversed_moves(moves_needed(requested[..count], seen[..count]))

  spec pairs = paired(requested, seen)

  // No requested byte is in the staging space, so an address tells whether a byte was moved.
  prove every i, pair in pairs {
    (pair.from != pair.to) == (staging.address <= seen[i] < staging.end())
  }

  one_move_for_each_staged_byte(pairs[..count], seen[..count], staging)
}

proof fn one_move_for_each_staged_byte(pairs: [Move], seen: [Int], staging: Span) {
  require pairs.size == seen.size
  require every i, pair in pairs {
    (pair.from != pair.to) == (staging.address <= seen[i] < staging.end())
  }

  claim pairs.filter(move => move.from != move.to).size == count_in(staging, seen)
}
