// Cuts a plan's copies short, for a device that stopped partway through its pieces.

import ./bytewise { addresses_of, count_in, first_of, is_cut_short, moves_of }
import ./proofs/moves
import ./spans { ByteCopy, Span }

// Returns how many of the pieces' first count bytes are in the staging space.
pub fn bytes_staged(pieces: [Span], staging: Span, count: Size) -> Size {
  proved require every piece in pieces { piece.is_in_or_clear_of(staging) }
  claim result == count_in(staging, first_of(addresses_of(pieces), count))

  var left = count, staged: Size = 0
  for index, piece in pieces {
    invariant left == max(count - addresses_of(pieces[..index]).size, 0) and staged + left <= count
    invariant staged == count_in(staging, first_of(addresses_of(pieces[..index]), count))

    size = min(piece.size, left)
    proof moves.counting_goes_on(addresses_of(pieces[..index]), piece, staging, count)
    if staging.has(piece.address) { staged += size }
    left -= size
  }

  staged
}

// Returns the copies, less every byte past the first count that they move.
pub fn first_bytes_of(copies: [ByteCopy], count: Size) -> List<ByteCopy> {
  claim moves_of(result) == first_of(moves_of(copies), count)
  claim if every each in copies { each.size > 0 } { is_cut_short(result, copies) }

  var kept = List<ByteCopy>(), left = count
  for index, each in copies {
    invariant kept.size == index and left == max(count - moves_of(copies[..index]).size, 0)
    invariant moves_of(kept) == first_of(moves_of(copies[..index]), count)
    invariant left == 0 or kept == copies[..index]
    invariant if every other in copies { other.size > 0 } { is_cut_short(kept, copies) }

    if left == 0 { break }
    size = min(each.size, left)
    kept.push(ByteCopy { ..each, size })
    left -= size
  }

  kept
}
