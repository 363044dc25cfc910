// Cuts a plan's copies short, for a device that stopped partway through its pieces.

import ./spans { ByteCopy, Span }

// Returns how many of the pieces' first count bytes are in the staging space. A piece is either all
// in it or clear of it.
pub fn bytes_staged(pieces: [Span], staging: Span, count: Size) -> Size {
  var left = count, staged: Size = 0
  for piece in pieces {
    size = min(piece.size, left)
    if staging.has(piece.address) { staged += size }
    left -= size
  }

  staged
}

// Returns the copies, less every byte past the first count that they move.
pub fn first_bytes_of(copies: [ByteCopy], count: Size) -> List<ByteCopy> {
  var kept = List<ByteCopy>(), left = count
  for each in copies {
    if left == 0 { break }
    size = min(each.size, left)
    kept.push(ByteCopy { ..each, size })
    left -= size
  }

  kept
}
