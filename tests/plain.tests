// A slow planner that follows the spec's words byte by byte, and shares no code with the real one.

import scatter { ByteCopy, Limits, Refusal, Span }

// The address of each requested byte, in order.
pub fn addresses_of(spans: [Span]) -> List<u64> {
  spans.flat_map(span => List.filled_by(span.size, i => span.address + u64(i)))
}

pub fn is_legal(limits: Limits, piece: Span) -> Bool {
  piece.address % u64(limits.address_alignment) == 0
    and piece.size % limits.size_alignment == 0
    and 1 <= piece.size <= limits.max_piece_size
    and piece.address >= limits.lowest_address
    and i128(piece.address) + i128(piece.size - 1) <= i128(limits.highest_address)
    and not crosses_line(limits, piece)
}

pub fn crosses_line(limits: Limits, span: Span) -> Bool {
  boundary = u64(limits.boundary else return false)
  span.size > 0 and span.address / boundary != (span.address + u64(span.size - 1)) / boundary
}

fn is_legal_in_place(limits: Limits, bytes: [u64]) -> Bool {
  if not is_legal(limits, Span { address: bytes[0], size: bytes.size }) { return false }
  for i, address in bytes {
    if i128(address) != i128(bytes[0]) + i128(i) { return false }
  }

  true
}

// Flags the bytes that every possible plan has to copy, since no legal piece holds them in place.
// All the pieces before one have aligned sizes, so it can only start at an aligned position.
pub fn must_copy(limits: Limits, bytes: [u64]) -> List<Bool> {
  var flags = List.filled(bytes.size, true)
  for start in 0..bytes.size {
    if start % limits.size_alignment != 0 { continue }
    for end in start + 1..=bytes.size {
      if is_legal_in_place(limits, bytes[start..end]) { flags[start..end].fill(false) }
    }
  }

  flags
}

// The room that the flagged bytes take, if each unbroken series of them starts aligned.
pub fn staging_needed(limits: Limits, flags: [Bool]) -> Int {
  var size = 0
  for i, is_copied in flags {
    if not is_copied { continue }
    if i > 0 and not flags[i - 1] { size = size.round_up(limits.address_alignment) }
    size += 1
  }

  size
}

// The lowest aligned space in the bounce buffer that has room for size bytes, and that misses the
// spaces which are held. It's padded to the alignment, as far as the bounce buffer goes.
pub fn lowest_space(limits: Limits, bounce: Span, held: [Span], size: Int) -> Span? {
  taken = Set.of(addresses_of(held))
  bytes = addresses_of([bounce])
  for start in 0..=bytes.size - size {
    if bytes[start] % u64(limits.address_alignment) != 0 { continue }
    if bytes[start..start + size].any(address => taken.has(address)) { continue }
    padded_size = min(size.round_up(limits.address_alignment), bytes.size - start)
    return Span { address: bytes[start], size: padded_size }
  }

  none
}

pub fn is_too_long(limits: Limits, buffers: [Span]) -> Bool {
  total = buffers.sum(buffer => buffer.size)
  longest = buffers.map(buffer => buffer.size).max() else return false
  if total.ceil_div(limits.max_piece_size) > 1 << 24 and longest > limits.max_piece_size {
    return true
  }

  limits.boundary is some(boundary)
    and total.ceil_div(boundary) > 1 << 25
    and longest > 2 * boundary
}

// Why a request of small buffers has to be refused, if it does.
pub fn refusal_of(limits: Limits, bounce: Span, held: [Span], buffers: [Span]) -> Refusal? {
  staging_bytes = Set.of(addresses_of([bounce]))
  for i, buffer in buffers {
    if i128(buffer.address) + i128(buffer.size) > i128(1) << 64 { return :buffer_wraps(i) }
    if addresses_of([buffer]).any(address => staging_bytes.has(address)) {
      return :buffer_in_bounce_buffer(i)
    }
  }

  if buffers.sum(buffer => buffer.size) % limits.size_alignment != 0 { return :total_not_aligned }

  size = staging_needed(limits, must_copy(limits, addresses_of(buffers)))
  if size > 0 and lowest_space(limits, bounce, [], size) is none { return :bounce_buffer_too_small }
  if is_too_long(limits, buffers) { return :request_too_long }
  if size > 0 and lowest_space(limits, bounce, held, size) is none { return :bounce_buffer_busy }
  none
}

// The copies, less every byte that isn't among those delivered, and less any that leaves empty.
pub fn copies_of_delivered(copies: [ByteCopy], delivered: [u64]) -> List<ByteCopy> {
  var kept = List<ByteCopy>()
  for each in copies {
    sources = addresses_of([Span { address: each.from, size: each.size }])
    size = sources.count(address => delivered.has(address))
    if size > 0 { kept.push(ByteCopy { ..each, size }) }
  }

  kept
}

// Tries every way of cutting bytes into legal pieces.
pub fn fewest_pieces(limits: Limits, bytes: [u64]) -> Int? {
  var fewest: List<Int?> = [0]
  for end in 1..=bytes.size {
    var counts = List<Int>()
    for start in 0..end {
      if fewest[start] is some(count) and is_legal_in_place(limits, bytes[start..end]) {
        counts.push(count + 1)
      }
    }

    fewest.push(counts.min())
  }

  fewest[bytes.size]
}

// The buffers, cut down to the request's bytes from start up to end.
pub fn cut_down(buffers: [Span], start: Int, end: Int) -> List<Span> {
  var kept = List<Span>(), position = 0
  for buffer in buffers {
    from = max(start, position)
    to = min(end, position + buffer.size)
    if from < to {
      kept.push(Span { address: buffer.address + u64(from - position), size: to - from })
    }

    position += buffer.size
  }

  kept
}

// How many pieces this many bytes make in one unbroken part of a bounce buffer. If that would have
// to cross a line, they begin at one.
pub fn staged_piece_count(limits: Limits, size: Int) -> Int {
  anywhere = Limits { ..limits, lowest_address: 0, highest_address: u64.max_value() }
  fewest_pieces(anywhere, addresses_of([Span { address: 0, size }])) else panic("no legal cut")
}

// How many pieces a request of these bytes has, if the bounce buffer is large enough.
pub fn piece_count(limits: Limits, bytes: [u64]) -> Int {
  flags = must_copy(limits, bytes)
  var done = 0, count = 0
  for series in flags.chunks_by(flag => flag) {
    count += if series[0] {
      staged_piece_count(limits, series.size)
    } else {
      fewest_pieces(limits, bytes[done..][..series.size]) else panic("no legal cut")
    }

    done += series.size
  }

  count
}

// The copies that pack these bytes together from an address on. Neighbors share one.
pub fn packing_copies(bytes: [u64], to: u64) -> List<ByteCopy> {
  var copies = List<ByteCopy>()
  for i, address in bytes {
    if i > 0 and i128(address) == i128(bytes[i - 1]) + 1 {
      copies[copies.size - 1].size += 1
    } else {
      copies.push(ByteCopy { from: address, to: to + u64(i), size: 1 })
    }
  }

  copies
}
