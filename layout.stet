// Cuts a request into legal pieces, in one pass over its buffers.
//
// Buffers that are adjacent in memory are joined into a run. Each run has at most one part that the
// device can use in place. The bytes between two such parts, which may come from many runs, are a
// stretch, and are packed together in the bounce buffer.

import ./limits { Limits }
import ./spans { ByteCopy, Span, total_size }
import ./staging { align_up }

pub data Layout {
  pieces: List<Span> = [],
  copies: List<ByteCopy> = [],  // These go from the buffers to the bounce buffer.
  staged_size: Size = 0,  // How much of the bounce buffer is used, from its start, with padding.
}

pub data NoRoom {}

// Lays a request out as if it had the whole bounce buffer to itself.
pub fn lay_out(limits: Limits, bounce: Span, buffers: [Span]) -> Layout fails NoRoom {
  proved require limits.error() is none
  proved require bounce.size == 0 or bounce.address % limits.address_alignment == 0
  proved require limits.reaches(bounce)
  proved require every buffer in buffers { not buffer.wraps() }
  proved require total_size(buffers) <= Size.largest()
  proved require total_size(buffers) % limits.size_alignment == 0

  tested claim if succeeds {
    every piece in result.pieces { limits.allows(piece) }
  }

  tested claim if succeeds { total_size(result.pieces) == total_size(buffers) }

  tested claim if every buffer in buffers { buffer.size == 0 or limits.allows(buffer) } {
    succeeds and result.copies.is_empty() and result.pieces.size <= buffers.size
  }

  var cutter = Cutter { limits, bounce }, run = Span { address: 0, size: 0 }
  cutter.layout.pieces.reserve(buffers.size)
  for buffer in buffers {
    if run.is_followed_by(buffer) {
      run.size += buffer.size
    } else if buffer.size > 0 {
      cutter.add_run(run)
      run = buffer
    }
  }

  cutter.add_run(run)
  cutter.end_stretch()
  cutter.layout
}

// Moves all that's staged further into the bounce buffer. No buffer may overlap that, so an address
// is enough to tell a staged piece from one that's used in place.
pub fn Layout.move_staging(edit self, bounce: Span, distance: Size) {
  if distance == 0 { return }
  for edit piece in @pieces {
    if bounce.has(piece.address) { piece.address += u64(distance) }
  }

  for edit each in @copies { each.to += u64(distance) }
}

type Cutter {
  limits: Limits,
  bounce: Span,
  layout: Layout = Layout {},
  stretch_size: Size = 0,  // The last bytes that were staged, which aren't in a piece yet.
}

inline fn Cutter.add_run(edit self, run: Span) {
  if run.size == 0 { return }

  // Most runs are whole pages, and are legal as they are.
  misalignment = (run.address & u64(@limits.address_alignment - 1))
    | u64(run.size & (@limits.size_alignment - 1))
    | u64(@stretch_size)
  if misalignment == 0 and run.size <= @limits.max_piece_size and @limits.reaches(run) {
    @layout.pieces.push(run)
  } else {
    @add_awkward_run(run)
  }
}

fn Cutter.add_awkward_run(edit self, run: Span) {
  (start, end) = direct_part(@limits, run, @stretch_size) else {
    @stage(run.address, run.size)
    return
  }

  if start > 0 { @stage(run.address, start) }
  @end_stretch()
  @add_pieces(Span { address: run.address + u64(start), size: end - start })
  if end < run.size { @stage(run.address + u64(end), run.size - end) }
}

// Returns the offsets at which the longest part of a run that needs no copying starts and ends.
fn direct_part(limits: Limits, run: Span, stretch_size: Size) -> (Int, Int)? {
  address_mask = u64(limits.address_alignment - 1)
  size_mask = u64(limits.size_alignment - 1)
  first = max(run.address, limits.lowest_address)
  last = min(run.address + u64(run.size - 1), limits.highest_address)
  if first > last { return none }

  // The part has to start at an aligned address, and also leave the stretch before it an aligned
  // size. If rounding up for the second spoils the first, then no offset can satisfy both.
  var start = first - run.address + padding(first, address_mask)
  start += padding(u64(stretch_size) + start, size_mask)
  if ((run.address +% start) & address_mask) != 0 { return none }

  end = last - run.address + 1
  if end <= start + size_mask { return none }
  (Int(start), Int(start + ((end - start) & ~size_mask)))
}

// Returns the distance from n up to the next multiple of mask + 1, which is a power of two.
fn padding(n: u64, mask: u64) -> u64 { (0 -% n) & mask }

fn Cutter.stage(edit self, address: u64, size: Size) {
  offset = if @stretch_size == 0 {
    align_up(@layout.staged_size, @limits.address_alignment)
  } else {
    @layout.staged_size
  }

  if offset + size > @bounce.size { fail NoRoom {} }
  @layout.copies.push(ByteCopy { from: address, to: @bounce.address + u64(offset), size })
  @layout.staged_size = offset + size
  @stretch_size += size
}

fn Cutter.end_stretch(edit self) {
  if @stretch_size == 0 { return }
  offset = @layout.staged_size - @stretch_size
  @add_pieces(Span { address: @bounce.address + u64(offset), size: @stretch_size })
  @stretch_size = 0
}

// Splits a span that's legal but for its size into as few pieces as possible.
fn Cutter.add_pieces(edit self, span: Span) {
  // Every piece but the last has to end where another may start.
  step = @limits.max_piece_size & ~(max(@limits.address_alignment, @limits.size_alignment) - 1)
  var rest = span
  while rest.size > @limits.max_piece_size {
    @layout.pieces.push(Span { address: rest.address, size: step })
    rest = Span { address: rest.address + u64(step), size: rest.size - step }
  }

  @layout.pieces.push(rest)
}
