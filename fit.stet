// Finds how many of a request's bytes fit in one transfer. It follows layout.stet's rules, but only
// counts, and stops where the list or the staging space is full.
//
// One pass is enough, since cutting a request at a multiple of size_alignment doesn't change where
// any earlier byte goes.

import ./layout { direct_part, split_size }
import ./limits { Limits }
import ./spans { Span }
import ./staging { align_up }

pub data Fit {
  size: Size,  // Any aligned count of the first bytes fits if it's at most this, and no other does.
  wants_room: Bool,  // If this is false, more room wouldn't help.
}

// Measures up to `most` bytes of the runs, given this much unbroken staging space. With none for
// the room, only the list is a limit.
pub fn measure(limits: Limits, runs: [Span], most: Size, room: Size?) -> Fit {
  var gauge = Gauge { limits, room, pieces_left: limits.max_pieces }
  for run in runs {
    if gauge.size >= most or not gauge.add_run(run) { break }
  }

  Fit { size: min(gauge.size, most), wants_room: gauge.wants_room and gauge.size < most }
}

// Each method adds as many of its bytes as fit, and returns whether that was all of them.
type Gauge {
  limits: Limits,
  room: Size?,
  pieces_left: Size,  // The stretch's pieces haven't been taken from this yet.
  size: Size = 0,
  stretch_size: Size = 0,
  staged_size: Size = 0,  // This is only counted if there's a room.
  wants_room: Bool = false,
}

fn Gauge.add_run(edit self, run: Span) -> Bool {
  (start, end) = direct_part(@limits, run, @stretch_size) else return @stage(run.size)
  (start == 0 or @stage(start))
    and @keep_in_place(end - start)
    and (end == run.size or @stage(run.size - end))
}

fn Gauge.keep_in_place(edit self, size: Size) -> Bool {
  @pieces_left -= count_pieces(@limits, @stretch_size)
  @stretch_size = 0

  fitting = min(size, longest_part(@limits, @pieces_left))
  @pieces_left -= count_pieces(@limits, fitting)
  @size += fitting
  fitting == size
}

fn Gauge.stage(edit self, size: Size) -> Bool {
  var fitting = min(size, longest_part(@limits, @pieces_left) - @stretch_size)
  if @room is some(room) {
    offset = if @stretch_size == 0 {
      min(align_up(@staged_size, @limits.address_alignment), room)
    } else {
      @staged_size
    }

    @wants_room = fitting > room - offset
    fitting = min(fitting, room - offset)
    @staged_size = offset + fitting
  }

  @stretch_size += fitting
  @size += fitting
  fitting == size
}

// Returns how many pieces a part of this size is split into.
pub fn count_pieces(limits: Limits, size: Size) -> Size {
  if size <= limits.max_piece_size { return min(size, 1) }
  1 + (size - limits.max_piece_size).ceil_div(split_size(limits))
}

// Returns the size of the longest part that's split into no more than count pieces.
fn longest_part(limits: Limits, count: Size) -> Size {
  if count == 0 { return 0 }
  size = i128(count - 1) * i128(split_size(limits)) + i128(limits.max_piece_size)
  Int(min(size, i128(Size.largest())))
}
