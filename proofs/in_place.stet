// Facts about which bytes can stay in place, and which have to be copied.

import ../bytewise { fits_in_place, is_break, is_series, must_copy }
import ../limits { Limits }
import ../spans { Span }
import ./multiples { larger_alignment_implies_smaller, multiples_subtract }

// Whether the device can use this part of a run in place, once it's split.
pub spec fn can_stay_in_place(
  limits: Limits,
  run: Span,
  stretch_size: Int,
  start: Int,
  end: Int,
) -> Bool {
  0 <= start < end <= run.size
    and limits.suits(run.address + start, end - start)
    and (stretch_size + start) % limits.size_alignment == 0
}

// Whether every such part lies from start up to end.
pub spec fn has_every_part_in_place(
  limits: Limits,
  run: Span,
  stretch_size: Int,
  start: Int,
  end: Int,
) -> Bool {
  every from in 0..run.size {
    every to in 0..=run.size {
      if can_stay_in_place(limits, run, stretch_size, from, to) { start <= from and to <= end }
    }
  }
}

// A piece can't reach past a break, so one that holds any of a run in place is a part of that run.
pub proof fn other_bytes_must_be_copied(
  limits: Limits,
  requested: [Int],
  position: Int,
  run: Span,
  stretch_size: Int,
  start: Int,
  end: Int,
) {
  require limits.error() is none
  require is_series(requested, position, run.address, run.size)
  require is_break(requested, position) and is_break(requested, position + run.size)
  require 0 <= stretch_size <= position and (position - stretch_size) % limits.size_alignment == 0
  require has_every_part_in_place(limits, run, stretch_size, start, end)
  claim every i in position..position + run.size {
    start <= i - position < end or must_copy(limits, requested, i)
  }

  prove every from in 0..position + run.size {
    every to in position + 1..=requested.size {
      if fits_in_place(limits, requested, from, to) {
        start <= from - position and to - position <= end
      }
    }
  }
}

// As in part_in_place, `aligned` is the first offset that's in reach and has an aligned address,
// and `start` is the first from there on that leaves the stretch an aligned size.
proof fn no_part_in_place_starts_sooner(
  limits: Limits,
  run: Span,
  stretch_size: Int,
  aligned: Int,
  start: Int,
  from: Int,
  to: Int,
) {
  require limits.error() is none and stretch_size >= 0
  require can_stay_in_place(limits, run, stretch_size, from, to)
  require 0 <= aligned
    and run.address + aligned < max(run.address, limits.lowest_address) + limits.address_alignment
  require (run.address + aligned) % limits.address_alignment == 0
  require aligned <= start < aligned + limits.size_alignment
    and (stretch_size + start) % limits.size_alignment == 0
  claim start <= from and (run.address + start) % limits.address_alignment == 0
  claim (to - start) % limits.size_alignment == 0 and start + limits.size_alignment <= to

  spec address_unit = limits.address_alignment
  spec size_unit = limits.size_alignment
  multiples_subtract(stretch_size + from, stretch_size + start, size_unit)
  if address_unit <= size_unit {
    larger_alignment_implies_smaller(from - start, address_unit, size_unit)
  } else {
    larger_alignment_implies_smaller(from - aligned, size_unit, address_unit)
  }
}

// The run is in reach up to `end`.
pub proof fn part_in_place_is_longest(
  limits: Limits,
  run: Span,
  stretch_size: Int,
  aligned: Int,
  start: Int,
  end: Int,
) {
  require limits.error() is none and stretch_size >= 0
  require 0 <= aligned
    and run.address + aligned < max(run.address, limits.lowest_address) + limits.address_alignment
  require (run.address + aligned) % limits.address_alignment == 0
  require aligned <= start < aligned + limits.size_alignment
    and (stretch_size + start) % limits.size_alignment == 0
  require end == min(run.size, limits.highest_address + 1 - run.address)

  spec unit = limits.size_alignment
  spec has_part = (run.address + start) % limits.address_alignment == 0 and start + unit <= end
  spec size = (end - start) - (end - start) % unit

  claim if has_part {
    has_every_part_in_place(limits, run, stretch_size, start, start + size)
  } else {
    has_every_part_in_place(limits, run, stretch_size, 0, 0)
  }

  prove every from in 0..run.size {
    every to in 0..=run.size {
      if can_stay_in_place(limits, run, stretch_size, from, to) {
        has_part and start <= from and to <= start + size
      }
    }
  } by {
    no_part_in_place_starts_sooner(limits, run, stretch_size, aligned, start, from, to)
  }
}

// Cutting a request at an aligned size doesn't change whether an earlier byte has to be copied.
pub proof fn cutting_keeps_what_is_copied(
  limits: Limits,
  requested: [Int],
  size: Int,
  position: Int,
) {
  require limits.size_alignment > 0 and size % limits.size_alignment == 0
  require 0 <= position < size <= requested.size
  claim must_copy(limits, requested[..size], position) == must_copy(limits, requested, position)

  // A piece that's in place starts at an aligned position, so what's before the cut is legal too.
  prove every start in 0..=position {
    every end in position + 1..=requested.size {
      if fits_in_place(limits, requested, start, end) {
        fits_in_place(limits, requested[..size], start, min(end, size))
      }
    }
  }
}

pub proof fn first_byte_in_place_is_aligned(limits: Limits, requested: [Int]) {
  require limits.error() is none and requested.size > 0 and not must_copy(limits, requested, 0)
  claim requested[0] % limits.address_alignment == 0
}

// A request that copies nothing still doesn't once it has lost the bytes before an aligned address.
pub proof fn the_rest_stays_in_place(limits: Limits, requested: [Int], cut: Int) {
  require limits.error() is none and 0 <= cut < requested.size
  require cut % limits.size_alignment == 0 and requested[cut] % limits.address_alignment == 0
  require every i in 0..requested.size { not must_copy(limits, requested, i) }
  claim every i in 0..requested.size - cut { not must_copy(limits, requested[cut..], i) } by {
    byte_stays_in_place(limits, requested, cut, cut + i)
  }
}

proof fn byte_stays_in_place(limits: Limits, requested: [Int], cut: Int, position: Int) {
  require limits.error() is none and 0 <= cut <= position < requested.size
  require cut % limits.size_alignment == 0 and requested[cut] % limits.address_alignment == 0
  require not must_copy(limits, requested, position)
  claim not must_copy(limits, requested[cut..], position - cut)

  prove every start in 0..=position {
    every end in position + 1..=requested.size {
      if fits_in_place(limits, requested, start, end) {
        fits_in_place(limits, requested[cut..], max(start - cut, 0), end - cut)
      }
    }
  }
}
