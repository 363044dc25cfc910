// Examples of a device whose pieces can't cross a line, through what a user can import.

import scatter { Limits, Planner, Span }

fn span(address: u64, size: Size) -> Span { Span { address, size } }

const bounce = span(0x8000, 256)

test "a boundary has to be a power of two that suits the alignments" {
  expect Planner(Limits { boundary: each(0, 3000) }, bounce) fails :bad_limits(
    :boundary_not_power_of_two
  )
  expect Planner(Limits { boundary: 4, address_alignment: 8 }, span(0x8000, 4)) fails :bad_limits(
    :boundary_below_address_alignment
  )
  expect Planner(
    Limits { boundary: 4096, address_alignment: 4, size_alignment: 8 },
    bounce,
  ) fails :bad_limits(:size_alignment_above_address_alignment)

  tightest = Limits { boundary: 8, address_alignment: 8, size_alignment: 8 }
  expect Planner(tightest, span(0x8000, 8)).free_staging_size() == 8
}

test "a bounce buffer may touch a line, but not cross one" {
  limits = Limits { boundary: 4096 }
  crossing = each(span(0x8f80, 256), span(0x8000, 4097))
  expect Planner(limits, crossing) fails :bounce_buffer_crosses_line

  top = span(u64.max_value() - 4095, 4096)
  for given in [span(0x8f00, 256), span(0x8000, 4096), span(0x8000, 0), span(0x8fff, 0), top] {
    expect Planner(limits, given).free_staging_size() == given.size
  }
}

test "a bounce buffer is judged as it was given, and not from its first aligned address" {
  limits = Limits { boundary: 4096, address_alignment: 8 }
  expect Planner(limits, span(0x8fff, 256)) fails :bounce_buffer_crosses_line
}

test "a setup's other errors come before the boundary's" {
  limits = Limits {
    boundary: each(3000, 2, 4096),
    address_alignment: 4,
    size_alignment: each(4, 8),
  }

  crossing = span(0x8f80, 256)
  expect Planner(Limits { ..limits, max_pieces: 0 }, crossing) fails :bad_limits(:no_pieces_allowed)
  expect Planner(
    Limits { ..limits, highest_address: 0x9000 },
    crossing,
  ) fails :bounce_buffer_out_of_reach
}
