import ./tests/helpers { span }

fn fitting(limits: Limits, runs: [Span], room: Size?) -> Size {
  measure(limits, runs, runs.sum(run => run.size), room).size
}

test "a full list ends the measure, and its last piece may be the longest" {
  limits = Limits { address_alignment: 8, max_piece_size: 20, max_pieces: 3 }
  expect fitting(limits, [span(64, 100)], 0) == 16 + 16 + 20
  expect fitting(limits, [span(0, 21), span(64, 100)], 0) == 21 + 20
  expect fitting(limits, [span(0, 1), span(8, 1), span(16, 1), span(24, 1)], 0) == 3
}

test "staged bytes share pieces, even if they come from several runs" {
  limits = Limits { max_piece_size: 10, max_pieces: 2, highest_address: 99 }
  expect fitting(limits, [span(100, 7), span(200, 7), span(300, 7)], none) == 20
  expect fitting(limits, [span(100, 7), span(200, 7), span(0, 7)], none) == 14
}

test "padding takes room too" {
  limits = Limits { address_alignment: 8 }
  runs = [span(5, 11), span(33, 15)]
  expect fitting(limits, runs, each(3, 7, 8)) == 11
  expect fitting(limits, runs, 10) == 13
  expect fitting(limits, runs, 15) == 26
}

test "more room is wanted only if it would help" {
  limits = Limits { max_pieces: 2, highest_address: 99 }
  runs = [span(0, 4), span(100, 4), span(8, 4), span(200, 4)]
  expect measure(limits, runs, 16, 3) == Fit { size: 7, wants_room: true }
  expect measure(limits, runs, 6, 3) == Fit { size: 6, wants_room: false }
  expect measure(limits, runs, 16, 4) == Fit { size: 8, wants_room: false }
}

test "measuring with huge sizes and alignments overflows nothing" {
  expect fitting(Limits {}, [span(0, Size.largest())], 0) == Size.largest()

  limits = Limits { address_alignment: Size.largest() }
  runs = List.filled_by(400, i => span(u64(i % 2) * 2, 1))
  expect fitting(limits, runs, none) == 400
  expect fitting(limits, runs, Size.largest()) == 3
}

test "each line starts a new piece, and the last piece may still be the longest" {
  (max_pieces, expected) = each((1, 8), (2, 8 + 20), (4, 8 + 52), (5, 8 + 64), (6, 8 + 64 + 20))
  limits = Limits { address_alignment: 8, max_piece_size: 20, max_pieces, boundary: 64 }
  expect fitting(limits, [span(56, 200)], 0) == expected
}

test "lines are counted without visiting them" {
  all = [span(1, Size.largest())]
  expect fitting(Limits { boundary: 1 }, all, 0) == Size.largest()
  expect fitting(Limits { boundary: 2, max_pieces: 1 << 50 }, all, 0) == (1 << 51) - 1
  expect fitting(Limits { boundary: Size.largest() }, all, 0) == Size.largest()
}
