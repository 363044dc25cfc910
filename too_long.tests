import ./tests/helpers { span }

test "the unit is the longest piece, or twice the boundary if that's less" {
  expect length_unit(Limits { max_piece_size: 100 }) == 100
  expect length_unit(Limits { max_piece_size: 100, boundary: 64 }) == 100
  expect length_unit(Limits { max_piece_size: 100, boundary: 32 }) == 64
}

test "a long buffer may bring a request to 2^24 units, but no further" {
  limits = Limits { max_piece_size: 4 }
  most = 4 << 24
  expect not is_too_long(limits, [span(0, 4), span(8, most - 4)], most)
  expect is_too_long(limits, [span(0, 4), span(8, most - 3)], most + 1)
}

test "after more short buffers than that, a request may have one unit of a long buffer" {
  expect allowed_size(Limits { max_piece_size: 4 }, 1 << 30) == (1 << 30) + 4
}
