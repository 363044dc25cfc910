import ./tests/helpers { span }

test "the distance back is the first that a search of the blocks finds" {
  for alignment in [1, 2, 8, 32] {
    for block_size in 1..=40 {
      for address in 2000..2032 {
        for most in [0, 47, 2000] {
          expected = List
            .filled_by(min(most / block_size + 1, 64), i => i * block_size)
            .filter(distance => (address - distance) % alignment == 0)
            .min()
          expect distance_back(u64(address), block_size, alignment, most) == expected
        }
      }
    }
  }
}

test "a block that starts where a run ends has the next run's address" {
  expect find_aligned_block([span(64, 16), span(129, 16)], 4, 8, 16) == 8
  expect find_aligned_block([span(65, 16), span(128, 16)], 4, 8, 16) == 16
}

test "runs that hold no aligned block are passed over" {
  runs = [span(64, 10), span(128, 1), span(200, 9), span(301, 20)]
  expect find_aligned_block(runs, 4, 8, 36) == 8
  expect find_aligned_block(runs, 4, 16, 36) == 0
}

test "finding an aligned block with huge sizes and alignments overflows nothing" {
  top = [span(u64.max_value() - u64(Size.largest() - 1), Size.largest())]
  expect find_aligned_block(top, 3, 1 << 54, Size.largest() - 1) == 3 << 54
  expect find_aligned_block(top, (1 << 55) + 1, Size.largest(), Size.largest() - 1) == 0
}
