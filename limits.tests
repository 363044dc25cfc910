expect Limits {}.error() is none
expect Limits { address_alignment: 8, size_alignment: 4, max_piece_size: 8 }.error() is none

test "a description that makes no sense is named" {
  expect Limits { address_alignment: each(0, 12) }.error() == :alignment_not_power_of_two
  expect Limits { size_alignment: each(0, 3) }.error() == :alignment_not_power_of_two
  expect Limits { max_piece_size: 0 }.error() == :max_piece_size_below_alignment
  expect Limits { address_alignment: 8, max_piece_size: 7 }.error()
    == :max_piece_size_below_alignment
  expect Limits { size_alignment: 8, max_piece_size: 7 }.error() == :max_piece_size_below_alignment
  expect Limits { max_pieces: 0 }.error() == :no_pieces_allowed
  expect Limits { lowest_address: 9, highest_address: 8 }.error() == :nothing_reachable
}

test "both ends of the reachable memory are included" {
  limits = Limits { lowest_address: 16, highest_address: 31 }
  expect limits.reaches(Span { address: 16, size: 16 })
  expect not limits.reaches(Span { address: 15, size: 16 })
  expect not limits.reaches(Span { address: 16, size: 17 })
}
