import ./tests/helpers { span }

const bounce = Span { address: 0x800, size: 64 }

test "adjacent buffers are joined, even across an empty one" {
  layout = lay_out(Limits {}, bounce, [span(16, 3), span(99, 0), span(19, 5), span(8, 8)])
  expect layout == Layout { parts: [span(16, 8), span(8, 8)] }
}

test "odd buffers that make a legal piece together aren't copied" {
  limits = Limits { address_alignment: 8, size_alignment: 8 }
  expect lay_out(limits, bounce, [span(16, 3), span(19, 5)]) == Layout { parts: [span(16, 8)] }
}

test "a long buffer is split at aligned addresses, and the last piece may be longer" {
  limits = Limits { address_alignment: 8, max_piece_size: 20 }
  layout = lay_out(limits, bounce, [span(64, 52)])
  expect layout == Layout { parts: [span(64, 52)] }
  expect split(limits, layout.parts) == [span(64, 16), span(80, 16), span(96, 20)]
}

test "only the head of a misaligned buffer is copied" {
  expect lay_out(Limits { address_alignment: 8 }, bounce, [span(13, 100)]) == Layout {
    parts: [span(0x800, 3), span(16, 97)],
    copies: [ByteCopy { from: 13, to: 0x800, size: 3 }],
    staged_size: 3,
  }
}

test "one buffer's tail and the next one's head share a piece" {
  limits = Limits { address_alignment: 4, size_alignment: 4 }
  layout = lay_out(limits, bounce, [span(0, 9), span(101, 11)])
  expect layout.parts == [span(0, 8), span(0x800, 4), span(104, 8)]
  expect layout.copies
    == [ByteCopy { from: 8, to: 0x800, size: 1 }, ByteCopy { from: 101, to: 0x801, size: 3 }]
}

test "an aligned buffer is copied if the bytes before it can't end on a piece's edge" {
  limits = Limits { address_alignment: 4, size_alignment: 4 }
  layout = lay_out(limits, bounce, [span(0, 3), span(16, 8), span(32, 1)])
  expect layout.parts == [span(0x800, 12)]
}

test "only the parts that are out of reach are copied" {
  limits = Limits { lowest_address: 0x800, highest_address: 0xfff }
  expect lay_out(limits, bounce, [span(0xff0, 20)]).parts == [span(0xff0, 16), span(0x800, 4)]

  high_bounce = span(0xf00, 64)
  expect lay_out(limits, high_bounce, [span(0x7fe, 9)]).parts == [span(0xf00, 2), span(0x800, 7)]
}

test "the address space doesn't wrap around" {
  top = u64.max_value()
  buffers = [span(top - 7, 8), span(0, 8)]
  expect lay_out(Limits { address_alignment: 8, max_piece_size: 8 }, bounce, buffers).parts
    == buffers
  expect lay_out(Limits { address_alignment: 8 }, bounce, [span(top - 2, 3)]).parts
    == [span(0x800, 3)]
}

test "the bounce buffer can be filled, but not overfilled" {
  limits = Limits { highest_address: 0xfff, max_piece_size: 48 }
  layout = lay_out(limits, bounce, [span(0x1000, 64)])
  expect split(limits, layout.parts) == [span(0x800, 48), span(0x830, 16)]
  expect lay_out(limits, bounce, [span(0x1000, each(65, Size.largest()))]) fails NoRoom {}
}
