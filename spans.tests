const top = u64.max_value()

expect not Span { address: top, size: 1 }.wraps()
expect Span { address: top, size: 2 }.wraps()
expect not Span { address: top, size: 1 }.is_followed_by(Span { address: 0, size: 1 })
expect "{Span { address: 0x1000, size: 16 }}" == "0x1000+16"

test "spans that only touch don't overlap, and nor does an empty one" {
  span = Span { address: 8, size: 8 }
  expect span.overlaps(Span { address: 15, size: 1 })
  expect not span.overlaps(Span { address: 16, size: 1 })
  expect not span.overlaps(Span { address: 10, size: 0 })
}
