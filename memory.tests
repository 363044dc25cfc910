type Place = Int where 0 <= it <= 40

test "memory behaves like a flat list, across a page's edge" (writes: List<(Place, List<u8>)>) {
  start = u64(page_size - 20)
  size = 40 + writes.sum(((_, bytes)) => bytes.size)
  var memory = Memory.new(), flat = List.filled(size, u8(0))
  for (place, bytes) in writes {
    memory.write(start + u64(place), bytes)
    flat[place..place + bytes.size].copy_from(bytes)
    expect memory.read(Span { address: start, size }) == flat
  }
}

test "scatter and gather follow the order of the spans, up to the last address" {
  var memory = Memory.new()
  spans = [Span { address: u64.max_value() - 2, size: 3 }, Span { address: 0, size: 2 }]
  memory.scatter(spans, "hello")
  expect memory.read(Span { address: 0, size: 3 }) == ['l', 'o', 0]
  expect memory.gather(spans).utf8() == "hello"
}

test "a copy moves just its own bytes" {
  var memory = Memory.new()
  memory.write(100, "abcd")
  memory.apply([ByteCopy { from: 101, to: 9001, size: 2 }])
  expect memory.read(Span { address: 9000, size: 4 }) == [0, 'b', 'c', 0]
}
