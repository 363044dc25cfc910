// Series of bytes in a 64-bit address space.

// A caller's buffer, or a piece of a transfer.
pub data Span { address: u64, size: Size }

// Whether the span runs off the end of the address space. One that ends on the last address
// doesn't.
pub fn Span.wraps(self) -> Bool {
  claim result == (@address + @size > 1 << 64)

  @size > 0 and u64(@size - 1) > u64.max_value() - @address
}

pub fn Span.has(self, address: u64) -> Bool {
  claim result == (@address <= address < @address + @size)

  address >= @address and address - @address < u64(@size)
}

// Whether some byte is in both spans.
pub fn Span.overlaps(self, other: Span) -> Bool {
  claim result == (max(@address, other.address) < min(@address + @size, other.address + other.size))

  (other.size > 0 and @has(other.address)) or (@size > 0 and other.has(@address))
}

// Whether next begins right after this span. Address 0 doesn't follow the last address.
pub fn Span.is_followed_by(self, next: Span) -> Bool {
  claim result == (@address + @size == next.address)

  next.address >= @address and next.address - @address == u64(@size)
}

// Returns the rest of the span from its first aligned address, which is empty if it has none.
pub fn Span.from_aligned(self, alignment: Size) -> Span {
  require alignment.is_power_of_two(), not @wraps()
  claim result.size == 0 or result.address % alignment == 0
  claim result.size == 0
    or (result.address >= @address and result.address + result.size == @address + @size)
  claim result.size > @size - alignment

  excess = @address % u64(alignment)
  skipped = if excess == 0 { 0 } else { u64(alignment) - excess }
  if skipped >= u64(@size) { return Span { address: @address, size: 0 } }
  Span { address: @address + skipped, size: @size - Int(skipped) }
}

pub spec fn Span.end(self) -> Int { @address + @size }

pub spec fn Span.addresses(self) -> [Int] { range_list(@address, @end()) }

pub spec fn Span.lies_in(self, start: Int, end: Int) -> Bool { start <= @address and @end() <= end }

pub spec fn Span.misses(self, other: Span) -> Bool {
  max(@address, other.address) >= min(@end(), other.end())
}

pub spec fn Span.is_in_or_clear_of(self, other: Span) -> Bool {
  @lies_in(other.address, other.end()) or @misses(other)
}

pub spec fn total_size(spans: [Span]) -> Int { spans.sum(span => span.size) }

// The spans, cut down to their first count bytes.
pub spec fn cut_to(spans: [Span], count: Int) -> [Span] {
  decreases spans.size

  if spans.size == 0 or count <= 0 { return [] }
  if count < spans[0].size { return [Span { address: spans[0].address, size: count }] }
  [spans[0]] + cut_to(spans[1..], count - spans[0].size)
}

// The spans, less their first count bytes.
pub spec fn cut_from(spans: [Span], count: Int) -> [Span] {
  decreases spans.size

  if spans.size == 0 or count <= 0 { return spans }
  if count >= spans[0].size { return cut_from(spans[1..], count - spans[0].size) }
  address = u64.wrap(spans[0].address + count)
  [Span { address, size: spans[0].size - count }] + spans[1..]
}

// How many bytes come before the first span that's longer than the limit, or all of them.
pub spec fn bytes_before_longer(spans: [Span], limit: Int) -> Int {
  decreases spans.size
  claim 0 <= result <= total_size(spans)

  if spans.size == 0 or spans[0].size > limit { return 0 }
  spans[0].size + bytes_before_longer(spans[1..], limit)
}

// Whether each span has bytes, and stays in the address space.
pub spec fn are_spans(spans: [Span]) -> Bool {
  every span in spans { span.size > 0 and span.end() <= 1 << 64 }
}

// Whether they're such spans, and none can be joined to the one before it.
pub spec fn are_runs(spans: [Span]) -> Bool {
  are_spans(spans) and every i in 1..spans.size { spans[i - 1].end() != spans[i].address }
}

Span is Shown {
  fn text(self) -> Text { "0x{@address.hex(1)}+{@size}" }
}

// A copy for the processor to make, between a buffer and the bounce buffer.
pub data ByteCopy { from: u64, to: u64, size: Size }

pub fn ByteCopy.reversed(self) -> ByteCopy { ByteCopy { from: @to, to: @from, size: @size } }

ByteCopy is Shown {
  fn text(self) -> Text { "0x{@from.hex(1)}+{@size} to 0x{@to.hex(1)}" }
}
