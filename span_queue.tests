import ./tests/helpers { span }

const buffers = [span(16, 3), span(99, 0), span(19, 5), span(8, 8)]

test "empty buffers are left out, and only runs are joined" {
  expect SpanQueue.of_buffers(buffers).rest() == [span(16, 3), span(19, 5), span(8, 8)]
  expect SpanQueue.of_runs(buffers).rest() == [span(16, 8), span(8, 8)]
  expect SpanQueue.of_runs([span(0, 0), span(7, 0)]).rest().is_empty()
}

test "bytes are seen and removed from the front" {
  var queue = SpanQueue.of_buffers(buffers)
  expect queue.peek(0).is_empty()
  expect queue.peek(4) == [span(16, 3), span(19, 1)]
  expect queue.peek_after(4, 5) == [span(20, 4), span(8, 1)]
  queue.skip(4)
  expect queue.peek(4) == [span(20, 4)]
  queue.skip(4)
  expect queue.rest() == [span(8, 8)]
  queue.skip(8)
  expect queue.rest().is_empty()
}

test "a queue doesn't wrap around the address space" {
  top = u64.max_value()
  var queue = SpanQueue.of_runs([span(top - 7, 8), span(0, 8)])
  queue.skip(7)
  expect queue.rest() == [span(top, 1), span(0, 8)]
  queue.skip(1)
  expect queue.rest() == [span(0, 8)]
}
