// The part of a request that's still to be planned. Bytes leave it from the front, and each call
// takes time only for the spans that hold those bytes.

import ./spans { Span }

pub type SpanQueue { spans: List<Span>, first: Size = 0 }

// Queues the buffers as they are, but for the empty ones.
pub fn SpanQueue.of_buffers(buffers: [Span]) -> SpanQueue {
  SpanQueue { spans: buffers.filter(buffer => buffer.size > 0) }
}

// Queues the same bytes, with adjacent buffers joined into runs.
pub fn SpanQueue.of_runs(buffers: [Span]) -> SpanQueue {
  var runs = List<Span>(), run = Span { address: 0, size: 0 }
  for buffer in buffers {
    if run.is_followed_by(buffer) {
      run.size += buffer.size
    } else if buffer.size > 0 {
      if run.size > 0 { runs.push(run) }
      run = buffer
    }
  }

  if run.size > 0 { runs.push(run) }
  SpanQueue { spans: runs }
}

pub fn SpanQueue.rest(self) -> [Span] { @spans[@first..] }

// Returns the spans, cut down to their first count bytes.
pub fn SpanQueue.peek(self, count: Size) -> List<Span> {
  var kept = List<Span>(), left = count
  for span in @rest() {
    if left == 0 { break }
    size = min(span.size, left)
    kept.push(Span { address: span.address, size })
    left -= size
  }

  kept
}

// Removes the first count bytes, which it must have.
pub fn SpanQueue.skip(edit self, count: Size) {
  var left = count
  while left > 0 {
    span = @spans[@first]
    if left < span.size {
      @spans[@first] = Span { address: span.address + u64(left), size: span.size - left }
      return
    }

    left -= span.size
    @first += 1
  }
}
