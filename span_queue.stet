// The part of a request that's still to be planned. Bytes leave it from the front, and each call
// takes time only for the spans that hold those bytes.

import ./bytewise { addresses_of }
import ./proofs/cuts
import ./spans { Span, are_runs, are_spans, bytes_before_longer, cut_from, cut_to, total_size }

pub type SpanQueue { spans: List<Span>, first: Size = 0 }
  claim @first <= @spans.size
  claim are_spans(@spans)

// Queues the buffers as they are, but for the empty ones.
pub fn SpanQueue.of_buffers(buffers: [Span]) -> SpanQueue {
  proved require every buffer in buffers { not buffer.wraps() }
  claim result.addresses() == addresses_of(buffers)

  SpanQueue { spans: buffers.filter(buffer => buffer.size > 0) }
}

// Queues the same bytes, with adjacent buffers joined into runs.
pub fn SpanQueue.of_runs(buffers: [Span]) -> SpanQueue {
  proved require every buffer in buffers { not buffer.wraps() }
  proved require total_size(buffers) <= Size.largest()
  claim result.addresses() == addresses_of(buffers) and are_runs(result.rest())

  var runs = List<Span>(), run = Span { address: 0, size: 0 }
  for index, buffer in buffers {
    invariant addresses_of(runs) + run.addresses() == addresses_of(buffers[..index])
    invariant run.size <= total_size(buffers[..index]) and not run.wraps() and are_runs(runs)
    invariant runs.is_empty() or (run.size > 0 and runs[runs.size - 1].end() != run.address)

    if run.is_followed_by(buffer) {
      run.size += buffer.size
    } else if buffer.size > 0 {
      if run.size > 0 { runs.push(run) }
      run = buffer
    }
  }

  if run.size > 0 { runs.push(run) }
  SpanQueue { spans: runs }
}

pub fn SpanQueue.rest(self) -> [Span] { @spans[@first..] }

pub spec fn SpanQueue.addresses(self) -> [Int] { addresses_of(@rest()) }

// Returns the spans, cut down to their first count bytes.
pub fn SpanQueue.peek(self, count: Size) -> List<Span> {
  claim result == cut_to(@rest(), count)

  var kept = List<Span>(), left = count
  for span in @rest() {
    if left == 0 { break }
    size = min(span.size, left)
    kept.push(Span { address: span.address, size })
    left -= size
  }

  kept
}

// Returns what peek would, once `skipped` bytes had been removed.
pub fn SpanQueue.peek_after(self, skipped: Size, count: Size) -> List<Span> {
  proved require skipped + count <= total_size(@rest()) <= Size.largest()
  claim result == cut_to(cut_from(@rest(), skipped), count)

  proof cuts.cutting_keeps_the_first_bytes(@rest(), skipped + count)
  proof cuts.cuts_commute(@rest(), skipped, count)
  var ahead = SpanQueue { spans: @peek(skipped + count) }
  ahead.skip(skipped)
  copy ahead.rest()
}

// Removes the first count bytes, which it must have.
pub fn SpanQueue.skip(edit self, count: Size) {
  proved require count <= total_size(@rest())

  spec before = (old self).rest()

  claim addresses_of(before).size >= count and @addresses() == addresses_of(before)[count..]
  claim @rest() == cut_from(before, count)
  claim if are_runs(before) { are_runs(@rest()) }
  claim every limit: Size {
    if count < bytes_before_longer(before, limit) {
      bytes_before_longer(@rest(), limit) == bytes_before_longer(before, limit) - count
    }
  }

  var left = count
  while left > 0 {
    invariant left <= count and left <= total_size(@spans[@first..])
    invariant cut_from(@spans[@first..], left) == cut_from(before, count)
    invariant addresses_of(@spans[@first..]) == addresses_of(before)[count - left..]
    invariant every limit: Size {
      if count < bytes_before_longer(before, limit) {
        bytes_before_longer(@spans[@first..], limit)
          == bytes_before_longer(before, limit) - count + left
      }
    }

    decreases left

    span = @spans[@first]
    spec later = @spans[@first + 1..]
    prove addresses_of(@spans[@first..]) == span.addresses() + addresses_of(later)
    if left < span.size {
      @spans[@first] = Span { address: span.address + u64(left), size: span.size - left }
      prove @spans[@first..] == [@spans[@first]] + later
      prove addresses_of(@spans[@first..]) == @spans[@first].addresses() + addresses_of(later)
      return
    }

    left -= span.size
    @first += 1
  }
}
