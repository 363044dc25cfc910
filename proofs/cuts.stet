// Facts about cutting a list of spans down to some of its bytes.

import ../bytewise { addresses_of, first_of }
import ../spans { Span, are_spans, bytes_before_longer, cut_from, cut_to, total_size }

pub proof fn cutting_keeps_the_first_bytes(spans: [Span], count: Int) {
  require 0 <= count <= total_size(spans)
  require are_spans(spans)
  decreases spans.size

  spec cut = cut_to(spans, count)

  claim addresses_of(cut) == first_of(addresses_of(spans), count) and total_size(cut) == count
  claim are_spans(cut)

  if spans.size > 0 {
    prove addresses_of(spans) == spans[0].addresses() + addresses_of(spans[1..])
    if count >= spans[0].size {
      cutting_keeps_the_first_bytes(spans[1..], count - spans[0].size)
    }
  }
}

pub proof fn cutting_off_keeps_the_other_bytes(spans: [Span], count: Int) {
  require 0 <= count <= total_size(spans)
  require are_spans(spans)
  decreases spans.size

  spec rest = cut_from(spans, count)

  claim total_size(rest) == total_size(spans) - count
  claim count <= addresses_of(spans).size and addresses_of(rest) == addresses_of(spans)[count..]
  claim are_spans(rest)

  if spans.size > 0 and count > 0 {
    prove addresses_of(spans) == spans[0].addresses() + addresses_of(spans[1..])
    if count >= spans[0].size {
      cutting_off_keeps_the_other_bytes(spans[1..], count - spans[0].size)
    }
  }
}

pub proof fn cutting_off_shortens_spans(spans: [Span], count: Int, limit: Int) {
  decreases spans.size

  claim if any span in cut_from(spans, count) { span.size > limit } {
    any span in spans { span.size > limit }
  }

  if spans.size > 0 and count >= spans[0].size {
    cutting_off_shortens_spans(spans[1..], count - spans[0].size, limit)
  }
}

pub proof fn cuts_add_up(spans: [Span], count: Int, more: Int) {
  require count >= 0 and more >= 0
  require are_spans(spans)
  decreases spans.size

  claim cut_from(cut_from(spans, count), more) == cut_from(spans, count + more)

  if spans.size > 0 and count >= spans[0].size {
    cuts_add_up(spans[1..], count - spans[0].size, more)
  }
}

pub proof fn cuts_commute(spans: [Span], skipped: Int, count: Int) {
  require skipped >= 0 and count >= 0
  require are_spans(spans)
  decreases spans.size

  claim cut_from(cut_to(spans, skipped + count), skipped) == cut_to(cut_from(spans, skipped), count)

  if spans.size > 0 and skipped >= spans[0].size {
    cuts_commute(spans[1..], skipped - spans[0].size, count)
  }
}

pub proof fn cutting_shortens_spans(spans: [Span], count: Int, limit: Int) {
  require 0 <= count <= total_size(spans) and limit >= 0
  decreases spans.size

  claim (any span in cut_to(spans, count) { span.size > limit })
    == (count > bytes_before_longer(spans, limit) + limit)

  if spans.size > 0 and count > 0 {
    if count >= spans[0].size {
      cutting_shortens_spans(spans[1..], count - spans[0].size, limit)
    }
  }
}
