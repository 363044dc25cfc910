// A simulated 64-bit address space, for carrying out a plan without hardware. Memory that was never
// written reads as zeros, and takes no room.

pub module

import ./spans

pub type ByteCopy = spans.ByteCopy

pub type Span = spans.Span

const page_size = 4096

pub type Memory { pages: Map<u64, List<u8>> }

pub fn Memory.new() -> Memory { Memory { pages: Map() } }

pub fn Memory.read(self, span: Span) -> List<u8> { @gather([span]) }

pub fn Memory.write(edit self, address: u64, bytes: [u8]) {
  each_page(Span { address, size: bytes.size }, part => {
    edit page = @pages.get_or_insert_by(part.page, () => List.filled(page_size, u8(0)))
    page[part.offset..][..part.size].copy_from(bytes[part.done..][..part.size])
  })
}

// Reads the spans one after another, as a device does with a transfer that it's sent.
pub fn Memory.gather(self, spans: [Span]) -> List<u8> {
  var bytes = List<u8>()
  for span in spans {
    each_page(span, part => {
      if @pages.get(part.page) is some(page) {
        bytes.extend(page[part.offset..][..part.size])
      } else {
        bytes.grow_by(part.size, 0)
      }
    })
  }

  bytes
}

// Fills the spans one after another, as a device does with a transfer that it delivers.
pub fn Memory.scatter(edit self, spans: [Span], bytes: [u8]) {
  require bytes.size == spans.sum(span => span.size)

  var done = 0
  for span in spans {
    @write(span.address, bytes[done..][..span.size])
    done += span.size
  }
}

// Makes a plan's copies.
pub fn Memory.apply(edit self, copies: [ByteCopy]) {
  for each in copies {
    @write(each.to, @read(Span { address: each.from, size: each.size }))
  }
}

// The part of a span that lies in one page. It comes after `done` bytes of the span.
data PagePart { page: u64, offset: Int, size: Int, done: Int }

fn each_page(span: Span, visit: fn(PagePart)) {
  require not span.wraps()

  var done = 0
  while done < span.size {
    decreases span.size - done

    address = span.address + u64(done)
    offset = Int(address % page_size)
    size = min(page_size - offset, span.size - done)
    visit(PagePart { page: address / page_size, offset, size, done })
    done += size
  }
}
