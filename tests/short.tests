// A device that delivers only the first bytes of a request.

import scatter { ByteCopy, Limits, Plan, Planner, Span }
import scatter/memory { Memory }

fn span(address: u64, size: Size) -> Span { Span { address, size } }

const bounce = span(0x8000, 256)

// The device fills the plan's pieces in order, until it runs out of bytes.
fn deliver(edit memory: Memory, plan: Plan, bytes: [u8]) {
  var done = 0
  for piece in plan.pieces {
    part = bytes[done..].first_items(piece.size)
    memory.write(piece.address, part)
    done += part.size
  }
}

// A plan can't be told how much was delivered, so this is all that a driver can do.
fn copies_for(plan: Plan, _delivered: Int) -> List<ByteCopy> { plan.copies_after }

test "a short delivery brings no bytes of an earlier request" {
  var planner = Planner(Limits { address_alignment: 8 }, bounce), memory = Memory.new()
  memory.write(0x1005, "hello, device")
  earlier = planner.plan([span(0x1005, 13)], :to_device)
  memory.apply(earlier.copies_before)
  planner.release(earlier)

  memory.write(0x2005, ".............")
  plan = planner.plan([span(0x2005, 13)], :from_device)
  deliver(edit memory, plan, "X")
  copies = copies_for(plan, 1)
  memory.apply(copies)
  planner.release(plan)
  expect memory.read(span(0x2005, 13)).utf8() == "X............"
  expect copies == [ByteCopy { from: 0x8000, to: 0x2005, size: 1 }]
}

test "a short delivery to buffers that overlap isn't undone" {
  (bytes, expected, count) = each(("ABCDEFGH", "ABCDEFGH", 0), ("ABCDEFGHIJ", "ABCIJFGH", 1))
  var planner = Planner(Limits { address_alignment: 8 }, bounce), memory = Memory.new()
  memory.write(0x1000, "........")
  plan = planner.plan([span(0x1000, 8), span(0x1003, 4)], :both_ways)
  memory.apply(plan.copies_before)
  deliver(edit memory, plan, bytes)
  copies = copies_for(plan, bytes.size)
  memory.apply(copies)
  planner.release(plan)
  expect memory.read(span(0x1000, 8)).utf8() == expected
  expect copies == List.filled(count, ByteCopy { from: 0x8000, to: 0x1003, size: 2 })
}
