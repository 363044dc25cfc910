// Sends a message that's scattered over memory to a fussy device, and has the device answer in the
// same buffers. The "device" just turns what it reads into capitals.

import scatter { Limits, Plan, Planner, Span }
import scatter/memory { Memory }

const limits = Limits {
  address_alignment: 4,
  size_alignment: 4,
  max_piece_size: 16,
  max_pieces: 3,
  highest_address: 0xffff_ffff,
}

const message: List<(u64, Text)> = [
  (0x1000, "These two "),
  (0x100a, "buffers are adjacent, "),
  (0x2000, "this ends oddly, "),
  (0x3001, "this starts oddly, "),
  (0x1_0000_0000, "and this is too high"),
]

fn run_on_device(edit memory: Memory, plan: Plan) {
  for each in plan.copies_before { Console.print("copy before  {each}") }
  memory.apply(plan.copies_before)

  for pieces in plan.transfers() {
    Console.print("transfer     {pieces.map(piece => "{piece}").join("  ")}")
    memory.scatter(pieces, memory.gather(pieces).upper_ascii())
  }

  for each in plan.copies_after { Console.print("copy after   {each}") }
  memory.apply(plan.copies_after)
}

fn main() {
  var memory = Memory.new(), buffers = List<Span>()
  for (address, text) in message {
    memory.write(address, text)
    buffers.push(Span { address, size: text.size })
  }

  var planner = Planner(limits, Span { address: 0x8000, size: 32 })
  plan = planner.plan(buffers, :both_ways)
  run_on_device(edit memory, plan)
  Console.print(memory.gather(buffers).utf8_lossy())

  // The plan still holds its staging space, so the same request doesn't fit again yet.
  planner.release(planner.plan(buffers, :to_device)) catch refusal {
    Console.print("refused: {refusal}")
  }

  planner.release(plan)
  Console.print("{planner.free_staging_size()} bytes of staging space are free again")
}
