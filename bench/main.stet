// Times planning and releasing one request, for some typical shapes.

import random { Rng }
import scatter { Limits, Plan, Planner, Span }
import extra/timing

const limits = Limits {
  address_alignment: 4,
  size_alignment: 4,
  max_piece_size: 65536,
  max_pieces: 128,
  highest_address: 0xffff_ffff,
}

const bounce = Span { address: 0x10_0000, size: 1 << 20 }

fn random_page(edit rng: Rng) -> u64 { u64(0x1000 + rng.below(0x8_0000)) * 4096 }

fn scattered_pages(edit rng: Rng, count: Size) -> List<Span> {
  List.filled_by(count, _ => Span { address: random_page(edit rng), size: 4096 })
}

fn adjacent_pages(edit rng: Rng, count: Size) -> List<Span> {
  start = random_page(edit rng)
  List.filled_by(count, i => Span { address: start + u64(i * 4096), size: 4096 })
}

fn odd_fragments(edit rng: Rng, count: Size) -> List<Span> {
  var buffers = List.filled_by(count, _ => Span {
    address: random_page(edit rng) + u64(rng.below(64)),
    size: 1 + rng.below(1500),
  })

  total = buffers.sum(buffer => buffer.size)
  buffers[0].size += total.round_up(4) - total
  buffers
}

fn plan_and_release(edit planner: Planner, buffers: [Span]) -> Int {
  plan = planner.plan(buffers, :to_device)
  count = plan.pieces.size
  planner.release(plan)
  count
}

fn main() {
  var rng = random.new(1), planner = Planner(limits, bounce)
  shapes = [
    ("1 page", List.filled_by(512, _ => scattered_pages(edit rng, 1))),
    ("32 scattered pages", List.filled_by(512, _ => scattered_pages(edit rng, 32))),
    ("256 adjacent pages", List.filled_by(64, _ => adjacent_pages(edit rng, 256))),
    ("4 odd fragments", List.filled_by(4096, _ => odd_fragments(edit rng, 4))),
    ("32 odd fragments", List.filled_by(512, _ => odd_fragments(edit rng, 32))),
  ]

  report = timing.run((edit bench) => {
    for (name, requests) in shapes {
      picks = timing.inputs(List.filled_by(requests.size, i => i))
      bench.time(name, picks, i => plan_and_release(edit planner, requests[i]))
    }
  })

  Console.print(report.text())
}
