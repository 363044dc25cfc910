// Checks each step of random jobs against the requests that it could have been. rules.tests checks
// the plans for those.

import random { Rng }
import scatter { ByteCopy, Direction, Job, Limits, Plan, Planner, Refusal, Span }
import scatter/memory { Memory }
import ./helpers { Contents, contents_of, released, step_refusal_of }
import ./plain
import ./worlds { World, random_buffers, random_world, world_size }

// What a job was started with, and where its next step should start.
data Order {
  buffers: List<Span>,
  direction: Direction,
  block_size: Int,
  max_step_size: Int,
  position: Int,
  min_step_size: Int = 0,
}

fn Order.left(self) -> Int { @buffers.sum(buffer => buffer.size) - @position }

fn Order.next_bytes(self, size: Int) -> List<Span> {
  plain.cut_down(@buffers, @position, @position + size)
}

fn Order.start(self, planner: Planner) -> Job {
  planner.start_job(
    @buffers, @direction, @block_size, @max_step_size, @position, @min_step_size,
  ) catch _ {
    panic("a good job was refused")
  }
}

// Plans the next bytes as a request, and returns it as a step if it's one transfer.
fn as_one_transfer(edit planner: Planner, order: Order, size: Int) -> Contents? {
  plan = planner.plan(order.next_bytes(size), order.direction) catch _ { return none }
  contents = Contents { ..released(edit planner, plan), start: order.position }
  if contents.transfers.size == 1 { contents } else { none }
}

type Answer = finished | refused(Refusal) | planned(Contents) | copied_whole(Span)

// Returns the answer if the step gave up no blocks. It tries every count of them.
fn longest_answer(edit planner: Planner, held: [Span], order: Order) -> Answer {
  limits = planner.limits
  bounce = planner.bounce_buffer
  size = order.block_size
  if order.left() == 0 { return :finished }

  is_scattered =
    plain.piece_count(limits, plain.addresses_of(order.next_bytes(size))) > limits.max_pieces
  is_padded = plain.refusal_of(limits, bounce, [], order.next_bytes(size))
      == :bounce_buffer_too_small
    and plain.lowest_space(limits, bounce, [], size) is not none
    and plain.staged_piece_count(limits, size) <= limits.max_pieces
  if is_scattered or is_padded {
    if plain.staged_piece_count(limits, size) > limits.max_pieces {
      return :refused(:block_too_large)
    }

    if plain.lowest_space(limits, bounce, [], size) is none {
      return :refused(:bounce_buffer_too_small)
    }

    space = plain.lowest_space(limits, bounce, held, size) else return :refused(:bounce_buffer_busy)
    return :copied_whole(space)
  }

  for count in reverse 1..=min(order.left(), order.max_step_size) / size {
    if as_one_transfer(edit planner, order, count * size) is some(contents) {
      return :planned(contents)
    }
  }

  :refused(plain.refusal_of(limits, bounce, held, order.next_bytes(size)) else panic("it fits"))
}

fn idle_twin(planner: Planner) -> Planner {
  Planner(planner.limits, planner.bounce_buffer) catch error { panic("{error}") }
}

fn Order.after(self, size: Int) -> Order { Order { ..self, position: @position + size } }

fn Order.is_aligned(self, limits: Limits) -> Bool {
  @next_bytes(1)[0].address % u64(limits.address_alignment) == 0
}

// If even an idle planner would refuse the next block, the step gives up the fewest blocks that
// leave the job at an aligned address.
fn shortened_answer(edit planner: Planner, held: [Span], order: Order) -> Answer {
  longest = longest_answer(edit planner, held, order)
  :planned(contents) = longest else return longest
  var idle = idle_twin(planner)
  if longest_answer(edit idle, [], order.after(contents.size)) is not :refused(_) { return longest }

  for count in reverse 1..=contents.size / order.block_size {
    size = count * order.block_size
    if order.after(size).is_aligned(planner.limits) {
      return :planned(as_one_transfer(edit planner, order, size) else panic("fewer blocks fit"))
    }
  }

  longest
}

// A step that's below the smallest is busy if an idle planner would give a longer one.
fn expected_answer(edit planner: Planner, held: [Span], order: Order) -> Answer {
  answer = shortened_answer(edit planner, held, order)
  var idle = idle_twin(planner)
  should_wait = answer is :planned(step)
    and step.size < order.min_step_size
    and shortened_answer(edit idle, [], order) is :planned(other)
    and other.size > step.size
  if should_wait { :refused(:bounce_buffer_busy) } else { answer }
}

fn check_copied_whole(limits: Limits, order: Order, step: Plan) {
  size = order.block_size
  expect step.pieces.size == plain.staged_piece_count(limits, size)
  expect plain.addresses_of(step.pieces) == plain.addresses_of([step.staging])[..size]

  copies = plain.packing_copies(plain.addresses_of(order.next_bytes(size)), step.staging.address)
  undone = copies.map(each => ByteCopy { from: each.to, to: each.from, size: each.size })
  expect step.copies_before == if order.direction is :from_device { [] } else { copies }
  expect step.copies_after == if order.direction is :to_device { [] } else { undone }
}

// Asks for a step while other plans hold the given spaces, and checks all of the answer.
fn checked_step(edit planner: Planner, held: [Span], edit job: Job, edit order: Order) -> Plan? {
  expected = expected_answer(edit planner, held, order)
  free_size = planner.free_staging_size()
  answer = planner.next_step(edit job) catch refusal {
    expect expected == :refused(refusal) and planner.free_staging_size() == free_size
    if refusal is :bounce_buffer_busy {
      var idle = idle_twin(planner)
      expect expected_answer(edit idle, [], order) is not :refused(_)
    }

    return none
  }

  step = take answer else {
    expect expected is :finished
    return none
  }

  if expected is :copied_whole(space) {
    expect step.staging == space
    check_copied_whole(planner.limits, order, step)
  } else {
    expect expected == :planned(contents_of(step))
  }

  expect step.transfer_count() == 1
  expect step.pieces.all(piece => plain.is_legal(planner.limits, piece))
  expect step.start == order.position and step.size == step.pieces.sum(piece => piece.size)
  seen = plain.addresses_of(step.pieces)
  for count in 0..=step.size {
    expect (step.copies_after_first(count) catch error { panic("{error}") })
      == plain.copies_of_delivered(step.copies_after, seen[..count])
  }

  order.position += step.size
  step
}

fn random_order(edit rng: Rng, world: World) -> Order {
  unit = world.limits.size_alignment
  block_size = unit * (1 + rng.below(24 / unit) / (1 + rng.below(3)))
  buffers = random_buffers(edit rng, world) + random_buffers(edit rng, world)
  count = buffers.sum(buffer => buffer.size) / block_size
  whole = count * block_size
  Order {
    buffers: if buffers.sum(buffer => buffer.size) == whole {
      buffers
    } else {
      plain.cut_down(buffers, 0, whole)
    },
    direction: Direction.all[rng.below(3)],
    block_size,
    max_step_size: if rng.below(3) == 0 { block_size + rng.below(40) } else { Int.max_value() },
    position: rng.below(2) * rng.below(count + 1) * block_size,
    min_step_size: rng.below(2) * rng.below(64),
  }
}

test "each step of several jobs at once has the right size, or is rightly refused" (seed: u64) {
  var rng = random.new(seed)
  world = random_world(edit rng, has_boundary: each(false, true))
  var planner = Planner(world.limits, world.bounce), steps = List<Plan>()
  var orders = List.filled_by(3, _ => random_order(edit rng, world))
  var jobs = orders.map(order => order.start(planner))
  for _ in 0..40 {
    if steps.size > 0 and rng.below(3) == 0 { planner.release(steps.remove(rng.below(steps.size))) }

    i = rng.below(3)
    held = steps.map(step => step.staging)
    if checked_step(edit planner, held, edit jobs[i], edit orders[i]) is some(step) {
      steps.push(step)
    } else if rng.below(2) == 0 {
      orders[i] = random_order(edit rng, world)
      jobs[i] = orders[i].start(planner)
    }
  }

  for step in take steps { planner.release(step) }
}

// Here steps often give up blocks, so an idle planner's may be the shorter one.
test "each step is right if blocks outgrow the bounce buffer, and a plan holds part of it" (
  seed: u64,
) {
  var rng = random.new(seed)
  for _ in 0..10 {
    limits = Limits { address_alignment: 2 << rng.below(3), max_pieces: 3 + rng.below(12) }
    var planner = Planner(limits, Span { address: 0x8000, size: 2 + rng.below(16) })
    buffers = List.filled_by(6, i => Span {
      address: u64(64 * i + rng.below(2) * rng.below(8)),
      size: 1 + rng.below(24),
    })

    block_size = max(planner.bounce_buffer.size + rng.below(4) - 2, 1)
    total = buffers.sum(buffer => buffer.size)
    var order = Order {
      buffers: plain.cut_down(buffers, 0, total - total % block_size),
      direction: :both_ways,
      block_size,
      max_step_size: block_size + rng.below(100),
      position: 0,
      min_step_size: rng.below(100),
    }

    var job = order.start(planner)
    other = planner.plan([Span { address: 0x1001, size: 1 }], :both_ways)
    while checked_step(edit planner, [other.staging], edit job, edit order) is some(step) {
      planner.release(step)
    }

    planner.release(other)
  }
}

test "a job that its longest steps would finish takes just those steps" (seed: u64) {
  var rng = random.new(seed)
  world = random_world(edit rng, has_boundary: each(false, true))
  var planner = Planner(world.limits, world.bounce), order = random_order(edit rng, world)
  var job = order.start(planner), sizes = List<Int>()
  while order.left() > 0 {
    size = match longest_answer(edit planner, [], order) {
      :planned(contents) => contents.size
      :copied_whole(_) => order.block_size
      :finished | :refused(_) => return
    }

    sizes.push(size)
    order.position += size
  }

  for size in sizes {
    step = planner.next_step(edit job) else panic("the job isn't finished")
    expect step.size == size
    planner.release(step)
  }
}

test "a device reads a job's bytes once and in order, with many steps in flight" (seed: u64) {
  var rng = random.new(seed)
  world = random_world(edit rng, has_boundary: each(false, true))
  order = Order { ..random_order(edit rng, world), direction: :to_device }
  var planner = Planner(world.limits, world.bounce), memory = Memory.new()
  memory.write(world.start, List.filled_by(world_size, i => u8(i)))

  var job = order.start(planner), steps = Deque<Plan>(), sent = List<u8>()
  loop {
    if (planner.next_step(edit job) catch _ { none }) is some(step) {
      memory.apply(step.copies_before)
      steps.push_back(step)
    } else {
      step = steps.pop_front() else break
      sent.extend(memory.gather(step.pieces))
      planner.release(step)
    }
  }

  for step in take steps { planner.release(step) }
  expect sent == memory.gather(order.buffers)[order.position..job.position]
}

fn up_to_bits(edit rng: Rng, bits: Int) -> Int { 1 + rng.below(1 << rng.below(bits + 1)) }

test "with huge addresses, sizes and alignments, a step is only cut short to let the job go on" (
  seed: u64,
) {
  var rng = random.new(seed)
  limits = Limits {
    address_alignment: 1 << rng.below(57),
    size_alignment: 1 << (rng.below(2) * rng.below(48)),
    max_pieces: 1 + rng.below(8),
    highest_address: u64.max_value() - u64(up_to_bits(edit rng, 58)),
  }

  piece = max(max(limits.address_alignment, limits.size_alignment), (1 << 47) + rng.below(1 << 50))
  bounce = Span { address: 1 << 63, size: up_to_bits(edit rng, 56) }
  check_huge_job(edit rng, Limits { ..limits, max_piece_size: piece }, bounce)
}

test "with a huge boundary, a step is only cut short to let the job go on" (seed: u64) {
  var rng = random.new(seed)
  boundary = 1 << (46 + rng.below(11))
  address_alignment = min(1 << rng.below(57), boundary)
  limits = Limits {
    address_alignment,
    size_alignment: min(1 << (rng.below(2) * rng.below(48)), address_alignment),
    max_piece_size: max(address_alignment, (1 << 47) + rng.below(1 << 50)),
    max_pieces: 1 + rng.below(8),
    highest_address: u64.max_value() - u64(up_to_bits(edit rng, 58)),
    boundary,
  }

  check_huge_job(edit rng, limits, Span {
    address: 1 << 63,
    size: min(up_to_bits(edit rng, 56), boundary),
  })
}

// The step of this size ends at an aligned address, and the longest would have left the job stuck.
fn check_blocks_given_up(edit planner: Planner, order: Order, size: Int) {
  var fitting = size / order.block_size, too_many = order.left() / order.block_size + 1
  while fitting + 1 < too_many {
    count = (fitting + too_many) / 2
    fits = as_one_transfer(edit planner, order, count * order.block_size) is not none
    if fits { fitting = count } else { too_many = count }
  }

  stuck = order.after(fitting * order.block_size)
  expect order.after(size).is_aligned(planner.limits) and not stuck.is_aligned(planner.limits)
  var job = stuck.start(planner)
  expect step_refusal_of(edit planner, edit job) is not none
}

fn check_huge_job(edit rng: Rng, limits: Limits, bounce: Span) {
  var planner = Planner(limits, bounce)
  buffers = List.filled_by(8, _ => {
    size = up_to_bits(edit rng, 53)
    distance = u64(up_to_bits(edit rng, 58) - 1)
    Span {
      address: if rng.below(2) == 0 {
        distance
      } else {
        u64.max_value() - distance - u64(size - 1)
      },
      size,
    }
  })

  block_size = limits.size_alignment * up_to_bits(edit rng, 6)
  total = buffers.sum(buffer => buffer.size)
  var order = Order {
    buffers: plain.cut_down(buffers, 0, total - total % block_size),
    direction: :both_ways,
    block_size,
    max_step_size: Int.max_value(),
    position: 0,
  }

  var job = order.start(planner)
  for _ in 0..20 {
    step = (planner.next_step(edit job) catch _ { none }) else {
      expect order.left() == 0 or as_one_transfer(edit planner, order, block_size) is none
      return
    }

    expect step.transfer_count() == 1 and step.size % block_size == 0
    contents = released(edit planner, step)
    if as_one_transfer(edit planner, order, contents.size) != contents {
      expect contents.size == block_size and contents.staging.size >= block_size
    }

    longer = contents.size + block_size
    if longer <= order.left() and as_one_transfer(edit planner, order, longer) is not none {
      check_blocks_given_up(edit planner, order, contents.size)
    }

    order.position += contents.size
  }
}
