import sim
import tasks

type Step = reserve(Request) | release(u8)
type Request = Int where 1 <= it <= 24
type Capacity = Int where 0 <= it <= 70
type Shift = Int where 0 <= it <= 3

// Marks and returns the lowest aligned block with room, by looking at each byte.
fn reserve_plainly(edit is_taken: List<Bool>, size: Int, alignment: Int) -> Block? {
  for start in 0..=is_taken.size - size {
    if start % alignment == 0 and not is_taken[start..start + size].has(true) {
      end = min((start + size).round_up(alignment), is_taken.size)
      is_taken[start..end].fill(true)
      return Block { start, end }
    }
  }

  none
}

test "reserving and releasing agree with a flag for each byte" (
  capacity: Capacity,
  shift: Shift,
  steps: List<Step>,
) {
  var staging = Staging.new(capacity, 1 << shift)
  var is_taken = List.filled(capacity, false), held = List<Block>()
  for step in steps {
    match step {
      :reserve(size) => {
        block = staging.reserve(size)
        expect block == reserve_plainly(edit is_taken, size, 1 << shift)
        if block is some(reserved) { held.push(reserved) }
      }
      :release(pick) => if not held.is_empty() {
        block = held.remove(Int(pick) % held.size)
        staging.release(block)
        is_taken[block.start..block.end].fill(false)
      }
    }

    expect staging.free_size() == is_taken.count(flag => not flag)
  }
}

test "blocks that are released in any order join up again" {
  var staging = Staging.new(22, 8)
  var held = [8, 5, 6].filter_map(size => staging.reserve(size))
  expect held.size == 3 and staging.reserve(1) is none
  staging.release(held.remove(each(0..3)))
  staging.release(held.remove(each(0..2)))
  staging.release(held[0])
  expect staging.reserve(22) == Block { start: 0, end: 22 }
}

test "releasing a block twice panics" {
  sim.allow_panics(1)
  expect tasks.isolated(() => {
    var staging = Staging.new(16, 4)
    block = staging.reserve(4) else return
    staging.release(block)
    staging.release(block)
  }) fails tasks.StopReport { .. }
}
