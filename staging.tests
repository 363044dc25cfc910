import sim
import tasks

type Action = reserve(Request) | release(u8)
type Request = Int where 1 <= it <= 24
type Capacity = Int where 0 <= it <= 70
type Shift = Int where 0 <= it <= 3

// Marks and returns the lowest aligned space with room, by looking at each byte.
fn reserve_plainly(edit is_taken: List<Bool>, size: Int, alignment: Int) -> Space? {
  for start in 0..=is_taken.size - size {
    if start % alignment == 0 and not is_taken[start..start + size].has(true) {
      end = min((start + size).round_up(alignment), is_taken.size)
      is_taken[start..end].fill(true)
      return Space { start, end }
    }
  }

  none
}

test "reserving and releasing agree with a flag for each byte" (
  capacity: Capacity,
  shift: Shift,
  actions: List<Action>,
) {
  var staging = Staging.new(capacity, 1 << shift)
  var is_taken = List.filled(capacity, false), held = List<Space>()
  for action in actions {
    match action {
      :reserve(size) => {
        space = staging.reserve(size)
        expect space == reserve_plainly(edit is_taken, size, 1 << shift)
        if space is some(reserved) { held.push(reserved) }
      }
      :release(pick) => if not held.is_empty() {
        space = held.remove(Int(pick) % held.size)
        staging.release(space)
        is_taken[space.start..space.end].fill(false)
      }
    }

    expect staging.free_size() == is_taken.count(flag => not flag)
  }
}

test "spaces that are released in any order join up again" {
  var staging = Staging.new(22, 8)
  var held = [8, 5, 6].filter_map(size => staging.reserve(size))
  expect held.size == 3 and staging.reserve(1) is none
  staging.release(held.remove(each(0..3)))
  staging.release(held.remove(each(0..2)))
  staging.release(held[0])
  expect staging.reserve(22) == Space { start: 0, end: 22 }
}

test "releasing a space twice panics" {
  sim.allow_panics(1)
  expect tasks.isolated(() => {
    var staging = Staging.new(16, 4)
    space = staging.reserve(4) else return
    staging.release(space)
    staging.release(space)
  }) fails tasks.StopReport { .. }
}
