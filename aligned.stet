// Finds the last block of a request that starts at an aligned address, without visiting the blocks.

part proofs/aligned

import ./bytewise { addresses_of, is_series, last_aligned_block, starts_aligned_block }
import ./proofs/moves
import ./proofs/multiples { multiples_add }
import ./spans { Span, are_runs, total_size }

// Returns the position of the last such block that starts no later than `most`, or 0 if none does.
pub fn find_aligned_block(runs: [Span], block_size: Size, alignment: Size, most: Size) -> Size {
  proved require are_runs(runs) and most < total_size(runs) <= Size.largest()
  proved require block_size > 0 and alignment.is_power_of_two()

  spec requested = addresses_of(runs)

  claim result == last_aligned_block(requested, block_size, alignment, most)

  var index = 0, start: Size = 0
  while start + runs[index].size <= most {
    invariant 0 <= index < runs.size and start == total_size(runs[..index]) <= most
    decreases runs.size - index

    start += runs[index].size
    index += 1
  }

  loop {
    invariant 0 <= index < runs.size and start == total_size(runs[..index]) <= most
    invariant every later in start + runs[index].size..=most {
      not starts_aligned_block(requested, block_size, alignment, later)
    }

    decreases index

    run = runs[index]
    proof moves.span_is_in_request(runs, index)
    last_byte = min(most, start + run.size - 1)
    last_block = last_byte - last_byte % block_size

    // The aligned blocks of this run are the ways back from its last block.
    prove every position in start..=last_byte {
      starts_aligned_block(requested, block_size, alignment, position) == is_way_back(
        run.address + last_block - start,
        block_size,
        alignment,
        last_block - position,
      )
    }

    if last_block >= start {
      offset = last_block - start
      if distance_back(run.address + u64(offset), block_size, alignment, offset) is some(distance) {
        return last_block - distance
      }
    }

    if index == 0 { return 0 }
    index -= 1
    start -= runs[index].size
  }
}

// Returns the shortest distance back to an aligned address that's whole blocks, and at most `most`.
//
// It clears the address's low bits one at a time. Going back by `stride` keeps those that are
// already clear, so it either flips the next bit, or else nothing can.
fn distance_back(address: u64, block_size: Size, alignment: Size, most: Size) -> Size? {
  proved require block_size > 0 and alignment.is_power_of_two() and most <= address
  claim if result is some(found) {
    found <= most and is_way_back(address, block_size, alignment, found)
  }

  claim every other in 0..=most {
    if is_way_back(address, block_size, alignment, other) {
      result is some(found) and found <= other
    }
  }

  var distance: Size = 0, stride: Int = block_size, unit = 1
  while (address - u64(distance)) % u64(alignment) != 0 {
    invariant 0 < unit <= alignment and unit.is_power_of_two()
    invariant stride % unit == 0 and (address - distance) % unit == 0

    // Every answer is some number of strides further back.
    invariant every other in 0..=most {
      if is_way_back(address, block_size, alignment, other) {
        is_multiple(other - distance, stride)
      }
    }

    decreases alignment - unit

    if stride > most - distance { return none }
    proof next_bit_halves_the_ways(address, block_size, alignment, most, distance, stride, unit)
    unit *= 2
    is_bit_set = (address - u64(distance)) % u64(unit) != 0
    if stride % unit != 0 {
      if is_bit_set { distance += stride }
      stride *= 2
    } else if is_bit_set {
      return none
    }
  }

  distance
}
