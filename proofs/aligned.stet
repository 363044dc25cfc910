// The terms and lemmas that only the proofs inside aligned.stet use.

part of aligned

spec fn is_multiple(n: Int, unit: Int) -> Bool { n >= 0 and unit > 0 and n % unit == 0 }

// Whether the distance is whole blocks, and leads back to an aligned address.
spec fn is_way_back(address: Int, block_size: Int, alignment: Int, distance: Int) -> Bool {
  is_multiple(distance, block_size) and is_multiple(address - distance, alignment)
}

proof fn multiples_are_odd_or_even(n: Int, unit: Int) {
  require is_multiple(n, unit)
  claim is_multiple(n, 2 * unit) != is_multiple(n - unit, 2 * unit)
}

proof fn odd_multiples_cancel(a: Int, b: Int, unit: Int) {
  require is_multiple(a, unit) and is_multiple(b, unit) and b <= a and b % (2 * unit) != 0
  claim is_multiple(a - b, 2 * unit) == (a % (2 * unit) != 0)

  if is_multiple(a - b, 2 * unit) { multiples_add(a - b, b, 2 * unit) }
}

// Going back this far from the address clears the bit that's worth `unit`, and those below it.
proof fn strides_flip_the_bit(address: Int, distance: Int, stride: Int, unit: Int) {
  require is_multiple(address, unit) and is_multiple(stride, unit) and is_multiple(distance, stride)
  require is_multiple(address - distance, 2 * unit)

  spec is_bit_set = address % (2 * unit) != 0

  claim if stride % (2 * unit) == 0 {
    not is_bit_set
  } else {
    is_multiple(if is_bit_set { distance - stride } else { distance }, 2 * stride)
  }

  multiples_are_odd_or_even(distance, stride)
}

// This is one pass of distance_back's loop.
proof fn next_bit_halves_the_ways(
  address: Int,
  block_size: Int,
  alignment: Size,
  most: Int,
  distance: Int,
  stride: Int,
  unit: Size,
) {
  require alignment.is_power_of_two() and unit.is_power_of_two() and unit < alignment
  require is_multiple(distance, block_size) and is_multiple(stride, block_size)
  require is_multiple(address - distance, unit) and is_multiple(stride, unit)
  require 0 < stride <= address - distance
  require every other in 0..=most {
    if is_way_back(address, block_size, alignment, other) { is_multiple(other - distance, stride) }
  }

  spec is_bit_set = (address - distance) % (2 * unit) != 0
  spec flips = stride % (2 * unit) != 0
  spec next = if is_bit_set { distance + stride } else { distance }

  claim 2 * unit <= alignment and (2 * unit).is_power_of_two()
  claim is_multiple(2 * stride, block_size) and is_multiple(2 * stride, 2 * unit)
  claim is_multiple(next, block_size) and if flips { is_multiple(address - next, 2 * unit) }
  claim every other in 0..=most {
    if is_way_back(address, block_size, alignment, other) {
      if flips { is_multiple(other - next, 2 * stride) } else { not is_bit_set }
    }
  } by {
    strides_flip_the_bit(address - distance, other - distance, stride, unit)
  }

  if flips { odd_multiples_cancel(address - distance, stride, unit) }
}
