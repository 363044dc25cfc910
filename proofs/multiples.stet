// Facts about alignments, which the prover doesn't find for itself when the divisor is a variable.

pub proof fn multiples_add(a: Int, b: Int, unit: Int) {
  require a >= 0, b >= 0, unit > 0, a % unit == 0
  claim (a + b) % unit == b % unit
}

pub proof fn larger_alignment_implies_smaller(n: Int, small: Size, large: Size) {
  require small.is_power_of_two(), large.is_power_of_two(), small <= large
  require n >= 0, n % large == 0
  claim n % small == 0
}

pub proof fn mask_is_remainder(n: u64, alignment: Size) {
  require alignment.is_power_of_two()
  claim (n & u64(alignment - 1)) == n % alignment
  claim (n & ~u64(alignment - 1)) == n - n % alignment
  claim (n - n % alignment) % alignment == 0
}

pub proof fn multiples_subtract(a: Int, b: Int, unit: Int) {
  require 0 <= a, 0 <= b, unit > 0, a % unit == 0, b % unit == 0, b < a + unit
  claim b <= a and (a - b) % unit == 0
}

pub proof fn multiples_of_multiples(n: Int, large: Int, small: Int) {
  require n >= 0, large > 0, small > 0, n % large == 0, large % small == 0
  claim n % small == 0
}

pub proof fn remainders_add(a: Int, b: Int, unit: Int) {
  require a >= 0, b >= 0, unit > 0, a % unit + b < unit
  claim (a + b) % unit == a % unit + b
}
