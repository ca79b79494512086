// Divides many numbers by the same one, with a multiplication in place of each division. This is
// Granlund and Montgomery's method, and is exact.

pub type Divisor { reciprocal: u64, shift: Shift, pub readonly value: ProofOnly<u32> }
  claim 2 <= @value <= 2 << @shift
  // The reciprocal is 2^(64 + shift) / value, rounded up.
  claim 0 <= @reciprocal * @value - (1 << 64) * (1 << @shift) < @value

type Shift = Int where 0 <= it < 32

pub fn Divisor.of(divisor: u32) -> Divisor {
  require divisor >= 2
  claim result.value == divisor

  shift = Shift((divisor - 1).bit_width() - 1)
  (quotient, remainder) = (u64(1) << shift).div_wide(0, divisor)
  Divisor { reciprocal: quotient + u64(remainder > 0), shift, value: proof_only(divisor) }
}

// Rounds down.
pub inline fn Divisor.divide(self, number: Int) -> Int {
  require number >= 0
  claim result == number / @value

  proof rounding_is_too_small_to_matter(number, @value, @reciprocal, 1 << @shift)
  Int(u64(number).mul_high(@reciprocal) >> @shift)
}

proof fn rounding_is_too_small_to_matter(number: Int, divisor: Int, reciprocal: Int, power: Int) {
  require 0 <= number < 1 << 63, 2 <= divisor <= 2 * power
  require 0 <= reciprocal * divisor - (1 << 64) * power < divisor
  claim number * reciprocal / (1 << 64) / power == number / divisor

  scale = (1 << 64) * power
  quotient = number / divisor
  excess = reciprocal * divisor - scale
  prove 0 <= number * excess < scale
  prove quotient * divisor * scale <= number * scale
  prove (number + 1) * scale <= (quotient + 1) * divisor * scale
}
