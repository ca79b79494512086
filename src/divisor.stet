// Divides many numbers by the same one, with a multiplication in place of each division. This is
// Granlund and Montgomery's method, and is exact.

// The reciprocal is 2^(64 + shift) / divisor, rounded up.
pub type Divisor { reciprocal: u64, shift: Shift }

type Shift = Int where 0 <= it < 32

pub fn Divisor.of(divisor: u32) -> Divisor {
  require divisor >= 2

  shift = Shift((divisor - 1).bit_width() - 1)
  (quotient, remainder) = (u64(1) << shift).div_wide(0, divisor)
  Divisor { reciprocal: quotient + u64(remainder > 0), shift }
}

// Rounds down.
pub inline fn Divisor.divide(self, number: Int) -> Int {
  require number >= 0

  Int(u64(number).mul_high(@reciprocal) >> @shift)
}
