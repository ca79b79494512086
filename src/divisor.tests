test "it agrees with division, on each side of a multiple" (divisor: u32, number: Int) {
  if divisor < 2 or number < 0 { return }
  multiple = number - number % divisor
  for near in [number, multiple, max(multiple - 1, 0), Int.max_value()] {
    expect Divisor.of(divisor).divide(near) == near / divisor
  }
}

test "it's exact at and beside every power of two" {
  for bits in 2..32 {
    for divisor in (1 << bits) - 2..=(1 << bits) + 1 {
      largest_multiple = Int.max_value() / divisor * divisor
      for number in [0, divisor - 1, divisor, largest_multiple - 1, largest_multiple] {
        expect Divisor.of(u32(divisor)).divide(number) == number / divisor
      }
    }
  }
}
