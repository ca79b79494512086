part of draws

proof fn use_in_two_parts(holding: Holding, hours: Int, base: Int, odd: Int) {
  require hours >= 0, base >= 0, 0 <= odd < 24, 24 * base + odd == 1000 * holding.daily_use
  claim holding.total_use(hours) == hours * base + hours * odd / 24
}
