part of budget

proof fn one_more_hour(tank: Tank, before: Row, after: Row) {
  spec hour = Int(before.end)
  spec left = before.level + tank.caught(hour) - tank.needed(hour)

  require before.start <= hour < tank.record.period.hours, tank.has_row(before)
  require after.start == before.start, after.end == hour + 1
  require after.caught == before.caught + tank.caught(hour)
  require after.needed == before.needed + tank.needed(hour)
  require after.short == before.short + max(-left, 0)
  require after.spilled == before.spilled + max(left - tank.capacity, 0)
  require after.level == left.clamp(0, tank.capacity)
  require after.dry_hours == before.dry_hours + Int(left < 0)

  claim tank.has_row(after)

  prove tank.level(hour + 1) == left.clamp(0, tank.capacity)
  prove is_dry(tank.changes(), tank.capacity, hour) == (left < 0)
  prove range_list(before.start, hour + 1) == range_list(before.start, hour) + [hour]
}

proof fn dry_hours_add_up(tank: Tank, start: Int, end: Int) {
  spec changes = tank.changes()

  require 0 <= start <= end <= changes.size
  decreases end

  claim plain.dry_hours(changes[..end], tank.capacity)
    == plain.dry_hours(changes[..start], tank.capacity)
      + range_list(start, end).count(hour => is_dry(changes, tank.capacity, hour))

  if start < end { dry_hours_add_up(tank, start, end - 1) }
}
