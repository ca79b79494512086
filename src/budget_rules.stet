// What a budget's rows mean, in terms of the plain simulation's hours. None of this runs.
part of budget

// No water is invented or lost, from this level before the row.
spec fn Row.balances(self, before: Volume) -> Bool {
  before + @caught + @short == @needed + @spilled + @level
}

// Nobody is told to buy water unless the tank runs dry, or more of it than they need.
spec fn Row.is_short_just_when_dry(self) -> Bool {
  0 <= @short <= @needed and @dry_hours >= 0 and (@short > 0) == (@dry_hours > 0)
}

// All that decides a budget.
spec data Tank { record: Record, holding: Holding, capacity: Volume }

spec fn Tank.changes(self) -> [Change] {
  @holding.changes_from(@record.period.start, @record.showers, @record.period.hours)
}

// The plain simulation's level as this hour begins.
spec fn Tank.level(self, hour: Int) -> Int { level_at(@changes(), @capacity, hour) }

spec fn Tank.caught(self, hour: Int) -> Int { @holding.caught_in(@record.showers, hour) }

spec fn Tank.needed(self, hour: Int) -> Int {
  hour_use(@holding.daily_use_at(@record.period.start, hour), hour)
}

// What the tank and the hour's rain can't cover.
spec fn Tank.short(self, hour: Int) -> Int { max(@needed(hour) - @level(hour) - @caught(hour), 0) }

// What there's no room for, after the hour's use.
spec fn Tank.spilled(self, hour: Int) -> Int {
  max(@level(hour) + @caught(hour) - @needed(hour) - @capacity, 0)
}

spec fn Tank.has_row(self, row: Row) -> Bool {
  opaque

  claim if result { row.level == @level(row.end) }

  hours = range_list(row.start, row.end)
  row.caught == hours.sum(hour => @caught(hour))
    and row.needed == hours.sum(hour => @needed(hour))
    and row.short == hours.sum(hour => @short(hour))
    and row.spilled == hours.sum(hour => @spilled(hour))
    and row.level == @level(row.end)
    and row.dry_hours == hours.count(hour => is_dry(@changes(), @capacity, hour))
}

// The row with this index stays within one month or year, and goes on until that or the record
// ends.
spec fn Tank.is_one_interval(self, row: Row, interval: Interval, index: Int) -> Bool {
  (first, hours) = (@record.period.start, @record.period.hours)
  (month, years) = (first.month_after(row.start), YearCuts.from(first.date))
  row.start < row.end and match interval {
    :month => (every hour in row.start..row.end { first.month_after(hour) == month })
      and (row.end == hours or first.month_after(row.end) != month)
    :year => row.start == years.start(index) and row.end == min(years.start(index + 1), hours)
  }
}

spec fn end_of(rows: [Row]) -> Int { rows.last()?.end else 0 }
