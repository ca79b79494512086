import ./samples { hour }
import ./slow/hourly { changes_of }
import ./units { Rain }

test "a period's use is that of its hours" (holding: Holding, extra_hours: u16) {
  start = hour("2020-05-31T22:00")
  period = Period { start, hours: 1 + extra_hours % 2000 }
  changes = changes_of(holding, start, List.filled(period.hours, Rain(0)))
  figures = List.filled_by(period.hours, hour => holding.daily_use_in(period.hour(hour).date.month))
  expect use_over(holding, period) == PeriodUse {
    total: -changes.sum(change => Int(change)),
    average_day: figures.sum(litres => Int(litres)) / period.hours,
  }
}
