// A record of hourly rain.
import ./calendar { Period }
import ./gauge { Totals }
import ./units { Shower, are_in_order, neighbours_give_the_order, rain_in }

// Most hours have no rain, so a record lists only those that do, in order.
pub data Record { period: Period, showers: List<Shower> }
  where every at in 0..showers.size {
    showers[at].hour < if at + 1 < showers.size { showers[at + 1].hour } else { period.hours }
  }

// All that a report says about a record: its hours, and the totals that its averages go by.
pub data Summary { period: Period, averaged: Totals }

// Some of a record's hours, which are few enough to spread out in a small buffer.
pub data Block { hours: Size, showers: [Shower] }

// This is a whole number of days and of the scan's vectors, and its lines fit in a pipe's 64 KB.
pub const block_hours = 84 * 24

// Returns the block that starts with this hour.
pub fn Record.block(self, first: Size) -> Block {
  require first < @period.hours
  claim result.hours == min(block_hours, @period.hours - first) and are_in_order(result.showers)
  claim every shower in result.showers { first <= shower.hour < first + result.hours }
  claim every hour in first..first + result.hours {
    rain_in(result.showers, hour) == rain_in(@showers, hour)
  }

  proof neighbours_give_the_order(@showers)
  hours = min(block_hours, @period.hours - first)
  start = @showers.partition_point(shower => shower.hour < first)
  end = start + @showers[start..].partition_point(shower => shower.hour < first + hours)

  Block { hours, showers: @showers[start..end] }
}
