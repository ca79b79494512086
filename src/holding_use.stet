// What a holding uses: each month's daily amount, spread over the hours in whole millilitres.
part of holding

pub fn Holding.has_seasons(self) -> Bool { @seasons.any(own => own is not none) }

pub fn Holding.daily_use_in(self, month: Month) -> Litres { @seasons[month - 1] else @daily_use }

// The daily use that applies to this hour of a record that has this start.
pub spec fn Holding.daily_use_at(self, start: Hour, hour: Int) -> Litres {
  @seasons[start.month_after(hour) - 1] else @daily_use
}

// A daily use that holds at least until the record's hour `end`.
pub data SteadyUse { daily_use: Litres, end: Hours }

pub spec fn Holding.is_steady(self, start: Hour, from: Int, steady: SteadyUse) -> Bool {
  opaque

  every hour in from..steady.end { @daily_use_at(start, hour) == steady.daily_use }
}

// Returns the use from this hour to the end of its month, or for good if there are no seasons.
pub fn Holding.use_from(self, start: Hour, hour: Hours) -> SteadyUse {
  claim @is_steady(start, hour, result) and (hour < result.end or result.end == max_hours)

  if not @has_seasons() { return SteadyUse { daily_use: @daily_use, end: max_hours } }
  (month, end) = start.month_at(hour)
  SteadyUse { daily_use: @daily_use_in(month), end }
}

// The millilitres that a record's first hours use, if each of its days uses this much.
pub spec fn total_use(daily_use: Litres, hours: Int) -> Int { hours * (1000 * daily_use) / 24 }

pub spec fn hour_use(daily_use: Litres, hour: Int) -> Int {
  total_use(daily_use, hour + 1) - total_use(daily_use, hour)
}

// Returns the millilitres that are used in this hour of the record. A day's use is spread as evenly
// as whole millilitres allow.
pub inline fn use_in(daily_use: Litres, hour: Size) -> Int {
  claim 0 <= result and (24 * result - 1000 * daily_use).abs() < 24
  claim result == hour_use(daily_use, hour)

  daily = Int(volume_of(daily_use))
  prove hour * daily == 24 * (hour / 24 * daily) + hour % 24 * daily
  (hour % 24 + 1) * daily / 24 - (hour % 24) * daily / 24
}

// Returns the millilitres that are used in all of the record's hours before this one.
pub inline fn used_before(daily_use: Litres, hour: Hours) -> Size {
  claim result == total_use(daily_use, hour)

  Size(u64(hour) * u64(volume_of(daily_use)) / 24)
}

pub proof fn every_hour_uses_its_share(daily_use: Litres, hour: Int) {
  require hour >= 0

  spec use = hour_use(daily_use, hour)
  claim 0 <= use and (24 * use - 1000 * daily_use).abs() < 24
}

// A calendar day is within one month, and may begin at any hour of a record.
pub proof fn a_day_uses_the_daily_amount(daily_use: Litres, first: Int) {
  require first >= 0
  claim range_list(first, first + 24).sum(hour => hour_use(daily_use, hour)) == 1000 * daily_use

  use_so_far(daily_use, first, first + 24)
}

proof fn use_so_far(daily_use: Litres, first: Int, end: Int) {
  require 0 <= first <= end
  decreases end
  claim range_list(first, end).sum(hour => hour_use(daily_use, hour))
    == total_use(daily_use, end) - total_use(daily_use, first)

  if first < end { use_so_far(daily_use, first, end - 1) }
}

pub proof fn use_only_grows(daily_use: Litres, earlier: Int, later: Int) {
  claim if 0 <= earlier <= later { total_use(daily_use, earlier) <= total_use(daily_use, later) }
}
