// Adds up a record's rain as it's read, for the report's averages. They leave out a last,
// unfinished year, since that has only some of the seasons.
import ./calendar { Hour, Period, Year, YearCuts, years_are_in_order }
import ./units { Shower, are_in_order }

// Some hours, and all of their rain, in micrometres.
pub data Totals { period: Period, rain: Size }

// These are the totals of the record's whole years, or of all of it if it has none.
pub spec fn Totals.are_for(self, record: Period, showers: [Shower]) -> Bool {
  years = YearCuts.from(record.start.date)
  has_right_hours = if record.hours < years.start(1) {
    @period.hours == record.hours
  } else {
    any count: Int {
      @period.hours == years.start(count) <= record.hours < years.start(count + 1)
    }
  }

  has_right_hours and @period.start == record.start and @rain == rain_until(showers, @period.hours)
}

spec fn rain_until(showers: [Shower], end: Int) -> Int {
  claim if every shower in showers { shower.hour < end } {
    result == showers.sum(shower => Int(shower.rain))
  }

  claim if every shower in showers { shower.hour >= end } { result == 0 }

  showers.sum(shower => if shower.hour < end { Int(shower.rain) } else { 0 })
}

pub type Gauge {
  pub readonly showers: ProofOnly<List<Shower>> = proof_only([]),

  // The year of the latest shower, and how many have begun by then.
  year: Year = Year { start: 0, end: 0 },
  years_begun: Size = 0,

  // The rain before that year, and in it.
  earlier_rain: Size = 0,
  year_rain: Size = 0,
}
  claim @earlier_rain == rain_until(@showers, @year.start)
  claim @earlier_rain + @year_rain == @showers.sum(shower => Int(shower.rain))
  claim every shower in @showers { shower.hour < @year.end }
  claim @year.start == 0 or any shower in @showers { shower.hour >= @year.start }

// Its years begin on this hour's anniversaries.
pub spec fn Gauge.counts_from(self, start: Hour) -> Bool {
  years = YearCuts.from(start.date)
  if @years_begun == 0 { return @year == Year { start: 0, end: 0 } }
  @year.start == years.start(@years_begun - 1) and @year.end == years.start(@years_begun)
}

pub fn Gauge.new() -> Gauge {
  claim result.showers.is_empty() and every start: Hour { result.counts_from(start) }

  Gauge {}
}

// Takes more showers of the record that has this start.
pub fn Gauge.add(edit self, start: Hour, showers: [Shower]) {
  proved require @counts_from(start), are_in_order(showers)
  claim @counts_from(start) and @showers == old @showers + showers

  latest = showers.last() else return
  while @year.end <= latest.hour {
    @year = Year { start: @year.end, end: YearCuts.from(start.date).end(@years_begun) }
    @years_begun += 1
    (@earlier_rain, @year_rain) = (@earlier_rain + @year_rain, 0)
  }

  earlier = showers.partition_point(shower => shower.hour < @year.start)
  proof {
    prove showers == showers[..earlier] + showers[earlier..]
    prove rain_until(showers[..earlier], @year.start)
      == showers[..earlier].sum(shower => Int(shower.rain))
    prove rain_until(showers[earlier..], @year.start) == 0
    prove rain_until(showers, @year.start) == rain_until(showers[..earlier], @year.start)
  }

  @earlier_rain += showers[..earlier].sum(shower => Int(shower.rain))
  @year_rain += showers[earlier..].sum(shower => Int(shower.rain))
  @showers = proof_only(@showers + showers)
}

// Returns the totals that the record's averages go by, once all its showers have been added.
pub fn Gauge.totals(self, record: Period) -> Totals {
  proved require @counts_from(record.start), every shower in @showers { shower.hour < record.hours }
  claim result.are_for(record, @showers)

  years = YearCuts.from(record.start.date)
  whole_years = record.whole_years()
  hours = if whole_years > 0 { years.end(whole_years - 1) } else { record.hours }
  proof {
    if @years_begun <= whole_years {
      years_are_in_order(years, @years_begun, whole_years)
    } else if @years_begun > whole_years + 1 {
      years_are_in_order(years, whole_years + 1, @years_begun - 1)
    }
  }

  rain = @earlier_rain + if @year.start < hours { @year_rain } else { 0 }
  Totals { period: Period { ..record, hours }, rain }
}
