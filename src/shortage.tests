import random
import ./advice { smallest_tank }
import ./calendar { Year, YearHours }
import ./rainfall { Record }
import ./samples { any_holding, any_record, hour, record_of }
import ./seasons { MonthlyUse, no_seasons }
import ./slow/hourly { changes_of, rain_of }
import ./slow/plain_shortages { plain_measure, plain_measure_record }
import ./slow/surveyed { measure }
import ./units { Rain, Shortage, Spell, max_litres }
import ./weather

// A change of a few litres, which leans toward losses so that small tanks run dry.
type SmallChange = Int where -3 <= it <= 2

const first_hour = hour("2001-01-01T00:00")

// Years of only four hours, so that a short record has several.
const short_year = 4

// Like `measure`, with years of the test's own, and taking the showers some at a time.
fn measure_in(
  record: Record,
  holding: Holding,
  year_hours: YearHours,
  tanks: [Litres],
  at_once: Size = 256,
) -> List<Shortage> {
  var survey = Survey.new(holding, record.period.start, :lasting(year_hours), tanks)
  for showers in record.showers.chunks(at_once) { survey.add(showers) }
  survey.finish(Hours(record.period.hours)).list()
}

// Measures tanks on a record whose hours add these litres, in short years.
fn measure_litres(litres: [SmallChange], tanks: [Litres]) -> List<Shortage> {
  // A record can't be empty, so that gets one hour, which changes nothing.
  changes: [SmallChange] = if litres.is_empty() { [0] } else { litres }
  record = record_of(first_hour, changes.map(change => Rain(1000 * (change + 3))))
  measure_in(record, Holding { roof: 1, daily_use: 3 * 24 }, short_year, tanks)
}

test "a spell that crosses a new year counts once, but in both years" {
  changes: List<SmallChange> = [0, 0, -3, -1, -1, 1, -2, -1, 0, 0, 0, 0, -1, -1]
  longest = Spell { start: 2, end: 5 }
  expect measure_litres(changes, [2])
    == [Shortage { tank: 2, dry_hours: 7, dry_spells: 3, dry_years: 3, longest }]
}

test "the earliest of two longest spells is reported" {
  [found] = measure_litres([-1, 0, -1], [0]) else panic("one tank has one shortage")
  expect found.longest == Spell { start: 0, end: 1 }
}

test "the counts match ones kept hour by hour" (litres: List<SmallChange>, size: u8) {
  tank: Litres = size % 8
  var level = Int(tank), hours = 0, spells = 0, run = 0, longest = 0, years = Set<Int>()
  for hour, change in litres {
    run = if level + change < 0 { run + 1 } else { 0 }
    level = (level + change).clamp(0, tank)
    if run == 0 { continue }
    hours += 1
    spells += Int(run == 1)
    longest = max(longest, run)
    years.add(hour / 4)
  }

  found = measure_litres(litres, [tank])[0]
  expect (found.dry_hours, found.dry_spells, found.dry_years) == (hours, spells, years.size)
  expect (found.longest?.hours() else 0) == longest
}

test "a bigger tank is never worse" (litres: List<SmallChange>) {
  found = measure_litres(litres, [0, 1, 2, 3, 5, 8, 13])
  for at in 1..found.size {
    expect found[at].dry_hours <= found[at - 1].dry_hours
    expect found[at].dry_years <= found[at - 1].dry_years
  }
}

test "the smallest tank that meets a goal is chosen, in any order" {
  in_order = measure_litres(List.filled(12, SmallChange(-1)), [1, 7, 8, 9])
  found = [in_order[3], in_order[0], in_order[2], in_order[1]]
  expect smallest_tank(found, 1)?.tank == 8
  expect smallest_tank(found, 0) is none
}

test "a spell that's still going when the record ends is counted" {
  hours = 1024
  found = measure_litres(List.filled(hours, SmallChange(-1)), [4])
  longest = Spell { start: 4, end: hours }
  expect found == [Shortage { tank: 4, dry_hours: 1020, dry_spells: 1, dry_years: 255, longest }]
}

fn expect_plain_shortages(
  record: Record,
  holding: Holding,
  year_hours: YearHours,
  tanks: [Litres],
) {
  years = List.filled_by(record.period.hours.ceil_div(year_hours), year => {
    Year { start: year_hours * year, end: year_hours * (year + 1) }
  })

  expected = plain_measure(changes_of(holding, record.period.start, rain_of(record)), years, tanks)
  for at_once in [3, 256] {
    expect measure_in(record, holding, year_hours, tanks, at_once) == expected
  }
}

test "any weather gives the plain simulation's shortages" (seed: Int) {
  var rng = random.new(seed)
  (record, holding) = (any_record(rng.between(1, 1200), edit rng), any_holding(edit rng))
  step = [1, 5, 10, 100, max_litres / 20][rng.below(5)]
  tanks = List.filled_by(rng.below(12), _ => Litres(step * rng.between(0, 20))).sorted()
  year_hours = [1, 7, 100, 8760][rng.below(4)]
  expect_plain_shortages(record, holding, year_hours, tanks)
}

type Gaps = List<(u8, Rain)> where it.size <= 40

test "any showers, in any pieces, give the plain simulation's shortages" (
  start: Hour,
  gaps: Gaps,
  holding: Holding,
  tanks: List<Litres>,
  pieces: List<Size>,
) {
  hourly = gaps.flat_map(((hours, rain)) => List.filled(hours, Rain(0)) + [rain])
  if hourly.is_empty() or start.plus(hourly.size - 1) is none { return }  // That's not a record.
  record = record_of(start, hourly)
  expect measure(record, holding, tanks.sorted(), pieces)
    == plain_measure_record(record, holding, tanks.sorted())
}

test "every short record gives the plain simulation's shortages" {
  holding = Holding { roof: 1, daily_use: 2 * 24 }
  for number in 0..5.pow(5) {
    record =
      record_of(first_hour, List.filled_by(5, hour => Rain(1000 * (number / 5.pow(hour) % 5))))
    expect_plain_shortages(record, holding, short_year, [0, 1, 2, 3, 5])
  }
}

test "every short record gives the plain simulation's shortages, wherever its month ends" {
  var holding = Holding { roof: 1, daily_use: each(0, 24, 48), seasons: no_seasons }
  holding.seasons[1] = each(0, 24, 49)
  start = first_hour.plus(31 * 24 - each(1..=4)) else panic("that's in January")
  for number in 0..4.pow(4) {
    record = record_of(start, List.filled_by(4, hour => Rain(1000 * (number / 4.pow(hour) % 4))))
    expect_plain_shortages(record, holding, 3, [0, 1, 2, 3, 5])
  }
}

test "a season may run to the calendar's last hour" {
  start = hour("9999-11-30T23:00")
  var holding = Holding { roof: 1, daily_use: 0 }
  holding.seasons[11] = 24
  record = record_of(start, List.filled(31 * 24, Rain(0)) + [each(0, 1, 1000)])
  expect_plain_shortages(record, holding, 8760, [0, 743, 744])
}

test "made-up weather gives the plain simulation's shortages" {
  record = weather.make_up(weather.Climate { annual_rain: 800, wettest_month: 1 }, 3, 1)
  seasons: MonthlyUse = [0, 0, none, 1, 1000, 250, 250, 251, 0, none, none, 7]
  holding = each(
    Holding { roof: 100, daily_use: 151 },
    Holding { roof: 50, daily_use: 1000 },
    Holding { roof: 100, daily_use: 151, seasons },
    Holding { roof: 101, runoff: 83, daily_use: 151, seasons },
  )
  tanks: List<Litres> = [0, 10, 500, 510, 7500, 30_000]
  expect measure(record, holding, tanks, each(List<Size>(), [0, 1, 700, 0, 64])) == plain_measure(
    changes_of(holding, record.period.start, rain_of(record)),
    record.period.years(),
    tanks,
  )
}

test "the largest changes give the plain simulation's shortages" (seed: Int) {
  var rng = random.new(seed)
  rain = List.filled_by(300, _ => Rain(if rng.below(20) == 0 { rng.below(3) * 500 } else { 0 }))
  holding = Holding {
    roof: [1_000_000, 2_000_000, u32.max_value()][rng.below(3)],
    daily_use: max_litres,
  }

  tanks: List<Litres> = [0, 1, max_litres / 2, max_litres - 1, max_litres]
  expect_plain_shortages(record_of(first_hour, rain), holding, short_year, tanks)
}

test "a spell can start or end anywhere among the showers that are taken at once" {
  start = each(0, 63, 64, 255, 256, 257)
  end = each(258, 512, 513, 1023, 1024)
  changes = List.filled_by(1024, hour => SmallChange(if start <= hour < end { -1 } else { 0 }))
  [found] = measure_litres(changes, [0]) else panic("one tank has one shortage")
  expect (found.dry_spells, found.longest) == (1, Spell { start, end })
}
