import random
import time
import ./calendar { Hour }
import ./parsing { Parser }
import ./samples { any_holding, dry_in, hour, record_of, written }
import ./seasons { MonthlyUse }
import ./units { Rain, Spell, max_litres, max_rain }

fn steady_rain(hours: Size, rain: Rain) -> Summary {
  start = hour("2001-01-01T00:00")
  period = Period { start, hours }
  Summary { period, averaged: Totals { period, rain: hours * rain } }
}

test "each goal gets the smallest tank that meets it" {
  shortages = [dry_in(100, 26), dry_in(200, 25), dry_in(300, 6), dry_in(400, 5), dry_in(500, 2)]
  expect suggestions(shortages, 50) == """
    The smallest of these tanks that ran dry
      in at most 1 year in 2   200 L  (31 d  6 h in all, longest 1 d  6 h)
      in at most 1 year in 5   300 L  (7 d 12 h in all, longest 1 d  6 h)
      in at most 1 year in 10  400 L  (6 d  6 h in all, longest 1 d  6 h)
      in at most 1 year in 20  500 L  (2 d 12 h in all, longest 1 d  6 h)
      never                     none

    """
}

// Reads a length of time such as "1,200 d  6 h", and skips any words that follow it.
fn hours_in(text: Str) -> Int? {
  match text.replace(",", "").words().list() {
    [days, "d", hours, "h", ..] => 24 * (try days.to_int()) + (try hours.to_int())
    [hours, "h", ..] => hours.to_int()
    else => none
  }
}

test "no suggestion hides any of its tank's dry hours" (seed: Int) {
  var rng = random.new(seed), shortages = List<Shortage>()
  whole_years = rng.between(1, 60)
  var hours = 10.pow(rng.below(6)), years = min(hours, whole_years)
  for tank in 0..rng.between(1, 8) {
    longest: Spell? = if years > 0 { Spell { start: 0, end: rng.between(1, hours) } } else { none }
    shortages.push(Shortage {
      tank,
      dry_hours: hours,
      dry_spells: years,
      dry_years: years,
      longest,
    })

    years = rng.between(0, years)
    hours = if years > 0 { rng.between(years, hours) } else { 0 }
  }

  lines = suggestions(shortages, whole_years).lines()[1..]
  for at, pick in advice.picks(shortages, whole_years) {
    brackets = lines[at].trim_suffix(")").cut('(').1
    if pick.chosen is some(chosen) and chosen.dry_hours > 0 {
      (in_all, longest) = (brackets else "").cut_text("in all, longest")
      expect hours_in(in_all) == chosen.dry_hours
      expect hours_in(longest else "") == chosen.longest?.hours()
    } else {
      expect brackets is none
    }
  }
}

test "a goal needs that many whole years" {
  holding = Holding { roof: 1, daily_use: 0 }
  expect text(steady_rain(2 * 8760, 0), holding, [dry_in(1, 0)]).contains("1 year in 2")
  expect not text(steady_rain(2 * 8760 - 1, 0), holding, [dry_in(1, 0)]).contains("1 year in 2")
}

test "an unfinished year earns no allowance" {
  holding = Holding { roof: 1, daily_use: 0 }
  (four_years, shortages) = (4 * 8760 + 24, [dry_in(1, 2), dry_in(2, 1)])
  expect text(steady_rain(four_years, 0), holding, shortages).contains("1 year in 2   1 L")
  expect text(steady_rain(four_years - 1, 0), holding, shortages).contains("1 year in 2   2 L")
}

test "there's a caution just when the use is more than the roof catches" {
  averaged = steady_rain(48, 1000).averaged
  expect cautions(averaged, Holding { roof: 10, daily_use: 240 }, 20) == ""
  expect cautions(averaged, Holding { roof: 10, daily_use: 241 }, 20).contains("you use more")
  expect cautions(averaged, Holding { roof: 10, daily_use: 240 }, 19).contains("under 20 years")
}

test "with seasons, the caution compares all that the averaged hours use and catch" {
  // January uses 31 times 240 L, and the one day of February uses 24 L.
  var holding = Holding { roof: 1, daily_use: each(0, max_litres) }
  (holding.seasons[0], holding.seasons[1]) = (240, 24)
  period = steady_rain(32 * 24, 0).period
  expect cautions(Totals { period, rain: 7_464_000 }, holding, 20) == ""
  expect cautions(Totals { period, rain: 7_463_999 }, holding, 20).contains("you use more")
}

test "the caution goes by the share that reaches the tank, with or without seasons" {
  // At 75%, 3 m² need 106.666… mm of rain to catch the day's 240 L.
  var holding = Holding { roof: 3, runoff: 75, daily_use: 240 }
  if each(false, true) { holding.seasons[0] = 240 }
  period = steady_rain(24, 0).period
  expect cautions(Totals { period, rain: 106_667 }, holding, 20) == ""
  expect cautions(Totals { period, rain: 106_666 }, holding, 20).contains("you use more")
}

test "the share of the most rain on the largest roof fits the report" {
  var holding = Holding { roof: u32.max_value(), runoff: 99, daily_use: max_litres }
  holding.seasons[0] = max_litres
  printed = text(steady_rain(7999 * 8760, max_rain), holding, [dry_in(1, 0)])
  expect printed.lines()[1]
    == "Roof  4,294,967,295 m² at 99% runoff, which catches 51,024,211,464,600 L on an average day"
  expect not printed.contains("Careful")
}

test "with seasons, the overview has each month's use, and the average day's" {
  seasons: MonthlyUse = [none, none, none, none, none, 1250, 250, 250, 250, none, none, 0]
  expect overview(steady_rain(8760, 0), Holding { roof: 1, daily_use: 100, seasons }, 1) == """
    Rain  0 mm a year, from 2001-01-01 to 2001-12-31
    Roof  1 m², which catches 0 L on an average day
    Use   223 L on an average day, from a tank that starts full
          Jan   100  Feb   100  Mar   100  Apr   100  May   100  Jun 1,250  L a day
          Jul   250  Aug   250  Sep   250  Oct   100  Nov   100  Dec     0  L a day

    """
}

test "a record within one month has that month's use on its average day" {
  var holding = Holding { roof: 1, daily_use: 7 }
  holding.seasons[0] = 100
  expect overview(steady_rain(each(1..30), 0), holding, 0).contains("Use   100 L on an average")
}

// Returns the report on no tanks for a file with this rain, without its dates.
fn averages_of(start: Hour, hourly: [Rain], holding: Holding, piece_size: Size) -> Text {
  file = written(record_of(start, hourly))
  var parser = Parser.new()
  for piece in file.bytes.chunks(piece_size) {
    parser.add(piece, (_, _) => {})
  }

  printed = text(parser.finish((_, _) => {}), holding, [])
  printed.replace("{start.date} to {start.plus(hourly.size - 1)?.date else start.date}", "")
}

test "a record has just the averages and warnings of its whole years" (start: Hour, seed: Int) {
  var rng = random.new(seed)
  anniversary = start.date.plus_months(12 * rng.between(1, 2)) else return
  whole = 24 * time.days_between(start.date, anniversary)
  hours = whole + [1, 8759, rng.between(1, 8759)][rng.below(3)]
  if start.plus(hours - 1) is none { return }  // The calendar ends before the record would.

  // There are few showers, so that each one shows, and a year may have none.
  var hourly = List.filled(hours, Rain(0))
  for hour in [0, rng.below(whole), whole - 1, whole, rng.below(hours), hours - 1] {
    hourly[hour] = Rain(rng.below(2) * rng.below(max_rain))
  }

  (holding, piece_size) = (any_holding(edit rng), 100 << rng.below(14))
  expect averages_of(start, hourly, holding, piece_size)
    == averages_of(start, hourly[..whole], holding, piece_size)
}

test "the largest numbers fit the overview" {
  holding = Holding { roof: u32.max_value(), daily_use: max_litres }
  expect overview(steady_rain(8760, max_rain), holding, 1) == """
    Rain  4,383,000 mm a year, from 2001-01-01 to 2001-12-31
    Roof  4,294,967,295 m², which catches 51,539,607,540,000 L on an average day
    Use   1,000,000 L a day, from a tank that starts full

    """
}
