// A record of hourly rain, and its file format. After the header, there's a line for every hour:
//
//     time,rain_mm
//     2001-01-01T00:00,0
//     2001-01-01T01:00,1.2
import ./calendar { Hour, Period }
import ./units { Hours, Rain, Shower }

const header = "time,rain_mm"

// Its units are micrometres, like Rain's.
type Millimetres = Decimal(3)

// Most hours have no rain, so a record lists only those that do, in order.
pub data Record { period: Period, showers: List<Shower> }

// All that a report says about a record. Its rain is in micrometres.
pub data Totals { period: Period, rain: Size }

pub fn Record.totals(self) -> Totals {
  Totals { period: @period, rain: @showers.sum(shower => Int(shower.rain)) }
}

// Returns the rain in every hour.
pub fn Record.hourly(self) -> List<Rain> {
  var rain = List.filled(@period.hours, Rain(0))
  for shower in @showers { rain[shower.hour] = shower.rain }
  rain
}

// Passes the record's file to `add`, a piece at a time.
pub fn Record.write<E>(self, add: fn([u8]) fails E) {
  add("{header}\n")
  for index, rain in @hourly() {
    add("{@period.hour(index)},{Millimetres.units(rain).text().without_trailing_zeros()}\n")
  }
}

pub type Problem = no_header | bad_time | bad_rain | not_next_hour(previous: Hour, found: Hour)

pub type Error = bad_line(number: Size, Problem) | no_hours

pub fn Error.message(self) -> Text {
  :bad_line(number, problem) = self else return "it has no hours of rainfall"
  reason: Text = match problem {
    :no_header => "expected the header {header}"
    :bad_time => "expected a whole hour and a comma, as in 2001-01-31T09:00,0.2"
    :bad_rain => "expected from 0 to 1000 mm of rain, with at most three decimal places"
    :not_next_hour(previous, found) => "expected the hour after {previous}, but found {found}"
  }

  "line {number}: {reason}"
}

// Builds a record from a file's lines.
pub type Parser {
  line_number: Size = 0,
  has_header: Bool = false,
  start: Hour? = none,
  latest: Hour? = none,
  hours: Hours = 0,
  showers: List<Shower> = [],
}

pub fn Parser.new() -> Parser { Parser {} }

pub fn Parser.add_line(edit self, line: [u8]) {
  @line_number += 1
  if line.is_empty() { return }
  if @has_header {
    @add_hour(line) catch problem { fail Error.bad_line(@line_number, problem) }
  } else if line == header.bytes {
    @has_header = true
  } else {
    fail Error.bad_line(@line_number, :no_header)
  }
}

fn Parser.add_hour(edit self, line: [u8]) {
  (time, some(amount)) = line.cut(',') else fail Problem.bad_time
  hour = Hour.parse(time) else fail Problem.bad_time
  if @latest is some(previous) and not hour.follows(previous) {
    fail Problem.not_next_hour(previous, hour)
  }

  rain = parse_rain(amount) else fail Problem.bad_rain
  if rain > 0 { @showers.push(Shower { hour: @hours, rain }) }
  @hours += 1
  if @start is none { @start = hour }
  @latest = hour
}

fn parse_rain(text: [u8]) -> Rain? {
  if text == "0".bytes { return 0 }  // Most hours have no rain.
  millimetres = try Millimetres.read(try text.utf8())
  Rain.of(millimetres.units)
}

pub fn Parser.finish(take self) -> Record {
  start = @start else fail Error.no_hours
  Record { period: Period { start, hours: @hours }, showers: take @showers }
}
