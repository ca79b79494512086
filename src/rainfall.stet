// A record of hourly rain, and its file format. After the header, there's a line for every hour:
//
//     time,rain_mm
//     2001-01-01T00:00,0
//     2001-01-01T01:00,1.2
import ./calendar { Hour, days_in_years }
import ./units { Rain }

const header = "time,rain_mm"

// Its units are micrometres, like Rain's.
type Millimetres = Decimal(3)

// The rain in each hour from `start` on, with no gaps.
pub data Record { start: Hour, rain: List<Rain> }
  where not rain.is_empty() and start.plus(rain.size - 1) is not none

// Returns when the record's hour with this index begins.
pub fn Record.hour(self, index: Size) -> Hour {
  require index < @rain.size

  @start.plus(index) else panic("a record ends by the year 9999")
}

// The hours of one year, by their indexes. `end` is the hour after it, and may be past the
// record's.
pub data Year { start: Size, end: Size }

// Returns the years that the record reaches, which begin on the anniversaries of its first hour.
pub fn Record.years(self) -> List<Year> {
  var years = List<Year>(), start: Size = 0
  while start < @rain.size {
    end = Size(24 * days_in_years(@start.date, years.size + 1))
    years.push(Year { start, end })
    start = end
  }

  years
}

// Passes the record's file to `add`, a piece at a time.
pub fn Record.write<E>(self, add: fn([u8]) fails E) {
  add("{header}\n")
  for index, rain in @rain {
    add("{@hour(index)},{Millimetres.units(rain).text().without_trailing_zeros()}\n")
  }
}

pub type Problem = no_header | bad_time | bad_rain | not_next_hour(previous: Hour, found: Hour)

pub type Error = bad_line(number: Size, Problem) | no_hours

pub fn Error.message(self) -> Text {
  :bad_line(number, problem) = self else return "it has no hours of rainfall"
  reason: Text = match problem {
    :no_header => "expected the header {header}"
    :bad_time => "expected a whole hour and a comma, as in 2001-01-31T09:00,0.2"
    :bad_rain => "expected from 0 to 1000 mm of rain, with at most three decimal places"
    :not_next_hour(previous, found) => "expected the hour after {previous}, but found {found}"
  }

  "line {number}: {reason}"
}

// Builds a record from a file's lines.
pub type Parser {
  line_number: Size = 0,
  has_header: Bool = false,
  start: Hour? = none,
  latest: Hour? = none,
  rain: List<Rain> = [],
}

pub fn Parser.new() -> Parser { Parser {} }

pub fn Parser.add_line(edit self, line: [u8]) {
  @line_number += 1
  if line.is_empty() { return }
  if @has_header {
    @add_hour(line) catch problem { fail Error.bad_line(@line_number, problem) }
  } else if line == header.bytes {
    @has_header = true
  } else {
    fail Error.bad_line(@line_number, :no_header)
  }
}

fn Parser.add_hour(edit self, line: [u8]) {
  (time, some(amount)) = line.cut(',') else fail Problem.bad_time
  hour = Hour.parse(time) else fail Problem.bad_time
  if @latest is some(previous) and not hour.follows(previous) {
    fail Problem.not_next_hour(previous, hour)
  }

  @rain.push(parse_rain(amount) else fail Problem.bad_rain)
  if @start is none { @start = hour }
  @latest = hour
}

fn parse_rain(text: [u8]) -> Rain? {
  if text == "0".bytes { return 0 }  // Most hours have no rain.
  millimetres = try Millimetres.read(try text.utf8())
  Rain.of(millimetres.units)
}

pub fn Parser.finish(take self) -> Record {
  start = @start else fail Error.no_hours
  Record { start, rain: take @rain }
}
