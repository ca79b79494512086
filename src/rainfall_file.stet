// A rainfall file's format, and what can be wrong with one. After the header, there's a line for
// every hour:
//
//     time,rain_mm
//     2001-01-01T00:00,0
//     2001-01-01T01:00,1.2
import ./calendar { Hour }
import ./file_rules { Contents }
import ./units { Rain }

pub const header = "time,rain_mm"
pub const byte_order_mark = "\u{feff}"

// Its units are micrometres, like Rain's.
type Millimetres = Decimal(3)

pub fn parse_rain(text: [u8]) -> Rain? {
  if text == "0".bytes { return 0 }  // Most hours have no rain.
  millimetres = try Millimetres.read(try text.utf8())
  Rain.of(millimetres.units)
}

pub type Problem = no_header | bad_time | bad_rain | not_next_hour(previous: Hour, found: Hour)

pub type Error = bad_line(number: Size, Problem) | no_hours

// It names the first bad line, or else says that there were no hours.
pub spec fn Error.is_for(self, contents: Contents) -> Bool {
  match self {
    :bad_line(number, _) => contents.is_refused and number == contents.lines
    :no_hours => not contents.is_refused and contents.hours == 0
  }
}

pub fn Error.message(self) -> Text {
  :bad_line(number, problem) = self else return "it has no hours of rainfall"
  reason: Text = match problem {
    :no_header => "expected the header {header}"
    :bad_time => "expected a whole hour and a comma, as in 2001-01-31T09:00,0.2"
    :bad_rain => "expected from 0 to 500 mm of rain, with at most three decimal places"
    :not_next_hour(previous, found) => "expected the hour after {previous}, but found {found}"
  }

  "line {number}: {reason}"
}
