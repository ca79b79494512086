import ./samples { hour }
import ./units { max_volume }

type Thousandths = Decimal(3)

fn expect_plain_lines(start: Hour, numbers: [Volume], at_once: Size) {
  var plain_full = "", plain_trimmed = ""
  for index, number in numbers {
    hour = start.plus(index) else return  // The calendar ends before the lines would.
    plain_full.add("{hour},{Thousandths.units(number)}\n")
    plain_trimmed.add("{hour},{Thousandths.units(number).text().without_trailing_zeros()}\n")
  }

  var full_lines = TimedLines.starting_at(start), full = List<u8>()
  var trimmed_lines = TimedLines.starting_at(start), trimmed = List<u8>()
  for some_numbers in numbers.chunks(at_once) {
    full_lines.write(some_numbers, Cell.of_thousandths, text => full.extend(text))
    trimmed_lines.write(some_numbers, Cell.of_thousandths_trimmed, text => trimmed.extend(text))
  }

  expect full.utf8_lossy() == plain_full
  expect trimmed.utf8_lossy() == plain_trimmed
}

test "lines are as plain formatting writes them" (start: Hour, numbers: List<Volume>, at_once: u8) {
  expect_plain_lines(start, numbers, 1 + at_once)
}

test "numbers of every length are written, with and without zeros at the end" {
  var numbers: List<Volume> = [0, max_volume]
  for power in 0..9 {
    for leading in [1, 9, 12, 99, 101, 123_456] {
      if Volume.of(leading * 10.pow(power)) is some(number) { numbers.extend([number - 1, number]) }
    }
  }

  expect_plain_lines(hour("2001-01-01T00:00"), numbers, 7)
}

test "every group of three digits is written" {
  numbers = List.filled_by(1000, group => Volume(1_001_001 * group))
  expect_plain_lines(hour("2001-01-01T07:00"), numbers, 1000)
}

test "times carry into new months and years, and reach the calendar's last hour" {
  start = hour(each("0000-02-28T00:00", "2100-02-28T05:00", "1999-12-31T23:00", "9999-12-30T00:00"))
  expect_plain_lines(start, List.filled(48, Volume(1)), each(1, 24, 48))
}
