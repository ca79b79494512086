import ./calendar { Year }
import ./samples { record_of }

fn parse(file: [u8]) -> Record {
  var parser = Parser.new()
  for line in file.split('\n') { parser.add_line(line) }
  parser.finish()
}

fn complaint(file: Str) -> Text {
  _ = parse(file) catch e { return e.message() }
  "none"
}

const two_hours = "time,rain_mm\n2003-12-31T23:00,0.254\n2004-01-01T00:00,1000\n"

test "a file's hours are read exactly" {
  record = parse(two_hours)
  expect record.period.start.text() == "2003-12-31T23:00"
  expect record.hourly() == [254, 1_000_000]
}

test "a record reads back as it's written" (start: Hour, first: Rain, rest: List<Rain>) {
  if start.plus(rest.size) is none { return }  // The calendar ends before the record would.
  record = record_of(start, [first] + rest)
  var file = List<u8>()
  record.write(piece => file.extend(piece))
  expect parse(file) == record
}

test "a missing, repeated or earlier hour is refused" {
  time = each("2004-01-01T02:00", "2004-01-01T00:00", "2003-12-31T23:00", "2004-01-02T01:00")
  expect complaint("{two_hours}{time},0\n")
    == "line 4: expected the hour after 2004-01-01T00:00, but found {time}"
}

test "rain that's missing, out of range or too fine is refused" {
  amount = each("", "NA", "-0.1", "1000.001", "9999", "0.0001", "1,2", " 1", "0x")
  expect parse("{two_hours}2004-01-01T01:00,{amount}\n") fails :bad_line(4, :bad_rain)
}

test "a line with no time is refused, and blank lines count in its number" {
  line = each("0.2", "2004-01-01T01:00", "2004-01-01T01:30,0", "2004-01-01T01:00;0")
  expect parse("{two_hours}\n{line}\n") fails :bad_line(5, :bad_time)
}

test "a file needs its header and an hour" {
  expect complaint("time,rain_inches\n") == "line 1: expected the header time,rain_mm"
  expect complaint(each("", "time,rain_mm\n")) == "it has no hours of rainfall"
}

test "a damaged file is read or refused, and never panics" (position: u8, new_byte: u8?) {
  var file = copy two_hours.bytes
  index = position % file.size
  if new_byte is some(byte) { file[index] = byte } else { file.truncate(index) }
  record = parse(file) catch _ { return }
  expect record.period.hours <= 2
}

test "a record can end with the calendar's last hour" {
  record = parse("time,rain_mm\n9999-12-31T23:00,0")
  expect record.period.years() == [Year { start: 0, end: 8784 }]
}
