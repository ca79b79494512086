import random
import ./calendar { Year }
import ./gauge { Totals }
import ./rainfall { Record }
import ./samples { any_file, damage, record_of, written }
import ./slow/hourly { rain_of }
import ./units { Rain }

fn parse(file: [u8]) -> Record { parse_in_pieces(file, file.size + 1) }

fn complaint(file: Str) -> Text {
  _ = parse(file) catch e { return e.message() }
  "none"
}

const two_hours = "time,rain_mm\n2003-12-31T23:00,0.254\n2004-01-01T00:00,500\n"

test "a file's hours are read exactly" {
  record = parse(two_hours)
  expect record.period.start.text() == "2003-12-31T23:00"
  expect rain_of(record) == [254, 500_000]
}

test "a record reads back as it's written" (start: Hour, first: Rain, rest: List<Rain>) {
  if start.plus(rest.size) is none { return }  // The calendar ends before the record would.
  record = record_of(start, [first] + rest)
  expect parse(written(record)) == record
}

test "a missing, repeated or earlier hour is refused" {
  time = each("2004-01-01T02:00", "2004-01-01T00:00", "2003-12-31T23:00", "2004-01-02T01:00")
  expect complaint("{two_hours}{time},0\n")
    == "line 4: expected the hour after 2004-01-01T00:00, but found {time}"
}

test "rain that's missing, out of range or too fine is refused" {
  amount = each("", "NA", "-0.1", "500.001", "1000.001", "9999", "0.0001", "1,2", " 1", "0x")
  expect parse("{two_hours}2004-01-01T01:00,{amount}\n") fails :bad_line(4, :bad_rain)
}

test "every spelling of an amount has its value" {
  (amount, rain) = each(
    ("007", 7000),
    ("1.", 1000),
    (".5", 500),
    ("+2", 2000),
    ("1e2", 100_000),
    ("25e-3", 25),
    ("-0", 0),
    ("0.1000", 100),
  )
  expect rain_of(parse("{two_hours}2004-01-01T01:00,{amount}\n"))[2] == rain
}

test "a line with no time is refused, and blank lines count in its number" {
  line = each("0.2", "2004-01-01T01:00", "2004-01-01T01:30,0", "2004-01-01T01:00;0")
  expect parse("{two_hours}\n{line}\n") fails :bad_line(5, :bad_time)
}

test "a file needs its header and an hour" {
  expect complaint("time,rain_inches\n") == "line 1: expected the header time,rain_mm"
  expect complaint(each("", "time,rain_mm\n")) == "it has no hours of rainfall"
}

test "a damaged file is read or refused, and never panics" (position: u8, new_byte: u8?) {
  var file = copy two_hours.bytes
  index = position % file.size
  if new_byte is some(byte) { file[index] = byte } else { file.truncate(index) }
  record = parse(file) catch _ { return }
  expect record.period.hours <= 2
}

test "a record can end with the calendar's last hour" {
  record = parse("time,rain_mm\n9999-12-31T23:00,0")
  expect record.period.years() == [Year { start: 0, end: 8784 }]
}

// The plain way to read a file, in which every line is parsed in full.
fn parse_by_lines(file: [u8]) -> Record {
  var parser = Parser.new()
  for line in file.split('\n') { parser.add_line(line.strip_suffix("\r") else line) }
  finish_record(parser, [])
}

fn parse_in_pieces(file: [u8], piece_size: Size) -> Record {
  var parser = Parser.new(), showers = List<Shower>()
  for piece in file.chunks(piece_size) { parser.add(piece, (_, more) => showers.extend(more)) }
  finish_record(parser, showers)
}

fn finish_record(take parser: Parser, take showers: List<Shower>) -> Record {
  Summary { period, averaged } = parser.finish((_, more) => showers.extend(more))
  expect averaged == Totals { period, rain: showers.sum(shower => Int(shower.rain)) }
  Record { period, showers }
}

type Outcome = accepted(Record) | refused(Error)

fn expect_plain_outcome(file: [u8], piece_size: Size) {
  found = Outcome.accepted(parse_in_pieces(file, piece_size)) catch e { Outcome.refused(e) }
  expect found == (Outcome.accepted(parse_by_lines(file)) catch e { Outcome.refused(e) })
}

test "any good file gives the plain way's record" (start: Hour, seed: Int, piece_size: u16) {
  var rng = random.new(seed)
  file = any_file(start, 1 + rng.below(1000), edit rng)
  expect parse_in_pieces(file, 1 + piece_size) == parse_by_lines(file)
}

test "a damaged file has the plain way's outcome" (start: Hour, seed: Int, byte: u8) {
  var rng = random.new(seed)
  var file = any_file(start, 1 + rng.below(100), edit rng)
  damage(edit file, byte, edit rng)
  expect_plain_outcome(file, 1 + rng.below(3000))
}

// Rainless lines for every hour of these days, whether the calendar has them or not.
fn rainless_days(days: [Str]) -> Text {
  var file = "{header}\n"
  for day in days {
    for hour in 0..24 { file.add("{day}T{hour.zero_pad(2)}:00,0\n") }
  }

  file
}

test "a change to any byte of the usual lines has the plain way's outcome" {
  good = rainless_days(["2001-12-31"]).replace("9:00,0", "9:00,1.2").replace("0:00,0", "0:00,34")
  byte = each(u8(0), '\n', '/', '1', ':')
  for at in 0..good.size {
    var file = copy good.bytes
    file[at] = byte
    expect_plain_outcome(file, file.size)
  }
}

test "a month ends just where the calendar says" {
  (last, next) = each(
    ("2001-02-28", "2001-02-29"),
    ("2001-02-28", "2001-03-01"),
    ("2004-02-28", "2004-02-29"),
    ("2004-02-28", "2004-03-01"),
    ("2100-02-28", "2100-02-29"),
    ("2001-04-30", "2001-04-31"),
    ("2001-01-30", "2001-02-01"),
    ("2001-01-31", "2001-01-01"),
    ("2001-12-31", "2002-01-01"),
    ("2001-12-31", "2001-01-01"),
    ("2001-12-31", "2001-13-01"),
    ("9999-12-31", "0000-01-01"),
  )
  expect_plain_outcome(rainless_days([last, next]), 9999)
}

// The claims would let `join` leave every part to be read again, which is right but slow.
test "a good part is taken whole, whatever pieces it came in" {
  file = rainless_days(["2001-01-01", "2001-01-02"]).replace("9:00,0", "9:00,1.2").into_bytes()
  (cut, piece_size) = (each(40, 51, 52), each(1, 7, 9999))
  var parser = Parser.new(), showers = List<Shower>()
  parser.add(file[..cut], (_, more) => showers.extend(more))
  var part = parser.new_part()
  for piece in file[cut..].chunks(piece_size) { part.add(piece) }
  expect parser.join(part, (_, more) => showers.extend(more)) == file.size - cut
  expect finish_record(parser, showers) == parse_by_lines(file)
}

test "a part that counts from another file's start isn't taken" {
  var parser = Parser.new(), other = Parser.new()
  parser.add("{header}\n2001-01-01T00:00,0\n", (_, _) => {})
  other.add("{header}\n2002-01-01T00:00,0\n", (_, _) => {})
  var part = other.new_part()
  part.add("\n2002-01-01T01:00,0\n")
  expect parser.join(part, (_, _) => {}) == 1
}

// The claims would let the month page read nothing.
test "the month page reads all the usual lines, up to the last few bytes" {
  (separator, ending) = each(("T", "\n"), (" ", ".0\r\n"))
  lines = rainless_days(["2001-12-31", "2002-01-01"])
    .trim_prefix("{header}\n")
    .replace("9:00,0", "9:00,12")
    .replace("T", separator)
    .replace("\n", ending)
  first_size = lines.find_or_end('\n') + 1
  var parser = Parser.new()
  parser.add("{header}\n{lines[..first_size]}", (_, _) => {})
  expect parser.add_usual_lines(lines[first_size..]) == lines.size - 2 * first_size
}

test "too much rain is refused in the middle of a file too" {
  amount =
    each("500.001", "501", "1000.001", "1001", "9999", "10000", "0.0001", "1.2.3", "1\r\r", ".", "")
  file = rainless_days(["2001-01-01"]).replace("09:00,0", "09:00,{amount}")
  expect parse(file) fails :bad_line(11, :bad_rain)
}

test "a file that ends in a CR is read as if an LF followed" {
  last = each("", "2004-01-01T01:00,0", "2004-01-01T01:00,1.2")
  expect parse("{two_hours}{last}\r") == parse("{two_hours}{last}\r\n")
  expect complaint("{header}\r") == "it has no hours of rainfall"
}

test "a CR alone ends no other line, and only the first line may have a byte-order mark" {
  after = each("\r", "2004-01-01T02:00,0", "2004-01-01T02:00,0\r")
  expect parse("{two_hours}2004-01-01T01:00,0\r{after}") fails :bad_line(4, :bad_rain)
  expect parse("\n{byte_order_mark}{two_hours}") fails :bad_line(2, :no_header)
}

test "a file in UTF-16, with quotes, or with other line endings is refused" {
  utf16 = two_hours.bytes.flat_map(byte => concat([[byte, 0]]))
  expect parse(concat([[u8(0xff), 0xfe], utf16])) fails :bad_line(1, :no_header)
  expect parse(two_hours.replace(header, `"time","rain_mm"`)) fails :bad_line(1, :no_header)
  expect parse(two_hours.replace("500", `"500"`)) fails :bad_line(3, :bad_rain)
  expect parse(two_hours.replace("\n", each("\r", "\r\r\n"))) fails :bad_line(1, :no_header)
}
