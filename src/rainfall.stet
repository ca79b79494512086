// A record of hourly rain, and its file format. After the header, there's a line for every hour:
//
//     time,rain_mm
//     2001-01-01T00:00,0
//     2001-01-01T01:00,1.2
import time
import ./calendar { Hour, Period, spelled_hour }
import ./file_rules { Contents, spelled_line, spelled_rain, without_cr }
import ./gauge { Gauge, Totals }
import ./month_page { MonthPage, Progress }
import ./timed_lines { Cell, TimedLines }
import ./units { Hours, Rain, Shower, are_in_order, neighbours_give_the_order, rain_in }

pub const header = "time,rain_mm"
pub const byte_order_mark = "\u{feff}"

// Its units are micrometres, like Rain's.
type Millimetres = Decimal(3)

// Most hours have no rain, so a record lists only those that do, in order.
pub data Record { period: Period, showers: List<Shower> }
  where every at in 0..showers.size {
    showers[at].hour < if at + 1 < showers.size { showers[at + 1].hour } else { period.hours }
  }

// All that a report says about a record: its hours, and the totals that its averages go by.
pub data Summary { period: Period, averaged: Totals }

// Some of a record's hours, which are few enough to spread out in a small buffer.
pub data Block { hours: Size, showers: [Shower] }

// This is a whole number of days and of the scan's vectors, and its lines fit in a pipe's 64 KB.
pub const block_hours = 84 * 24

// Returns the block that starts with this hour.
pub fn Record.block(self, first: Size) -> Block {
  require first < @period.hours
  claim result.hours == min(block_hours, @period.hours - first) and are_in_order(result.showers)
  claim every shower in result.showers { first <= shower.hour < first + result.hours }
  claim every hour in first..first + result.hours {
    rain_in(result.showers, hour) == rain_in(@showers, hour)
  }

  proof neighbours_give_the_order(@showers)
  hours = min(block_hours, @period.hours - first)
  start = @showers.partition_point(shower => shower.hour < first)
  end = start + @showers[start..].partition_point(shower => shower.hour < first + hours)

  Block { hours, showers: @showers[start..end] }
}

// Passes the record's file to `add`, a piece at a time.
pub fn Record.write<E>(self, add: fn([u8]) fails E) {
  add("{header}\n")
  var lines = TimedLines.starting_at(@period.start), rain = [Rain(0); block_hours]
  for first in 0..@period.hours by block_hours {
    block = @block(first)
    rain.fill(0)
    for shower in block.showers { rain[shower.hour - first] = shower.rain }
    lines.write(rain[..block.hours], amount => Cell.of_thousandths_trimmed(amount), add)
  }
}

pub type Problem = no_header | bad_time | bad_rain | not_next_hour(previous: Hour, found: Hour)

pub type Error = bad_line(number: Size, Problem) | no_hours

// It names the first bad line, or else says that there were no hours.
pub spec fn Error.is_for(self, contents: Contents) -> Bool {
  match self {
    :bad_line(number, _) => contents.is_refused and number == contents.lines
    :no_hours => not contents.is_refused and contents.hours == 0
  }
}

pub fn Error.message(self) -> Text {
  :bad_line(number, problem) = self else return "it has no hours of rainfall"
  reason: Text = match problem {
    :no_header => "expected the header {header}"
    :bad_time => "expected a whole hour and a comma, as in 2001-01-31T09:00,0.2"
    :bad_rain => "expected from 0 to 500 mm of rain, with at most three decimal places"
    :not_next_hour(previous, found) => "expected the hour after {previous}, but found {found}"
  }

  "line {number}: {reason}"
}

// Reads a file's bytes as they come. Its functions pass the showers that they find to `handle`,
// with the record's first hour.
pub type Parser {
  line_number: Size = 0,
  has_header: Bool = false,
  start: Hour? = none,
  first_index: Hours = 0,  // of the first hour that this has read, which is 0 except in a part
  progress: Progress? = none,

  // The showers that have been passed on, and those that haven't.
  passed: Gauge = Gauge.new(),
  showers: List<Shower> = [],

  // The start of a line that the last piece of the file cut short.
  unfinished: List<u8> = [],

  // What the lines will look like, to judge by the first hour's.
  page: Frozen<MonthPage>? = none,
}
  claim not @unfinished.has('\n')
  claim @contents().is_in_order()
  claim @progress is not none or @showers.is_empty()
  claim if @has_header { @line_number > 0 } else { @start is none }
  claim every start: Hour {
    if @start is none or @start == start { @passed.counts_from(start) }
  }
  claim if @progress is some(so_far) {
    @start is some(start)
      and so_far.hours == so_far.latest.number() - start.number() + 1
      and so_far.hours > 0
  }

// All that it has read.
pub spec fn Parser.contents(self) -> Contents {
  Contents {
    lines: @line_number,
    has_header: @has_header,
    start: @start,
    first_index: @first_index,
    hours: @progress?.hours else 0,
    showers: @passed.showers + @showers,
    unfinished: @unfinished,
  }
}

// Every call of a `handle` is made here.
fn pass(edit passed: Gauge, start: Hour, showers: [Shower], handle: fn(Hour, [Shower])) {
  proved require passed.counts_from(start), are_in_order(showers)
  claim passed.counts_from(start) and passed.showers == old passed.showers + showers

  handle(start, showers)
  passed.add(start, showers)
}

pub fn Parser.new() -> Parser {
  claim result.contents() == Contents {}

  Parser {}
}

// Takes the file's next piece, which may start and end anywhere.
pub fn Parser.add(edit self, piece: [u8], handle: fn(Hour, [Shower])) {
  spec expected = (old @contents()).after(piece)
  claim if succeeds {
    @contents() == expected and @passed.showers == expected.showers
  }

  claim if fails error { expected.is_refused and error.is_for(expected) }

  @add_lines(piece)
  @pass_on(handle)
}

fn Parser.pass_on(edit self, handle: fn(Hour, [Shower])) {
  claim @contents() == old @contents() and @showers.is_empty()

  start = @start else return
  pass(edit @passed, start, @showers, handle)
  @showers.clear()
}

fn Parser.add_lines(edit self, piece: [u8]) {
  spec expected = (old @contents()).after(piece)
  claim if succeeds { @contents() == expected } else { expected.is_refused }
  claim if fails error { error.is_for(expected) }

  var rest = piece
  loop {
    invariant @contents().after(rest) == expected

    spec whole = rest
    (line, after) = rest.cut('\n')
    rest = after else {
      proof file_rules.within_a_line(@contents(), line)
      @unfinished.extend(line)
      return
    }

    proof {
      prove whole == line + "\n" + rest
      file_rules.in_two_pieces(@contents(), line + "\n", rest)
      file_rules.a_line_ends(@contents(), line)
    }

    if @unfinished.is_empty() {
      @add_ended_line(line)
    } else {
      @unfinished.extend(line)
      @add_ended_line(@unfinished.take())
    }

    spec before = @contents()
    usual = @add_usual_lines(rest)
    proof file_rules.in_two_pieces(before, rest[..usual], rest[usual..])
    rest = rest[usual..]
  }
}

// Returns how many bytes it has read.
fn Parser.add_usual_lines(edit self, lines: [u8]) -> Size {
  spec before = old @contents()
  proved require @unfinished.is_empty()
  claim result <= lines.size and @contents() == before.after(lines[..result])

  page = @page else return 0
  edit progress = @progress else return 0
  hours_before = progress.hours
  bytes = page.read_lines(lines, edit progress, edit @showers, proof_only(before))
  @line_number += progress.hours - hours_before
  proof file_rules.showers_stay_in_order(before, lines[..bytes])
  bytes
}

// Takes a line without its LF.
fn Parser.add_ended_line(edit self, line: [u8]) {
  spec expected = (old @contents()).after_line(without_cr(line))
  proved require not line.has('\n')
  claim if succeeds { @contents() == expected } else { expected.is_refused }
  claim if fails error { error.is_for(expected) }

  proof unfold @contents().after_line(without_cr(line))
  had_hours = @start is not none
  @add_line(line.strip_suffix("\r") else line)
  if not had_hours and @start is not none {
    ending = if line.ends_with("\r") { "0\r" } else { "0" }
    zero = if @showers.is_empty() { line["2001-01-31T09:00,".size..] } else { ending.bytes }
    proof {
      unfold spelled_rain("0")
      prove without_cr(line)[17..] == without_cr(line[17..])
    }

    @page = MonthPage.of(line["2001-01-31".size], zero).map(page => Frozen.of(page))
  }
}

// Reads any line, without its ending. This decides what a file may hold.
fn Parser.add_line(edit self, text: [u8]) {
  spec expected = (old @contents()).after_line(text)
  claim if succeeds { @contents() == expected } else { expected.is_refused }
  claim if fails error { error.is_for(expected) }

  @line_number += 1
  line = if @line_number == 1 { text.strip_prefix(byte_order_mark) else text } else { text }
  if line.is_empty() { return }
  if @has_header {
    @add_hour(line) catch problem { fail Error.bad_line(@line_number, problem) }
  } else if line == header.bytes {
    @has_header = true
  } else {
    fail Error.bad_line(@line_number, :no_header)
  }
}

fn Parser.add_hour(edit self, line: [u8]) {
  proved require @has_header
  claim if (old @contents()).after_hour(line) is some(expected) {
    succeeds and @contents() == expected
  } else {
    fails
  }

  prove if spelled_line(line) is not none { line.find(',') == 16 }
  (hour_text, some(amount)) = line.cut(',') else fail Problem.bad_time
  hour = Hour.parse(hour_text) else fail Problem.bad_time
  if @progress is some(so_far) and not hour.follows(so_far.latest) {
    fail Problem.not_next_hour(so_far.latest, hour)
  }

  rain = parse_rain(amount) else fail Problem.bad_rain
  index = @progress?.hours else @begin_with(hour)
  if rain > 0 { @showers.push(Shower { hour: index, rain }) }
  @progress = Progress { latest: hour, hours: index + 1 }
}

// Returns this hour's index in the record. It's only past 0 for the parser of a part.
fn Parser.begin_with(edit self, hour: Hour) -> Hours {
  proved require @has_header and @progress is none

  start = @start else hour
  @start = start
  index = 24 * time.days_between(start.date, hour.date) + hour.of_day - start.of_day
  @first_index = Hours.of(index) else fail Problem.not_next_hour(start, hour)
  @first_index
}

pub fn parse_rain(text: [u8]) -> Rain? {
  if text == "0".bytes { return 0 }  // Most hours have no rain.
  millimetres = try Millimetres.read(try text.utf8())
  Rain.of(millimetres.units)
}

pub fn Parser.finish(take self, handle: fn(Hour, [Shower])) -> Summary {
  spec expected = (old @contents()).at_end()
  claim succeeds == expected.is_accepted()
  claim if fails error { error.is_for(expected) }
  claim if succeeds {
    result.period.start == expected.start
      and result.period.hours == expected.hours
      and result.averaged.are_for(result.period, expected.showers)
  }

  @add_ended_line(@unfinished.take())
  @pass_on(handle)
  (some(start), some(progress)) = (@start, @progress) else fail Error.no_hours
  period = Period { start, hours: progress.hours }
  Summary { period, averaged: @passed.totals(period) }
}

// Some of a file's bytes, which are parsed without waiting for the ones before them.
pub type Part {
  size: Size = 0,

  // The bytes up to and including the first LF, which end a line that may have begun earlier.
  head: List<u8> = [],

  // This reads the rest. It's none once that has proved bad, or if the record's start wasn't known.
  rest: Parser?,

  pub readonly bytes: ProofOnly<List<u8>> = proof_only([]),
}
  claim @size == @bytes.size and @head.is_prefix_of(@bytes)
  claim @head.last() == '\n' or @head.size == @size
  claim if @rest is some(rest) { rest.passed.showers.is_empty() }
  claim if @rest is some(rest) {
    rest.start is some(start)
      and rest.contents() == Contents.midway(start).after(@bytes[@head.size..])
  }

// Returns an empty part, for bytes anywhere later in this file.
pub fn Parser.new_part(self) -> Part {
  claim result.bytes.is_empty()

  if @start is none { return Part { rest: none } }
  Part { rest: Parser { line_number: 1, has_header: true, start: @start, page: @page } }
}

pub fn Part.add(edit self, piece: [u8]) {
  claim @bytes == old @bytes + piece

  spec earlier = @bytes[@head.size..]
  @bytes = proof_only(@bytes + piece)
  @size += piece.size
  head_size = if @head.last() == '\n' { 0 } else { min(piece.find_or_end('\n') + 1, piece.size) }
  @head.extend(piece[..head_size])
  edit rest = @rest else return
  proof if rest.start is some(start) {
    file_rules.in_two_pieces(Contents.midway(start), earlier, piece[head_size..])
    file_rules.a_part_keeps_its_start(start, earlier + piece[head_size..])
  }

  // Room for a shower in every line of the first piece is usually enough for the whole part.
  if @size == piece.size {
    rest.showers.reserve(piece.size / "2001-01-31T09:00,1\n".size)
  }

  // `join` leaves a bad part to be read again, since only then is the line's number known.
  rest.add_lines(piece[head_size..]) catch _ { @rest = none }
}

// Takes the part that comes next in the file, and returns how many of its bytes that has dealt
// with. If it's not all of them, the others have to be passed to `add`.
pub fn Parser.join(edit self, part: Part, handle: fn(Hour, [Shower])) -> Size {
  spec before = old @contents()

  // It makes no difference that the part was parsed apart.
  claim if succeeds {
    result <= part.bytes.size
      and @contents() == before.after(part.bytes[..result])
      and @passed.showers == @contents().showers
  }

  claim if fails error {
    before.after(part.bytes).is_refused and error.is_for(before.after(part.bytes))
  }

  spec tail = part.bytes[part.head.size..]
  prove part.bytes == part.head + tail and part.bytes[..part.head.size] == part.head
  proof file_rules.in_two_pieces(before, part.head, tail)
  @add(part.head, handle)
  rest = part.rest else return part.head.size
  (some(start), some(so_far), some(later)) =
    (@start, @progress, rest.progress) else return part.head.size
  if rest.start != start or rest.first_index != so_far.hours { return part.head.size }

  proof {
    unfold Contents.midway(start).after(tail)
    file_rules.nothing_is_unfinished(before, part.head)
    file_rules.a_part_fits(@contents(), start, tail)
    file_rules.showers_stay_in_order(@contents(), tail)
  }

  pass(edit @passed, start, rest.showers, handle)
  @line_number += rest.line_number - 1
  (@progress, @unfinished) = (later, rest.unfinished)
  part.size
}
