// Turns a rainfall file's bytes into showers, or refuses it. It's proved to follow file_rules.stet.
part parsing_parts

import time
import ./calendar { Hour, Period, date_bytes, spelled_hour, time_bytes }
import ./file_rules { Contents, spelled_line, spelled_rain, without_cr }
import ./gauge { Gauge }
import ./month_page { MonthPage, Progress }
import ./rainfall { Summary }
import ./rainfall_file { Error, Problem, byte_order_mark, header, parse_rain }
import ./units { Hours, Shower, are_in_order }

// Reads a file's bytes as they come. Its functions pass the showers that they find to `handle`,
// with the record's first hour.
pub type Parser {
  line_number: Size = 0,
  has_header: Bool = false,
  start: Hour? = none,
  first_index: Hours = 0,  // of the first hour that this has read, which is 0 except in a part
  progress: Progress? = none,

  // This adds up the rain for the report's averages. It gets each shower as that's passed on.
  gauge: Gauge = Gauge.new(),

  // The showers that haven't been passed on yet.
  showers: List<Shower> = [],

  // The start of a line that the last piece of the file cut short.
  unfinished: List<u8> = [],

  // What the lines will look like, to judge by the first hour's.
  page: Frozen<MonthPage>? = none,
}
  claim not @unfinished.has('\n')
  claim @contents().is_in_order()
  claim @progress is not none or @showers.is_empty()
  claim if @has_header { @line_number > 0 } else { @start is none }
  claim every start: Hour {
    if @start is none or @start == start { @gauge.counts_from(start) }
  }
  claim if @progress is some(so_far) {
    @start is some(start)
      and so_far.hours == so_far.latest.number() - start.number() + 1
      and so_far.hours > 0
  }

// All that it has read.
pub spec fn Parser.contents(self) -> Contents {
  Contents {
    lines: @line_number,
    has_header: @has_header,
    start: @start,
    first_index: @first_index,
    hours: @progress?.hours else 0,
    showers: @gauge.showers + @showers,
    unfinished: @unfinished,
  }
}

// Every call of a `handle` is made here, so that the gauge misses no shower.
fn pass(edit gauge: Gauge, start: Hour, showers: [Shower], handle: fn(Hour, [Shower])) {
  proved require gauge.counts_from(start), are_in_order(showers)
  claim gauge.counts_from(start) and gauge.showers == old gauge.showers + showers

  handle(start, showers)
  gauge.add(start, showers)
}

pub fn Parser.new() -> Parser {
  claim result.contents() == Contents {}

  Parser {}
}

// Takes the file's next piece, which may start and end anywhere.
pub fn Parser.add(edit self, piece: [u8], handle: fn(Hour, [Shower])) {
  spec expected = (old @contents()).after(piece)
  claim if succeeds {
    @contents() == expected and @gauge.showers == expected.showers
  }

  claim if fails error { expected.is_refused and error.is_for(expected) }

  @add_lines(piece)
  @pass_on(handle)
}

fn Parser.pass_on(edit self, handle: fn(Hour, [Shower])) {
  claim @contents() == old @contents() and @showers.is_empty()

  start = @start else return
  pass(edit @gauge, start, @showers, handle)
  @showers.clear()
}

fn Parser.add_lines(edit self, piece: [u8]) {
  spec expected = (old @contents()).after(piece)
  claim if succeeds { @contents() == expected } else { expected.is_refused }
  claim if fails error { error.is_for(expected) }

  var rest = piece
  loop {
    invariant @contents().after(rest) == expected

    spec whole = rest
    (line, after) = rest.cut('\n')
    rest = after else {
      proof file_rules.within_a_line(@contents(), line)
      @unfinished.extend(line)
      return
    }

    proof {
      prove whole == line + "\n" + rest
      file_rules.in_two_pieces(@contents(), line + "\n", rest)
      file_rules.a_line_ends(@contents(), line)
    }

    if @unfinished.is_empty() {
      @add_whole_line(line)
    } else {
      @unfinished.extend(line)
      @add_whole_line(@unfinished.take())
    }

    spec before = @contents()
    usual = @add_usual_lines(rest)
    proof file_rules.in_two_pieces(before, rest[..usual], rest[usual..])
    rest = rest[usual..]
  }
}

// Returns how many bytes it has read.
fn Parser.add_usual_lines(edit self, lines: [u8]) -> Size {
  spec before = old @contents()
  proved require @unfinished.is_empty()
  claim result <= lines.size and @contents() == before.after(lines[..result])

  page = @page else return 0
  edit progress = @progress else return 0
  hours_before = progress.hours
  bytes = page.read_lines(lines, edit progress, edit @showers, proof_only(before))
  @line_number += progress.hours - hours_before
  proof file_rules.showers_stay_in_order(before, lines[..bytes])
  bytes
}

// Takes a line without its LF, or the file's last line, which needn't have one.
fn Parser.add_whole_line(edit self, line: [u8]) {
  spec expected = (old @contents()).after_line(without_cr(line))
  proved require not line.has('\n')
  claim if succeeds { @contents() == expected } else { expected.is_refused }
  claim if fails error { error.is_for(expected) }

  had_hours = @start is not none
  @add_line(line.strip_suffix("\r") else line)
  if not had_hours and @start is not none {
    @page = page_like(line, is_rainless: @showers.is_empty()).map(page => Frozen.of(page))
  }
}

// Returns a page whose lines are spelled like this one, which is the first hour's. If that hour has
// rain, it doesn't show how the file writes none, so this takes that to be a plain 0.
fn page_like(line: [u8], is_rainless: Bool) -> MonthPage? {
  proved require not line.has('\n')
  proved require spelled_line(without_cr(line)) is some((_, rain)) and is_rainless == (rain == 0)

  separator = line[date_bytes]  // a T or a space
  after_comma = line[time_bytes + 1..]
  plain_zero = if line.ends_with("\r") { "0\r" } else { "0" }

  MonthPage.of(separator, if is_rainless { after_comma } else { plain_zero.bytes })
}

// Reads any line, without its ending. This decides what a file may hold.
fn Parser.add_line(edit self, text: [u8]) {
  spec expected = (old @contents()).after_line(text)
  claim if succeeds { @contents() == expected } else { expected.is_refused }
  claim if fails error { error.is_for(expected) }

  @line_number += 1
  line = if @line_number == 1 { text.strip_prefix(byte_order_mark) else text } else { text }
  if line.is_empty() { return }
  if @has_header {
    @add_hour(line) catch problem { fail Error.bad_line(@line_number, problem) }
  } else if line == header.bytes {
    @has_header = true
  } else {
    fail Error.bad_line(@line_number, :no_header)
  }
}

fn Parser.add_hour(edit self, line: [u8]) {
  proved require @has_header
  claim if (old @contents()).after_hour(line) is some(expected) {
    succeeds and @contents() == expected
  } else {
    fails
  }

  prove if spelled_line(line) is not none { line.find(',') == time_bytes }
  (hour_text, some(amount)) = line.cut(',') else fail Problem.bad_time
  hour = Hour.parse(hour_text) else fail Problem.bad_time
  if @progress is some(so_far) and not hour.follows(so_far.latest) {
    fail Problem.not_next_hour(so_far.latest, hour)
  }

  rain = parse_rain(amount) else fail Problem.bad_rain
  index = @progress?.hours else @begin_with(hour)
  if rain > 0 { @showers.push(Shower { hour: index, rain }) }
  @progress = Progress { latest: hour, hours: index + 1 }
}

// Returns this hour's index in the record. It's only past 0 for the parser of a part.
fn Parser.begin_with(edit self, hour: Hour) -> Hours {
  proved require @has_header and @progress is none

  start = @start else hour
  @start = start
  index = 24 * time.days_between(start.date, hour.date) + hour.of_day - start.of_day
  @first_index = Hours.of(index) else fail Problem.not_next_hour(start, hour)
  @first_index
}

pub fn Parser.finish(take self, handle: fn(Hour, [Shower])) -> Summary {
  spec expected = (old @contents()).at_end()
  claim succeeds == expected.is_accepted()
  claim if fails error { error.is_for(expected) }
  claim if succeeds {
    result.period.start == expected.start
      and result.period.hours == expected.hours
      and result.averaged.are_for(result.period, expected.showers)
  }

  @add_whole_line(@unfinished.take())
  @pass_on(handle)
  (some(start), some(progress)) = (@start, @progress) else fail Error.no_hours
  period = Period { start, hours: progress.hours }
  Summary { period, averaged: @gauge.totals(period) }
}
