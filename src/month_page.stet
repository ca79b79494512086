// Reads a rainfall file's usual lines quickly, by knowing in advance what they will say.
//
// Every line's time follows from the one before, and most hours have no rain. So the file is
// compared, 64 bytes at a time, with the text of a rainless month, and only what differs is parsed.
// It stops at any line that it isn't sure of, which parsing.Parser then reads or refuses.
part proofs/amounts, proofs/month_page

import masks
import time { Date }
import ./calendar {
  Hour, hours_count_from_the_month, month_start, month_word, months_follow_on, spelled_hour,
  time_bytes, two_digits,
}
import ./divisor { Divisor }
import ./file_rules { Contents, spelled_rain, without_cr }
import ./units { Hours, Rain, Shower, max_hours, max_rain }

const vector_bytes = 64
const hours_in_longest_month = 31 * 24

// A line that's parsed here is no longer than "2001-01-31T09:00,0500.000\r\n".
const longest_line = 27

type LineSize = Int where time_bytes < it <= longest_line

// The lines of a rainless month, as one file spells them. A time is two words, such as "2001-01-"
// and "31T09:00". Each line has zero bytes for the first, so that one page serves for every month.
pub type MonthPage {
  text: List<u8>,
  line_size: LineSize,
  by_line_size: Divisor,
  spelling: ProofOnly<Spelling>,
}
  claim @spelling.is_good() and @spelling.lines(hours_in_longest_month).is_prefix_of(@text)
  claim @line_size == time_bytes + @spelling.zero.size + 2 and @by_line_size.value == @line_size

spec data Spelling { separator: u8, zero: List<u8> }

// The lines have `separator` between the date and the hour, and `zero` between the comma and the
// LF. Returns none if they would be unusually long.
pub fn MonthPage.of(separator: u8, zero: [u8]) -> MonthPage? {
  proved require separator is 'T' | ' '
    and spelled_rain(without_cr(zero)) == 0
    and not zero.has('\n')

  spec spelling = Spelling { separator, zero }
  line_size = try LineSize.of(time_bytes + zero.size + 2)
  var line = concat([[u8(0); 10], [separator], "00:00,", zero, "\n"]), text = List<u8>()
  text.reserve_exact(hours_in_longest_month * line_size + vector_bytes)
  spec blank = line
  for day in 0..31 {
    invariant text == spelling.lines(24 * day)
    invariant line.size == blank.size
      and every at in 0..line.size { at is 8 | 9 | 11 | 12 or line[at] == blank[at] }

    line.store_le16(8, two_digits(day + 1))
    for of_day in 0..24 {
      invariant text == spelling.lines(24 * day + of_day)
      invariant line[8..10] == digit_pair(day + 1)

      line.store_le16(11, two_digits(of_day))
      prove line == spelling.line(24 * day + of_day)

      text.extend(line)
    }
  }

  text.grow_by(vector_bytes, 0)
  MonthPage {
    text,
    line_size,
    by_line_size: Divisor.of(u32(line_size)),
    spelling: proof_only(spelling),
  }
}

// How far reading has come: the last hour that was read, and how many there have been.
pub data Progress { latest: Hour, hours: Hours }

// Reads the whole lines that `input` starts with, for as long as each is plainly the next hour's.
// Returns how many bytes they take.
pub fn MonthPage.read_lines(
  self,
  input: [u8],
  edit progress: Progress,
  edit showers: List<Shower>,
  before: ProofOnly<Contents>,
) -> Size {
  proved require before.awaits(progress.latest.number() + 1) and before.hours == progress.hours
  claim result <= input.size
    and (old showers).is_prefix_of(showers)
    and before.reads(input[..result], progress.hours - before.hours, showers[old showers.size..])
  claim progress.hours >= old progress.hours
    and progress.latest.number()
      == (old progress.latest).number() + progress.hours - old progress.hours

  var year = progress.latest.date.year, month = progress.latest.date.month, at: Size = 0
  var first = 24 * (progress.latest.date.day - 1) + progress.latest.of_day + 1
  loop {
    // The page's line `first` is for the hour after the last one that was read.
    invariant month_start(year, month) + first == progress.latest.number() + 1
    invariant at <= input.size
      and (old showers).is_prefix_of(showers)
      and before.reads(input[..at], progress.hours - before.hours, showers[old showers.size..])

    lines = MonthLines {
      year,
      month,
      first,
      end: 24 * time.days_in_month(year, month),
      first_hour: progress.hours,
    }

    (bytes, reached) =
      @read_month(input[at..], lines, edit showers, proof_only(before.after(input[..at])))
    proof file_rules.in_two_pieces(before, input[..at], input[at..][..bytes])
    at += bytes
    if reached > first {
      date = Date { year, month, day: (reached - 1) / 24 + 1 }
      progress.latest = Hour { date, of_day: (reached - 1) % 24 }
      progress.hours += i32(reached - first)
      proof hours_count_from_the_month(progress.latest)
    }

    if reached < lines.end or (year, month) == (9999, 12) { return at }
    proof months_follow_on(year, month)
    if month == 12 { (year, month) = (year + 1, 1) } else { month += 1 }
    first = 0
  }
}

type Line = Int where 0 <= it <= hours_in_longest_month

// The page's lines that are left in this month, and the record's hour for the first of them.
data MonthLines { year: time.Year, month: time.Month, first: Line, end: Line, first_hour: Hours }

// Returns how many bytes it read, and the page's first line that it didn't reach.
simd fn MonthPage.read_month(
  self,
  input: [u8],
  lines: MonthLines,
  edit showers: List<Shower>,
  before: ProofOnly<Contents>,
) -> (Size, Line) {
  proved require lines.come_after(before)
  claim lines.first <= result.1 <= lines.end
  claim result.0 <= input.size
    and (old showers).is_prefix_of(showers)
    and before.reads(input[..result.0], result.1 - lines.first, showers[old showers.size..])

  month = month_word(lines.year, lines.month)
  line_size = @line_size
  stride = vector_bytes / line_size * line_size

  // This is what the page's zero bytes stand for, in a vector that begins with a line.
  var words = [u8(0); vector_bytes + 8]
  spec var filled = 0
  for start in 0..vector_bytes by line_size {
    invariant start % line_size == 0 and filled == min(start, vector_bytes)
    invariant every k in 0..vector_bytes {
      words[k] == if k < filled { blank_at(lines, line_size, k) } else { 0 }
    }

    words.store_le64(start, month)
    prove words[start..start + 8] == lines.month_text() by {
      the_month_word_is_its_text(lines)
      little_endian_same(words[start..start + 8], lines.month_text())
    }

    proof blanks_repeat(lines, line_size, start)
    spec filled = min(start + line_size, vector_bytes)
  }

  var blanks = [u8(0); vector_bytes]
  for k in 0..vector_bytes { blanks[k] = words[k] }

  page = @text[..lines.end * line_size + vector_bytes - 1]
  first_hour = lines.first_hour - lines.first - 1
  last_start = input.size - longest_line
  var at: Size = 0, line = lines.first
  spec var found = List<Shower>()
  while line < lines.end {
    invariant at <= input.size and before.reads(input[..at], line - lines.first, found)

    matching = matching_bytes(
      input[at..],
      page[line * line_size..],
      blanks,
      stride,
      proof_only((lines, line_size)),
    )
    rainless = min(@by_line_size.divide(matching), lines.end - line)
    proof rainless_lines(before, lines, self, input, at, line, found, rainless)
    at += rainless * line_size
    line += rainless

    // Then comes a storm, up to and including its first hour with no rain.
    while line < lines.end {
      invariant lines.first <= line <= lines.end and showers == old showers + found
      invariant at <= input.size and before.reads(input[..at], line - lines.first, found)

      if at > last_start or input.load_le64(at) != month { return (at, line) }
      if input.load_le64(at + 8) != page.load_le64(line * line_size + 8) { return (at, line) }
      (rain, size) = read_amount(input[at + time_bytes..at + longest_line]) else return (at, line)
      proof equal_words_are_equal_text(self, lines, input, at, line)
      proof one_more_line(
        before,
        lines,
        @spelling,
        input,
        at,
        at + time_bytes + size,
        line,
        found,
        rain,
      )
      spec found = with_shower(found, before.hours + line - lines.first, rain)
      at += time_bytes + size
      line += 1
      if rain == 0 { break }
      showers.push(Shower { hour: Hours(line + first_hour), rain })
    }
  }

  (at, line)
}

// Returns how many bytes `input` starts with that are as expected, or fewer if either nearly ends.
inline fn matching_bytes(
  input: [u8],
  expected: [u8],
  blanks: [u8; vector_bytes],
  stride: Size,
  layout: ProofOnly<(MonthLines, LineSize)>,
) -> Size {
  require stride > 0
  spec lines = layout.0
  spec line_size = layout.1
  proved require stride <= vector_bytes and stride % line_size == 0
  proved require every k in 0..vector_bytes { blanks[k] == blank_at(lines, line_size, k) }
  claim result <= min(input.size, expected.size)
    and every k in 0..result { input[k] == expected[k] | blank_at(lines, line_size, k) }

  last = min(input.size, expected.size) - vector_bytes
  var at: Size = 0
  while at <= last {
    differences = masks.bitmask_x64(k => input[at + k] != (expected[at + k] | blanks[k]))
    proof blanks_repeat(lines, line_size, at)

    if differences != 0 { return at + masks.first_set_bit(differences) }
    at += stride
  }

  at
}

// Reads a comma, some millimetres in plain digits, and a line's ending. Returns the rain, and how
// many bytes all that takes.
inline fn read_amount(text: [u8]) -> (Rain, Size)? {
  require text.size == longest_line - time_bytes
  claim if result is some((rain, size)) { size <= text.size and is_amount(text[..size], rain) }

  // Most are like ",1.2\n" or ",1\n". Where they match, `word` has each digit's value, and zeros
  // for the rest. Adding 6 to a digit's byte leaves it below 16 only if it is one.
  word = u64(text.load_le32(0) ^ 0x30_2e_30_2c)
  misfits = word | (word + 0x06_00_06_00)
  if (misfits & 0xf0_ff_f0_ff) == 0 and text[4] == '\n' {
    prove text[0] == ',' and text[1].is_digit() and text[2] == '.' and text[3].is_digit()
    prove ((word * 0x0a_00_01_00) >> 32) & 0xff == 10 * (text[1] - '0') + (text[3] - '0')
    proof plain_amount(text, 2, 4, 5)

    // The product has ten times the first digit plus the second in its fifth byte.
    return (Rain(100 * (((word * 0x0a_00_01_00) >> 32) & 0xff)), 5)
  }

  if (misfits & 0xf0_ff) == 0 and text[2] == '\n' {
    prove text[0] == ',' and text[1].is_digit() and (word >> 8) & 0xf == text[1] - '0'
    proof plain_amount(text, 2, 2, 3)
    return (Rain(1000 * ((word >> 8) & 0xf)), 3)
  }

  if text[0] != ',' or not text[1].is_digit() { return none }
  var at: Size = 1, micrometres = 0
  while at < 5 and text[at].is_digit() {
    invariant 1 <= at <= 5 and every earlier in 1..at { text[earlier].is_digit() }
    invariant micrometres == plain_value(text[1..at], at - 1)

    micrometres = 10 * micrometres + 1000 * Int(text[at] - '0')
    at += 1
  }

  spec point = at
  prove is_plain(text[1..at], point - 1) and micrometres == plain_value(text[1..at], point - 1)
  if text[at] == '.' {
    at += 1
    for place in [100, 10, 1] {
      if not text[at].is_digit() { break }
      micrometres += place * Int(text[at] - '0')
      at += 1
    }
  }

  spec end = at
  prove is_plain(text[1..end], point - 1) and micrometres == plain_value(text[1..end], point - 1)
  if text[at] == '\r' { at += 1 }
  proof if text[at] == '\n' { plain_amount(text, point, end, at + 1) }
  if text[at] == '\n' { (try Rain.of(micrometres), at + 1) } else { none }
}
