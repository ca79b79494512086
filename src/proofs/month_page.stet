// Bytes that match the page are the next hours' lines.
part of month_page

spec fn digit_pair(number: Int) -> [u8] {
  require 0 <= number < 100

  [u8('0' + number / 10), u8('0' + number % 10)]
}

// As in "2001-01-".
spec fn MonthLines.month_text(self) -> [u8] {
  opaque

  claim result.size == 8

  digit_pair(@year / 100) + digit_pair(@year % 100) + "-" + digit_pair(@month) + "-"
}

// As in "31T09:00".
spec fn Spelling.day_text(self, line: Int) -> [u8] {
  opaque

  require 0 <= line < hours_in_longest_month
  claim result.size == 8

  digit_pair(line / 24 + 1) + [@separator] + digit_pair(line % 24) + ":00"
}

spec fn Spelling.no_rain(self) -> [u8] { ",".bytes + @zero + "\n" }

spec fn Spelling.is_good(self) -> Bool { @separator is 'T' | ' ' and is_amount(@no_rain(), 0) }

spec fn Spelling.line(self, line: Int) -> [u8] {
  require 0 <= line < hours_in_longest_month

  repeated_byte(0, 8) + @day_text(line) + @no_rain()
}

spec fn Spelling.lines(self, count: Int) -> [u8] {
  opaque

  require 0 <= count <= hours_in_longest_month
  claim result.size == count * (time_bytes + @zero.size + 2)

  if count == 0 { [] } else { @lines(count - 1) + @line(count - 1) }
}

proof fn where_a_line_is(spelling: Spelling, count: Int, line: Int) {
  require 0 <= line < count <= hours_in_longest_month
  decreases count
  claim appears_at(spelling.lines(count), spelling.line(line), spelling.lines(line).size)

  if line < count - 1 { where_a_line_is(spelling, count - 1, line) }
}

proof fn the_page_has_a_line(page: MonthPage, line: Int) {
  require 0 <= line < hours_in_longest_month
  claim appears_at(page.text, page.spelling.line(line), line * page.line_size)

  where_a_line_is(page.spelling, hours_in_longest_month, line)
}

proof fn the_month_word_is_its_text(lines: MonthLines) {
  claim month_word(lines.year, lines.month) == little_endian(lines.month_text())

  (century, year, month) =
    (two_digits(lines.year / 100), two_digits(lines.year % 100), two_digits(lines.month))
  prove month_word(lines.year, lines.month)
    == century + (Int(year) << 16) + (45 << 32) + (Int(month) << 40) + (45 << 56)
}

proof fn a_time_is_spelled(lines: MonthLines, spelling: Spelling, line: Int) {
  require spelling.is_good(), 0 <= line < 24 * time.month_length(lines.year, lines.month)
  claim spelled_hour(lines.month_text() + spelling.day_text(line)) is some(hour)
    and hour.number() == month_start(lines.year, lines.month) + line

  text = lines.month_text() + spelling.day_text(line)
  date = Date { year: lines.year, month: lines.month, day: line / 24 + 1 }
  unfold lines.month_text()
  unfold spelling.day_text(line)
  prove time.parsed_date(text[..10]) == date
  unfold spelled_hour(text)
  hours_count_from_the_month(Hour { date, of_day: line % 24 })
}

// The first of these lines is for the hour that comes next.
spec fn MonthLines.come_after(self, before: Contents) -> Bool {
  @first <= @end
    and @end == 24 * time.month_length(@year, @month)
    and @first_hour == before.hours
    and before.awaits(month_start(@year, @month) + @first)
}

// The showers that were found, and then any in the hour with this index.
spec fn with_shower(found: [Shower], index: Int, rain: Rain) -> [Shower] {
  if rain > 0 and 0 <= index < max_hours {
    found + [Shower { hour: Hours(index), rain }]
  } else {
    found
  }
}

proof fn one_more_line(
  before: Contents,
  lines: MonthLines,
  spelling: Spelling,
  input: [u8],
  at: Int,
  end: Int,
  line: Int,
  found: [Shower],
  rain: Rain,
) {
  require lines.come_after(before), spelling.is_good(), lines.first <= line < lines.end
  require 0 <= at, at + time_bytes <= end <= input.size
  require before.reads(input[..at], line - lines.first, found)
  require input[at..at + 8] == lines.month_text(),
    input[at + 8..at + time_bytes] == spelling.day_text(line)
  require is_amount(input[at + time_bytes..end], rain)

  spec index = before.hours + line - lines.first
  claim index < max_hours
  claim before.reads(input[..end], line + 1 - lines.first, with_shower(found, index, rain))

  (stamp, amount) = (input[at..at + time_bytes], input[at + time_bytes..end])
  digits = amount[1..amount.size - 1]
  a_time_is_spelled(lines, spelling, line)
  file_rules.the_next_hour(before.after(input[..at]), stamp, digits, rain)
  file_rules.in_two_pieces(before, input[..at], stamp + "," + digits + "\n")
}

proof fn equal_words_are_equal_text(
  page: MonthPage,
  lines: MonthLines,
  input: [u8],
  at: Size,
  line: Int,
) {
  require 0 <= line < hours_in_longest_month, at + time_bytes <= input.size

  spec start = line * page.line_size + 8

  require input.load_le64(at) == month_word(lines.year, lines.month)
  require start + 8 <= page.text.size, input.load_le64(at + 8) == page.text.load_le64(start)

  claim input[at..at + 8] == lines.month_text()
  claim input[at + 8..at + time_bytes] == page.spelling.day_text(line)

  the_page_has_a_line(page, line)
}

// The month's text where each line starts, and zeros for the rest.
spec fn blank_at(lines: MonthLines, line_size: LineSize, at: Int) -> u8 {
  opaque

  lines.month_text().get(at % line_size) else 0
}

proof fn blanks_repeat(lines: MonthLines, line_size: LineSize, start: Int) {
  require start >= 0, start % line_size == 0
  claim every k in 0..vector_bytes {
    blank_at(lines, line_size, start + k) == blank_at(lines, line_size, k)
  }

  claim every k in 0..line_size {
    blank_at(lines, line_size, start + k) == (lines.month_text().get(k) else 0)
  }
}

proof fn rainless_lines(
  before: Contents,
  lines: MonthLines,
  page: MonthPage,
  input: [u8],
  at: Int,
  line: Int,
  found: [Shower],
  count: Int,
) {
  spec size = page.line_size

  require lines.come_after(before), lines.first <= line, 0 <= count <= lines.end - line
  require 0 <= at, at + count * size <= input.size, (line + count) * size <= page.text.size
  require before.reads(input[..at], line - lines.first, found)
  require every k in 0..count * size {
    input[at + k] == page.text[line * size + k] | blank_at(lines, size, k)
  }

  decreases count

  claim before.reads(input[..at + count * size], line + count - lines.first, found)

  if count > 0 {
    (last, offset) = (line + count - 1, (count - 1) * size)
    start = at + offset
    rainless_lines(before, lines, page, input, at, line, found, count - 1)
    the_page_has_a_line(page, last)
    expected = lines.month_text() + page.spelling.day_text(last) + page.spelling.no_rain()
    prove every k in 0..size { input[start + k] == expected[k] }

    one_more_line(before, lines, page.spelling, input, start, start + size, last, found, 0)
  }
}
