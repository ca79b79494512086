// Says which rainfall files are good and what they hold, by reading one a byte at a time. The
// parser's three ways of accepting a line are each proved to agree with this.
part proofs/file_rules

import ./calendar { Hour, spelled_hour }
import ./rainfall_file { byte_order_mark, header, parse_rain }
import ./units { Hours, Rain, Shower, are_in_order, max_hours, rain_in }

// What the bytes so far have said.
pub spec data Contents {
  lines: Int = 0,  // up to and including any bad one
  is_refused: Bool = false,
  has_header: Bool = false,
  start: Hour? = none,
  first_index: Int = 0,  // of the first hour that was read, which is 0 except in a part of a file
  hours: Int = 0,        // the index after the last
  showers: List<Shower> = [],
  unfinished: List<u8> = [],
}

pub spec fn Contents.after(self, bytes: [u8]) -> Contents {
  opaque

  last = bytes.last() else return self
  before = @after(bytes[..bytes.size - 1])
  if before.is_refused { return before }
  if last != '\n' {
    return Contents { ..before, unfinished: before.unfinished + [last] }
  }

  Contents { ..before, unfinished: [] }.after_line(without_cr(before.unfinished))
}

// The last line needs no LF.
pub spec fn Contents.at_end(self) -> Contents {
  if @is_refused { return self }
  Contents { ..self, unfinished: [] }.after_line(without_cr(@unfinished))
}

pub spec fn Contents.is_accepted(self) -> Bool { not @is_refused and @hours > 0 }

pub spec fn Contents.after_line(self, text: [u8]) -> Contents {
  opaque

  line = if @lines == 0 { without_mark(text) } else { text }
  counted = Contents { ..self, lines: @lines + 1 }
  refused = Contents { ..counted, is_refused: true }
  if line.is_empty() { return counted }
  if @has_header { return counted.after_hour(line) else refused }
  if line == header.bytes { Contents { ..counted, has_header: true } } else { refused }
}

// This is none unless the line is readable, and is for the very next hour.
pub spec fn Contents.after_hour(self, line: [u8]) -> Contents? {
  (hour, rain) = try spelled_line(line)
  start = @start else hour
  index = hour.number() - start.number()
  if index < 0 or index >= max_hours or (@hours > 0 and index != @hours) { return none }
  Contents {
    ..self,
    start,
    first_index: if @hours == 0 { index } else { @first_index },
    hours: index + 1,
    showers: if rain > 0 { @showers + [Shower { hour: Hours(index), rain }] } else { @showers },
  }
}

pub spec fn spelled_line(line: [u8]) -> (Hour, Rain)? {
  if line.get(16) != ',' { return none }
  (try spelled_hour(line[..16]), try spelled_rain(line[17..]))
}

// Reading a decimal is left to std. No list in memory has over 2^48 items.
pub spec fn spelled_rain(text: [u8]) -> Rain? {
  opaque

  if text.size <= 1 << 48 { parse_rain(text) } else { none }
}

pub spec fn without_cr(line: [u8]) -> [u8] {
  if line.last() == '\r' { line[..line.size - 1] } else { line }
}

spec fn without_mark(line: [u8]) -> [u8] { line.strip_prefix(byte_order_mark) else line }

// A file cut at its LFs, with no regard to what the lines say.
spec data SplitFile { count: Int = 0, not_blank: List<List<u8>> = [], unfinished: List<u8> = [] }

spec fn SplitFile.of(bytes: [u8]) -> SplitFile {
  last = bytes.last() else return SplitFile {}
  before = SplitFile.of(bytes[..bytes.size - 1])
  if last == '\n' {
    before.and_then(without_cr(before.unfinished))
  } else {
    SplitFile { ..before, unfinished: before.unfinished + [last] }
  }
}

spec fn SplitFile.and_then(self, text: [u8]) -> SplitFile {
  line = if @count == 0 { without_mark(text) } else { text }
  SplitFile {
    count: @count + 1,
    not_blank: if line.is_empty() { @not_blank } else { @not_blank + [line] },
  }
}

spec fn lines_in(file: [u8]) -> [List<u8>] {
  SplitFile.of(file).and_then(without_cr(SplitFile.of(file).unfinished)).not_blank
}

// After the header, these lines are for the hours from `start` on, once each and in order.
spec fn has_every_hour(lines: [List<u8>], start: Hour) -> Bool {
  every at, line in lines {
    if at == 0 {
      line == header.bytes
    } else {
      spelled_line(line) is some((hour, _)) and hour.number() == start.number() + at - 1
    }
  }
}

spec fn has_the_rain(lines: [List<u8>], showers: [Shower]) -> Bool {
  every at in 1..lines.size {
    spelled_line(lines[at]) is some((_, rain)) and rain == rain_in(showers, at - 1)
  }
}

// No hour is ever guessed at: each one of an accepted file has its own line, which gives its rain.
pub proof fn nothing_is_guessed(file: [u8]) {
  spec found = Contents {}.after(file).at_end()

  require found.is_accepted()

  claim lines_in(file).size == 1 + found.hours and has_the_rain(lines_in(file), found.showers)
  claim found.start is some(start) and has_every_hour(lines_in(file), start)

  bytes_agree(file)
}

// More than 500 mm has never fallen in an hour, so no tank is ever sized on it.
pub proof fn no_hour_has_over_500_mm(file: [u8]) {
  require Contents {}.after(file).at_end().is_accepted()
  claim every line in lines_in(file)[1..] {
    spelled_line(line) is some((_, rain)) and rain <= 500_000
  }

  nothing_is_guessed(file)
}

// No file is refused for want of a last LF, or read differently, whatever it ends in.
pub proof fn the_last_lf_makes_no_difference(file: [u8]) {
  spec cut = Contents {}.after(file).at_end()
  spec ended = Contents {}.after(file + "\n").at_end()
  claim cut == if cut.is_refused { ended } else { Contents { ..ended, lines: cut.lines } }
}

pub proof fn a_good_file_is_accepted(file: [u8], start: Hour) {
  require lines_in(file).size > 1, has_every_hour(lines_in(file), start)
  claim Contents {}.after(file).at_end().is_accepted()

  bytes_agree(file)
  good_bytes_pass(file, start)
  a_good_line_passes(
    Contents {}.after(file),
    SplitFile.of(file),
    without_cr(SplitFile.of(file).unfinished),
    start,
  )
}
