part of file_rules

spec fn Contents.agrees_with(self, cut: SplitFile) -> Bool {
  lines = cut.not_blank
  @lines == cut.count
    and @unfinished == cut.unfinished
    and @has_header == (lines.size > 0)
    and @hours == max(lines.size - 1, 0)
    and (@start is none) == (@hours == 0)
    and (lines.is_empty() or lines[0] == header.bytes)
    and (if @start is some(start) { has_every_hour(lines, start) })
    and has_the_rain(lines, @showers)
    and every shower in @showers { shower.hour < @hours }
}

proof fn bytes_agree(bytes: [u8]) {
  spec found = Contents {}.after(bytes)
  claim found.is_refused or found.agrees_with(SplitFile.of(bytes))

  if bytes.size > 0 {
    earlier = bytes[..bytes.size - 1]
    bytes_agree(earlier)
  }
}

proof fn a_good_line_passes(before: Contents, cut: SplitFile, text: [u8], start: Hour) {
  require not before.is_refused,
    before.agrees_with(cut),
    has_every_hour(cut.and_then(text).not_blank, start)
  claim not Contents { ..before, unfinished: [] }.after_line(text).is_refused

  lines = cut.and_then(text).not_blank
  if before.start is some(first) { prove lines[1] == cut.not_blank[1] }
}

proof fn good_bytes_pass(bytes: [u8], start: Hour) {
  require has_every_hour(SplitFile.of(bytes).not_blank, start)
  claim not Contents {}.after(bytes).is_refused

  if bytes.size > 0 {
    earlier = bytes[..bytes.size - 1]
    before = Contents {}.after(earlier)
    good_bytes_pass(earlier, start)
    bytes_agree(earlier)
    if bytes.last() == '\n' {
      a_good_line_passes(before, SplitFile.of(earlier), without_cr(before.unfinished), start)
    }
  }
}

// A line has just ended, and the next has to be for the hour with this number.
pub spec fn Contents.awaits(self, number: Int) -> Bool {
  not @is_refused
    and @has_header
    and @lines > 0
    and @hours > 0
    and @unfinished.is_empty()
    and @start is some(start)
    and start.number() + @hours == number
}

// These bytes are whole lines for the next `count` hours, which have those showers.
pub spec fn Contents.reads(self, bytes: [u8], count: Int, showers: [Shower]) -> Bool {
  @after(bytes) == Contents {
    ..self,
    lines: @lines + count,
    hours: @hours + count,
    showers: @showers + showers,
  }
}

pub proof fn in_two_pieces(before: Contents, first: [u8], second: [u8]) {
  decreases second.size
  claim before.after(first + second) == before.after(first).after(second)
  claim if before.after(first).is_refused { before.after(first + second) == before.after(first) }

  if second.size > 0 { in_two_pieces(before, first, second[..second.size - 1]) }
}

// Its showers are in order, and within its hours.
pub spec fn Contents.is_in_order(self) -> Bool {
  are_in_order(@showers) and every shower in @showers { shower.hour < @hours }
}

pub proof fn showers_stay_in_order(before: Contents, bytes: [u8]) {
  require before.is_in_order()
  claim before.after(bytes).is_in_order()

  if bytes.size > 0 { showers_stay_in_order(before, bytes[..bytes.size - 1]) }
}

pub proof fn within_a_line(before: Contents, bytes: [u8]) {
  require not before.is_refused, not bytes.has('\n')
  claim before.after(bytes) == Contents { ..before, unfinished: before.unfinished + bytes }

  if bytes.size > 0 { within_a_line(before, bytes[..bytes.size - 1]) }
}

pub proof fn a_line_ends(before: Contents, bytes: [u8]) {
  require not before.is_refused, not bytes.has('\n')
  claim before.after(bytes + "\n")
    == Contents { ..before, unfinished: [] }.after_line(without_cr(before.unfinished + bytes))

  within_a_line(before, bytes)
}

pub proof fn the_next_hour(before: Contents, stamp: [u8], amount: [u8], rain: Rain) {
  require spelled_hour(stamp) is some(hour) and before.awaits(hour.number())
  require spelled_rain(without_cr(amount)) == rain, not amount.has('\n')
  claim before.hours < max_hours
    and before.reads(
      stamp + "," + amount + "\n",
      1,
      if rain > 0 { [Shower { hour: Hours(before.hours), rain }] } else { [] },
    )

  a_line_ends(before, stamp + "," + amount)
}

pub proof fn nothing_is_unfinished(before: Contents, bytes: [u8]) {
  require bytes.last() == '\n', not before.after(bytes).is_refused
  claim before.after(bytes).unfinished.is_empty()
}

// All that a part knows of the lines before it.
pub spec fn Contents.midway(start: Hour) -> Contents {
  Contents { lines: 1, has_header: true, start }
}

pub proof fn a_part_keeps_its_start(start: Hour, bytes: [u8]) {
  spec part = Contents.midway(start).after(bytes)
  claim part.start == start and part.has_header and part.lines > 0 and part.hours >= 0

  if bytes.size > 0 { a_part_keeps_its_start(start, bytes[..bytes.size - 1]) }
}

pub spec fn Contents.joined(self, part: Contents) -> Contents {
  Contents {
    ..self,
    lines: @lines + part.lines - 1,
    hours: if part.hours > 0 { part.hours } else { @hours },
    showers: @showers + part.showers,
    unfinished: part.unfinished,
  }
}

// A part whose first hour is the next one says just what its bytes would have said in order.
pub proof fn a_part_fits(before: Contents, start: Hour, bytes: [u8]) {
  spec part = Contents.midway(start).after(bytes)

  require before.start == start, before.awaits(start.number() + before.hours)
  require not part.is_refused, part.hours == 0 or part.first_index == before.hours

  claim before.after(bytes) == before.joined(part)

  if bytes.size > 0 {
    earlier = bytes[..bytes.size - 1]
    so_far = Contents.midway(start).after(earlier)
    a_part_keeps_its_start(start, earlier)
    unfold Contents { ..so_far, unfinished: [] }.after_line(without_cr(so_far.unfinished))
    a_part_fits(before, start, earlier)
  }
}
