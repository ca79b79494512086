// Writes text, numbers and lengths of time against the end of some spaces. A table may have
// thousands of rows, and this spares each of its cells a Text of its own. Each `put_` function
// returns the index of the first byte that it wrote.

pub inline fn put_text(edit space: [u8], text: [u8]) -> Size {
  start = space.size - text.size
  space[start..].copy_from(text)
  start
}

// Writes the number as `with_commas` would, and then its unit.
pub inline fn put_number(edit space: [u8], number: Size, unit: Str = "") -> Size {
  var at = put_text(edit space, unit), rest = number, digits = 0
  loop {
    at -= 1
    space[at] = '0' + u8(rest % 10)
    (rest, digits) = (rest / 10, digits + 1)
    if rest == 0 { return at }
    if digits == 3 {
      (at, digits) = (at - 1, 0)
      space[at] = ','
    }
  }
}

// Writes "6 h" or "1,200 d  6 h". The hours after a day take two places, so that the days line up.
pub inline fn put_duration(edit space: [u8], hours: Size) -> Size {
  start = put_number(edit space, hours % 24, " h")
  if hours < 24 { return start }
  put_number(edit space[..space.size - " 23 h".size], hours / 24, " d")
}

// These spaces have room for any number and its unit, or any length of time.
pub const blank = [u8(' '); 32]

// Returns what `put_duration` writes.
pub fn duration(hours: Size) -> Text {
  var space = copy blank[..]
  _ = put_duration(edit space, hours)
  space.trim_start().utf8_lossy()
}
