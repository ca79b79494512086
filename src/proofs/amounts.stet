// The amounts that `read_amount` takes are read the same by std.
part of month_page

// This is a comma, an amount of rain and a line's ending.
spec fn is_amount(text: [u8], rain: Int) -> Bool {
  opaque

  text.size >= 2
    and text[0] == ','
    and text[text.size - 1] == '\n'
    and (every at in 0..text.size - 1 { text[at] != '\n' })
    and spelled_rain(without_cr(text[1..text.size - 1])) is some(amount)
    and amount == rain
}

// One to four digits, and then perhaps a point and up to three more.
spec fn is_plain(text: [u8], point: Int) -> Bool {
  1 <= point <= 4 and point <= text.size <= point + 4 and every at, byte in text {
    if at == point { byte == '.' } else { byte.is_digit() }
  }
}

spec fn digit_at(text: [u8], at: Int) -> Int { (text.get(at) else '0') - '0' }

spec fn plain_value(text: [u8], point: Int) -> Int {
  whole = 1000 * digit_at(text, point - 4)
    + 100 * digit_at(text, point - 3)
    + 10 * digit_at(text, point - 2)
    + digit_at(text, point - 1)
  1000 * whole
    + 100 * digit_at(text, point + 1)
    + 10 * digit_at(text, point + 2)
    + digit_at(text, point + 3)
}

spec fn is_read_plainly(text: [u8], point: Int) -> Bool {
  value = plain_value(text, point)
  if spelled_rain(text) is some(rain) { rain == value } else { value > max_rain }
}

// Too much rain is refused, and never cut down to fit. The limit is the owner's, and not Rain's.
pub proof fn plain_digits_are_read_up_to_500_mm(text: [u8], point: Int) {
  require is_plain(text, point)
  claim (spelled_rain(text) is not none) == (plain_value(text, point) <= 500_000)
  claim if spelled_rain(text) is some(rain) { rain == plain_value(text, point) }

  plain_digits_are_rain(text, point)
}

proof fn plain_digits_are_rain(text: [u8], point: Int) {
  require is_plain(text, point)
  claim is_read_plainly(text, point)

  unfold spelled_rain(text)
  prove is_utf8(text)

  // The search only gets through std's rules for one shape of number at a time.
  prove if point == 1 and text.size == 1 { is_read_plainly(text, 1) }
  prove if point == 1 and text.size == 2 { is_read_plainly(text, 1) }
  prove if point == 1 and text.size == 3 { is_read_plainly(text, 1) }
  prove if point == 1 and text.size == 4 { is_read_plainly(text, 1) }
  prove if point == 1 and text.size == 5 { is_read_plainly(text, 1) }
  prove if point == 2 and text.size == 2 { is_read_plainly(text, 2) }
  prove if point == 2 and text.size == 3 { is_read_plainly(text, 2) }
  prove if point == 2 and text.size == 4 { is_read_plainly(text, 2) }
  prove if point == 2 and text.size == 5 { is_read_plainly(text, 2) }
  prove if point == 2 and text.size == 6 { is_read_plainly(text, 2) }
  prove if point == 3 and text.size == 3 { is_read_plainly(text, 3) }
  prove if point == 3 and text.size == 4 { is_read_plainly(text, 3) }
  prove if point == 3 and text.size == 5 { is_read_plainly(text, 3) }
  prove if point == 3 and text.size == 6 { is_read_plainly(text, 3) }
  prove if point == 3 and text.size == 7 { is_read_plainly(text, 3) }
  prove if point == 4 and text.size == 4 { is_read_plainly(text, 4) }
  prove if point == 4 and text.size == 5 { is_read_plainly(text, 4) }
  prove if point == 4 and text.size == 6 { is_read_plainly(text, 4) }
  prove if point == 4 and text.size == 7 { is_read_plainly(text, 4) }
  prove if point == 4 and text.size == 8 { is_read_plainly(text, 4) }
}

// The digits end at `end`, and the line at `size`.
proof fn plain_amount(text: [u8], point: Int, end: Int, size: Int) {
  require 1 <= end < size <= text.size, text[0] == ',', text[size - 1] == '\n'
  require size == end + 1 or (size == end + 2 and text[end] == '\r')
  require is_plain(text[1..end], point - 1)

  spec rain = plain_value(text[1..end], point - 1)
  claim if rain <= max_rain { is_amount(text[..size], rain) }

  if rain <= max_rain { plain_digits_are_rain(text[1..end], point - 1) }
}
