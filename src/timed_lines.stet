// Writes CSV lines that each have an hour's time and one number, a few words at a time.
import time
import ./calendar { Hour, month_word, two_digits }
import ./units { Volume }

// A number and the LF after it, as the last `size` of 12 bytes: 4 in `head`, and then 8 in `tail`.
pub type Cell { head: u32, tail: u64, size: CellSize }

type CellSize = Int where 2 <= it <= 12

// How a number from 0 to 1000 is written: as four digits, and how many it needs.
data Digits { four: u32, count: DigitCount }

type DigitCount = u8 where 1 <= it <= 4

const digits: List<Digits> = List.filled_by(1001, number => Digits {
  four: number.zero_pad(4).bytes.load_le32(0),
  count: DigitCount("{number}".size),
})

// Has all three decimal places, as in 1.500.
pub inline fn Cell.of_thousandths(number: Volume) -> Cell {
  (whole, thousands) = (u32(number) / 1000, u32(number) / 1_000_000)
  (ones, fraction) = (digits[whole - 1000 * thousands], digits[u32(number) - 1000 * whole])

  // The ones lose their leading 0, and the fraction's becomes the point.
  padded = (u64(ones.four) >> 8) | (u64(fraction.four) << 24)
  tail = padded ^ ((u64('0' ^ '.') << 24) | (u64('\n') << 56))
  count = if thousands > 0 { 3 + Int(digits[thousands].count) } else { Int(ones.count) }
  Cell { head: digits[thousands].four, tail, size: count + 5 }
}

// Has no more decimal places than it needs, as in 1.5 or 2.
pub inline fn Cell.of_thousandths_trimmed(number: Volume) -> Cell {
  if number == 0 { return Cell { head: 0, tail: u64(0x0a30) << 48, size: 2 } }

  full = Cell.of_thousandths(number)
  dropped = if number % 1000 == 0 { 4 } else { Int(number % 100 == 0) + Int(number % 10 == 0) }
  head = u64(full.head) << (8 * dropped)
  tail = ((full.tail <<% (8 * dropped)) | (head >> 32)) & (u64.max_value() >> 8)
  Cell { head: u32.wrap(head), tail: tail | (u64('\n') << 56), size: full.size - dropped }
}

// The length of "2001-01-31T09:00,".
const time_and_comma = 17
const longest_line = time_and_comma + 12

// "__T00:00" to "__T23:00", with zero bytes for the day.
const hour_words: List<u64> =
  List.filled_by(24, of_day => { "\0\0T{of_day.zero_pad(2)}:00".bytes.load_le64(0) })

// It keeps the time of the next line, which may be past the calendar's end.
pub type TimedLines { year: Size, month: time.Month, day: Size, of_day: Size, buffer: List<u8> }

pub fn TimedLines.starting_at(start: Hour) -> TimedLines {
  date = start.date
  TimedLines { year: date.year, month: date.month, day: date.day, of_day: start.of_day, buffer: [] }
}

// Passes the next lines to `add`, with one for each of the numbers.
pub inline fn TimedLines.write<T, E>(
  edit self,
  numbers: [T],
  cell_of: fn(T) -> Cell,
  add: fn([u8]) fails E,
) {
  @buffer.grow_to(numbers.size * longest_line, 0)
  var rest = numbers, at: Size = 0
  while not rest.is_empty() {
    today = rest.first_items(24 - @of_day)
    (month, day) = (month_word(@year, @month), u64(two_digits(@day)))
    hours = hour_words[@of_day..@of_day + today.size]
    for index, number in today {
      cell = cell_of(number)
      edit line = @buffer[at..at + longest_line]

      // The cell goes first, since its unused bytes fall where the time belongs.
      size = time_and_comma + cell.size
      line.store_le32(size - 12, cell.head)
      line.store_le64(size - 8, cell.tail)
      line.store_le64(0, month)
      line.store_le64(8, day | hours[index])
      line[16] = ','
      at += size
    }

    rest = rest[today.size..]
    @of_day += today.size
    if @of_day == 24 { @start_next_day() }
  }

  add(@buffer[..at])
}

fn TimedLines.start_next_day(edit self) {
  @of_day = 0
  if @day < time.days_in_month(@year, @month) {
    @day += 1
  } else if @month < 12 {
    (@month, @day) = (@month + 1, 1)
  } else {
    (@year, @month, @day) = (@year + 1, 1, 1)
  }
}
