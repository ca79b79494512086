// The tank sizes to compare, as they're written on the command line.
import ./units { Litres }

// Sizes and ranges with commas between them, as in 1000,2500,5000-30000/500.
pub type TankSizes { ranges: List<SizeRange> }

// A single size is a range whose two ends are the same.
data SizeRange { first: Litres, last: Litres, step: Litres } where first <= last and step > 0

// A range asks for both of its ends, and for every step from the first that lies between them.
spec fn SizeRange.asks_for(self, size: Int) -> Bool {
  size == @last or (@first <= size <= @last and (size - @first) % @step == 0)
}

// Returns 300 sizes, which span the tanks that a smallholder can buy.
pub fn TankSizes.usual() -> TankSizes {
  TankSizes { ranges: [SizeRange { first: 500, last: 150_000, step: 500 }] }
}

// Returns each size once, from the smallest up.
pub fn TankSizes.list(self) -> List<Litres> {
  claim every at in 1..result.size { result[at - 1] < result[at] }
  claim every size: Litres {
    result.has(size) == @ranges.any(range => range.asks_for(size))
  }

  // No size that was typed goes untried.
  claim every range in @ranges { result.has(range.first) and result.has(range.last) }

  // This is only for speed. One range is already in order and has no repeats, so it needs no set.
  if @ranges is [only] { return only.list() }

  var sizes = Set<Litres>()
  for at, range in @ranges {
    invariant every size: Litres {
      sizes.has(size) == @ranges[..at].any(done => done.asks_for(size))
    }

    sizes.extend(range.list())
  }

  sizes.keys().sorted()
}

fn SizeRange.list(self) -> List<Litres> {
  claim every at in 1..result.size { result[at - 1] < result[at] }
  claim every size: Litres { result.has(size) == @asks_for(size) }

  steps = (@last - @first).ceil_div(@step)
  sizes = List.filled_by(steps + 1, index => Litres(min(@first + index * @step, @last)))
  prove every size in @first..@last {
    if @asks_for(size) { sizes[(size - @first) / @step] == size }
  }

  sizes
}

pub TankSizes is Shown {
  fn text(self) -> Text { @ranges.map(range => range.text()).join(",") }
}

fn SizeRange.text(self) -> Text {
  if @first == @last { "{@first}" } else { "{@first}-{@last}/{@step}" }
}

pub TankSizes is FromText {
  misfit = "has to be litres up to 1000000, such as 1000,2500 or 5000-30000/500"

  fn read(text: Str) -> TankSizes? {
    if has_thousands_mark(text) { return none }
    var ranges = List<SizeRange>()
    for part in text.split(',') { ranges.push(try parse_range(part)) }
    TankSizes { ranges }
  }
}

const digits = ascii_set("0123456789")

// Whether any comma looks as if it's inside a number, as in 100,000 or 22,500. This takes any text,
// since such a comma can also break a range, as in 10,000-30,000/5000.
pub fn has_thousands_mark(text: Str) -> Bool {
  parts = text.split(',').list()
  for at in 1..parts.size {
    before = parts[at - 1][parts[at - 1].trim_end_chars(digits).size..]
    after = parts[at][..parts[at].bytes.skip(0, digits)]
    if after.size == 3 and (after[0] == '0' or before.parse_digits(10) is some(1..=99)) {
      return true
    }
  }

  false
}

fn parse_range(text: Str) -> SizeRange? {
  (first_text, range_text) = text.cut('-')
  first = try parse_litres(first_text)
  rest = range_text else return SizeRange { first, last: first, step: 1 }
  (last_text, step_text) = rest.cut('/')
  last = try parse_litres(last_text)
  step = try parse_litres(try step_text)
  if first <= last and step > 0 { SizeRange { first, last, step } } else { none }
}

fn parse_litres(text: Str) -> Litres? { Litres.of(try text.parse_digits(10)) }
