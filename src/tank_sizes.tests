import random { Rng }
import ./units { max_litres }

test "sizes come out in order and once each, and a range stops at its end" {
  expect TankSizes.read("2500,1000-3200/1000,2000,0")?.list() == [0, 1000, 2000, 2500, 3000, 3200]
  expect TankSizes.read("1-1000000/999999")?.list() == [1, 1_000_000]
}

test "one range lists the same sizes as it does twice over" (first: u8, extra: u8, step: u8) {
  range = "{first}-{Int(first) + extra}/{1 + step % 9}"

  // Zeros in front keep the comma from looking like a thousands mark.
  expect TankSizes.read(range)?.list() == TankSizes.read("{range},000{range}")?.list()
}

test "the usual sizes read back as they're written" {
  expect TankSizes.usual().text() == "500-150000/500"
  expect TankSizes.read("500-150000/500") == TankSizes.usual()
  expect TankSizes.usual().list().size == 300
}

test "anything else is refused" {
  text = each("", "1,", "-5", "1000001", "1-9", "9-1/1", "1-9/0", "1-9/", "5/2", "1.5", "5k")
  expect TankSizes.read(text) is none
}

test "a comma is a thousands mark only before three digits that start with 0 or follow 1 to 99" {
  for text in ["1,500", "99,999", "022,500", "0,050", "1000,099", "100-100/1,100-100/1"] {
    expect TankSizes.read(text) is none
  }

  for text in ["250,500,750", "0,500", "500,50", "50,1000", "150,500", "100,101", "50,0500"] {
    expect TankSizes.read(text)?.list().size == text.count(",") + 1
  }
}

// From 100,100 up, such a size can look just like two that someone might want.
test "a size that's copied from the report is never taken for others" {
  (before, after) = each(("", ""), ("250,", ",750"), ("0-", "/1"), ("0-9/", ""), ("", "-1000000/1"))
  for litres in 1000..=max_litres by 25 {
    if litres > 100_000 and litres % 1000 >= 100 { continue }
    found = TankSizes.read("{before}{litres.with_commas()}{after}")
    expect found is none or found == TankSizes.read("{before}{litres}{after}")
  }
}

// A number as it's typed, perhaps with zeros in front.
data Typed { value: Int, digits: Int }

fn any_typed(least: Int, edit rng: Rng) -> Typed {
  value = max(least, [0, 1, 9, 10, 99, 100, 500, 999, 1000, rng.below(1200)][rng.below(10)])
  Typed { value, digits: max("{value}".size, [0, 0, 0, 2, 3, 4][rng.below(6)]) }
}

fn Typed.text(self) -> Text { @value.zero_pad(@digits) }

test "a list names its sizes unless one of its commas looks like a thousands mark" (seed: Int) {
  var rng = random.new(seed)
  for _ in 0..20 {
    var parts = List<Text>(), sizes = Set<Int>(), has_mark = false, previous: Typed? = none
    for _ in 0..rng.between(1, 4) {
      first = any_typed(0, edit rng)
      if previous is some(before) and first.digits == 3 {
        if first.value < 100 or 1 <= before.value <= 99 { has_mark = true }
      }

      if rng.below(3) == 0 {
        (last, step) = (any_typed(first.value, edit rng), any_typed(1, edit rng))
        parts.push("{first.text()}-{last.text()}/{step.text()}")
        for size in first.value..=last.value by step.value { sizes.add(size) }
        sizes.add(last.value)
        previous = step
      } else {
        parts.push(first.text())
        sizes.add(first.value)
        previous = first
      }
    }

    found = TankSizes.read(parts.join(","))
    expect (found is none) == has_mark
    if found is some(read) {
      expect read.list().map(size => Int(size)) == sizes.keys().sorted()
    }
  }
}
