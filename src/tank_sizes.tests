test "sizes come out in order and once each, and a range stops at or before its end" {
  expect TankSizes.read("2500,1000-3200/1000,2000,0")?.list() == [0, 1000, 2000, 2500, 3000]
  expect TankSizes.read("1-1000000/999999")?.list() == [1, 1_000_000]
}

test "one range lists the same sizes as it does twice over" (first: u8, extra: u8, step: u8) {
  range = "{first}-{Int(first) + extra}/{1 + step % 9}"
  expect TankSizes.read(range)?.list() == TankSizes.read("{range},{range}")?.list()
}

test "the usual sizes read back as they're written" {
  expect TankSizes.usual().text() == "500-150000/500"
  expect TankSizes.read("500-150000/500") == TankSizes.usual()
  expect TankSizes.usual().list().size == 300
}

test "anything else is refused" {
  text = each("", "1,", "-5", "1000001", "1-9", "9-1/1", "1-9/0", "1-9/", "5/2", "1.5", "5k")
  expect TankSizes.read(text) is none
}
