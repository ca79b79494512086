// Reads the values of some `--season` options. A month that they leave out gets -1.
fn uses(options: [Str]) -> List<Int>? {
  var lists = List<SeasonList>()
  for option in options { lists.push(try SeasonList.read(option)) }
  by_month(try SeasonLists.of(lists)).map(litres => litres.map(own => Int(own)) else -1)
}

test "a part is one month or a range, in either case" {
  expect uses(["jun-sep=250,dec=0"]) == [-1, -1, -1, -1, -1, 250, 250, 250, 250, -1, -1, 0]
  expect uses(["JUN-Jun=1000000"]) == [-1, -1, -1, -1, -1, 1_000_000, -1, -1, -1, -1, -1, -1]
  expect uses(["jan=1,feb=2,mar=3,apr=4,may=5,jun=6,jul=7,aug=8,sep=9,oct=10,nov=11,dec=12"])
    == [1, 2, 3, 4, 5, 6, 7, 8, 9, 10, 11, 12]
}

test "a range may cross the new year" {
  expect uses(["nov-feb=7"]) == [7, 7, -1, -1, -1, -1, -1, -1, -1, -1, 7, 7]
  expect uses([each("jan-dec=7", "feb-jan=7")]) == List.filled(12, 7)
}

test "a range has the months that are passed from its first to its last" (season: Season) {
  var expected = List.filled(12, -1), month = Int(season.first)
  loop {
    expected[month - 1] = season.daily_use
    if month == season.last { break }
    month = month % 12 + 1
  }

  expect uses([season.text()]) == expected
}

test "two options are like one with a comma" (first: Season, second: Season) {
  expect uses([first.text(), second.text()]) == uses(["{first.text()},{second.text()}"])
}

test "a month that's covered twice is refused, even with the same figure" {
  expect uses([each("jan=1,jan=1", "nov-feb=3,jan=3", "jan-jun=1,jun-dec=2")]) is none
  expect uses(["nov-feb=300", "jan=300"]) is none
}

test "a part that can't be read is refused" {
  months = ["=1", "june=1", "ju=1", "6=1", "jun-=1", "-jun=1", "jun-jul-aug=1", " jun=1"]
  litres = ["jun", "jun=", "jun=-1", "jun=+1", "jun=1.5", "jun=1000001", "jun=1=2", "jun=1,200"]
  for text in months[..] + litres + ["", "jun=1,", ",jun=1", "jun=99999999999999999999999"] {
    expect SeasonList.read(text) is none
  }
}
