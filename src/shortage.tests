// A change of a few litres, which leans toward losses so that small tanks run dry.
type SmallChange = Int where -3 <= it <= 2

fn in_millilitres(litres: [SmallChange]) -> List<Change> { litres.map(each => Change(1000 * each)) }

// Years of only four hours, so that a short record has several.
fn short_years(hours: Size) -> List<Year> {
  List.filled_by(hours.ceil_div(4), year => Year { start: 4 * year, end: 4 * year + 4 })
}

test "a spell that crosses a new year counts once, but in both years" {
  changes = in_millilitres([0, 0, -3, -1, -1, 1, -2, -1, 0, 0, 0, 0, -1, -1])
  longest = Spell { start: 2, end: 5 }
  expect measure(changes, short_years(14), [2])
    == [Shortage { tank: 2, dry_hours: 7, dry_spells: 3, dry_years: 3, longest }]
}

test "the earliest of two longest spells is reported" {
  [found] = measure([-1, 0, -1], short_years(3), [0]) else panic("one tank has one shortage")
  expect found.longest == Spell { start: 0, end: 1 }
}

test "the counts match ones kept hour by hour" (litres: List<SmallChange>, size: u8) {
  tank: Litres = size % 8
  var level = Int(tank), hours = 0, spells = 0, run = 0, longest = 0, years = Set<Int>()
  for hour, change in litres {
    run = if level + change < 0 { run + 1 } else { 0 }
    level = (level + change).clamp(0, tank)
    if run == 0 { continue }
    hours += 1
    spells += Int(run == 1)
    longest = max(longest, run)
    years.add(hour / 4)
  }

  found = measure(in_millilitres(litres), short_years(litres.size), [tank])[0]
  expect (found.dry_hours, found.dry_spells, found.dry_years) == (hours, spells, years.size)
  expect (found.longest?.hours() else 0) == longest
}

test "a bigger tank is never worse" (litres: List<SmallChange>) {
  found = measure(in_millilitres(litres), short_years(litres.size), [0, 1, 2, 3, 5, 8, 13])
  for at in 1..found.size {
    expect found[at].dry_hours <= found[at - 1].dry_hours
    expect found[at].dry_years <= found[at - 1].dry_years
  }
}

test "the smallest tank that meets a goal is chosen, in any order" {
  found = measure(in_millilitres(List.filled(12, SmallChange(-1))), short_years(12), [9, 1, 8, 7])
  expect smallest_tank(found, 1)?.tank == 8
  expect smallest_tank(found, 0) is none
}

test "a spell that's still going when the record ends is counted" {
  hours = 1024  // This fills the scan's lanes exactly, so no padding ends the spell.
  found = measure(List.filled(hours, Change(-1000)), short_years(hours), [4])
  longest = Spell { start: 4, end: hours }
  expect found == [Shortage { tank: 4, dry_hours: 1020, dry_spells: 1, dry_years: 255, longest }]
}
