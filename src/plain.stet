// The plain hour-by-hour simulation of a tank that starts full. It defines the right answers, and
// the program's faster code is checked against it, so the two must share no logic.
import ./units { Change, Spell, Volume }

// The level after all of these hours.
pub spec fn final_level(changes: [Change], capacity: Volume) -> Int {
  claim 0 <= result <= capacity

  last = changes.last() else return capacity
  (final_level(changes[..changes.size - 1], capacity) + last).clamp(0, capacity)
}

// The level as this hour begins.
pub spec fn level_at(changes: [Change], capacity: Volume, hour: Int) -> Int {
  opaque

  claim 0 <= result <= capacity

  final_level(changes[..hour.clamp(0, changes.size)], capacity)
}

// The record has this hour, and the tank and the hour's rain can't meet its use.
pub spec fn is_dry(changes: [Change], capacity: Volume, hour: Int) -> Bool {
  opaque

  claim if result { 0 <= hour < changes.size and changes[hour] < 0 }

  0 <= hour < changes.size and level_at(changes, capacity, hour) + changes[hour] < 0
}

// How many of these hours want more water than there is.
pub spec fn dry_hours(changes: [Change], capacity: Volume) -> Int {
  last = changes.last() else return 0
  earlier = changes[..changes.size - 1]
  dry_hours(earlier, capacity) + if final_level(earlier, capacity) + last < 0 { 1 } else { 0 }
}

// Returns the level at the end of each hour.
pub fn levels(changes: [Change], capacity: Volume) -> List<Volume> {
  claim result.size == changes.size
  claim every hour in 0..changes.size { result[hour] == final_level(changes[..hour + 1], capacity) }
  claim every level in result { 0 <= level <= capacity }

  var found = List<Volume>(), level = capacity
  for change in changes {
    level = (level + change).clamp(0, capacity)
    found.push(level)
  }

  found
}

// These are the runs of dry hours before hour `end`, in order.
pub spec fn are_the_spells(spells: [Spell], changes: [Change], capacity: Volume, end: Int) -> Bool {
  last = spells.last() else return every hour in 0..end { not is_dry(changes, capacity, hour) }
  last.end <= end
    and (every hour in last.start - 1..end {
      is_dry(changes, capacity, hour) == (last.start <= hour < last.end)
    })
    and are_the_spells(spells[..spells.size - 1], changes, capacity, last.start)
}

// Returns the runs of hours whose use can't be met in full, in order.
pub fn dry_spells(changes: [Change], capacity: Volume) -> List<Spell> {
  claim result.sum(spell => spell.hours()) == dry_hours(changes, capacity)
  claim are_the_spells(result, changes, capacity, changes.size)

  var spells = List<Spell>(), level = capacity, start: Size = 0
  for hour, change in changes {
    invariant level == final_level(changes[..hour], capacity)
    invariant start <= hour
    invariant spells.sum(spell => spell.hours()) + hour - start
      == dry_hours(changes[..hour], capacity)
    invariant are_the_spells(spells, changes, capacity, start)
    invariant not is_dry(changes, capacity, start - 1)
    invariant every earlier in start..hour { is_dry(changes, capacity, earlier) }

    prove is_dry(changes, capacity, hour) == (level + change < 0)
    if level + change >= 0 {
      if start < hour { spells.push(Spell { start, end: hour }) }
      start = hour + 1
    }

    level = (level + change).clamp(0, capacity)
  }

  if start < changes.size { spells.push(Spell { start, end: changes.size }) }
  spells
}

// This is SPEC.md's rule about bigger tanks, for the plain simulation itself and any capacity in
// millilitres. `Survey.finish` and figures.bigger_is_never_worse say it of the figures that are
// reported, which are only for whole litres.
pub proof fn bigger_tank_is_never_drier(changes: [Change], small: Volume, big: Volume) {
  require small <= big
  claim dry_spells(changes, big).sum(spell => spell.hours())
    <= dry_spells(changes, small).sum(spell => spell.hours())

  bigger_tank_holds_more(changes, small, big)
}

pub proof fn smaller_tank_is_dry_too(changes: [Change], small: Volume, big: Volume, hour: Int) {
  require small <= big
  claim if is_dry(changes, big, hour) { is_dry(changes, small, hour) }

  if 0 <= hour < changes.size { bigger_tank_holds_more(changes[..hour], small, big) }
}

proof fn bigger_tank_holds_more(changes: [Change], small: Volume, big: Volume) {
  require small <= big
  claim final_level(changes, big) >= final_level(changes, small)
  claim dry_hours(changes, big) <= dry_hours(changes, small)

  if changes.size > 0 {
    bigger_tank_holds_more(changes[..changes.size - 1], small, big)
  }
}

pub proof fn smaller_tank_has_less_room(changes: [Change], small: Volume, big: Volume, hour: Int) {
  require small <= big, 0 <= hour <= changes.size
  claim small - level_at(changes, small, hour) <= big - level_at(changes, big, hour)

  if hour > 0 { smaller_tank_has_less_room(changes, small, big, hour - 1) }
}
