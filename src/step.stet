// What some hours do to a tank's level. However many there are, it comes to one addition and one
// clamp, which is what lets a prefix scan find the levels.
must not panic

import ./units { Change, Volume, max_volume }

// Adds `shift` to a level, and then keeps it between `floor` and `ceiling`.
pub data Step { shift: Change, floor: Volume, ceiling: Volume }

// One hour in a tank of this capacity.
pub inline fn Step.of_hour(change: Change, capacity: Volume) -> Step {
  claim every level: Volume { result.apply(level) == (level + change).clamp(0, capacity) }

  Step { shift: change, floor: 0, ceiling: capacity }
}

pub inline fn Step.apply(self, level: Volume) -> Volume {
  min(max(level + @shift, @floor), @ceiling)
}

// Returns the one step that does this one and then `next`.
pub inline fn Step.then(self, next: Step) -> Step {
  claim every level: Volume { result.apply(level) == next.apply(@apply(level)) }

  Step {
    shift: add_changes(@shift, next.shift),
    floor: next.apply(@floor),
    ceiling: next.apply(@ceiling),
  }
}

// A change of `max_volume` fills or empties any tank from any level, so a sum can stop there.
pub inline fn add_changes(first: Change, second: Change) -> Change {
  min(max(first + second, -max_volume), max_volume)
}

// A scan may group the hours in any way.
pub proof fn grouping_does_not_matter(a: Step, b: Step, c: Step, level: Volume) {
  claim a.then(b).then(c).apply(level) == a.then(b.then(c)).apply(level)
}

// Hours that all add water, or all take it, act like one hour with their total, in every tank.
// No other proof needs this. It's here to show why draws.stet can take all the rainless hours
// between two showers as one change, whatever the tank's size.
pub proof fn like_hours_add_up(first: Change, second: Change, capacity: Volume, level: Volume) {
  require (first < 0) == (second < 0), level <= capacity
  claim Step.of_hour(add_changes(first, second), capacity).apply(level)
    == Step.of_hour(first, capacity).then(Step.of_hour(second, capacity)).apply(level)
}
