// Finds a tank's levels with a parallel prefix scan, in vector instructions.
//
// Each lane of a vector starts with one hour's step. In four rounds it's composed with the steps of
// all the lanes before it, and so one vector yields 16 hours' levels from the level before them.
import ./step { Step }
import ./units { Change, Volume }

// This is one AVX-512 vector, or two for AVX2.
const lanes = 16

// A step for each lane, with each field in a vector of its own.
type Steps { shift: [Change; lanes], floor: [Volume; lanes], ceiling: [Volume; lanes] }

inline fn Steps.unchanged(capacity: Volume) -> Steps {
  Steps { shift: [0; lanes], floor: [0; lanes], ceiling: [capacity; lanes] }
}

inline fn Steps.get(self, lane: Size) -> Step {
  Step { shift: @shift[lane], floor: @floor[lane], ceiling: @ceiling[lane] }
}

inline fn Steps.set(edit self, lane: Size, step: Step) {
  @shift[lane] = step.shift
  @floor[lane] = step.floor
  @ceiling[lane] = step.ceiling
}

// One round of the scan, which puts the step from `distance` lanes back before each lane's own.
inline fn Steps.reach_back(
  edit self,
  distance: Size,
  capacity: Volume,
  path: ProofOnly<List<Volume>>,
) {
  proved require distance <= lanes and @spans(distance, path) and path[0] <= capacity
  claim @spans(2 * distance, path)

  var earlier = Steps.unchanged(capacity)
  for lane in 0..lanes {
    // The remainder only keeps an unused index in range, so that the loop becomes one shuffle.
    step = @get((lane + lanes - distance) % lanes)
    earlier.set(lane, if lane >= distance { step } else { Step.of_hour(0, capacity) })
  }

  for lane in 0..lanes { @set(lane, earlier.get(lane).then(@get(lane))) }
}

// The level after that many of the changes, taken one at a time.
spec fn level_after(changes: [Change], start: Volume, capacity: Volume, hours: Int) -> Volume {
  require 0 <= hours <= changes.size, start <= capacity
  claim result <= capacity

  if hours == 0 { return start }
  Volume((level_after(changes, start, capacity, hours - 1) + changes[hours - 1]).clamp(0, capacity))
}

// Each lane's step leads to the level after its hour, from `span` hours earlier or else from the
// vector's start. `path` has the level before the vector, and then after each of its hours.
spec fn Steps.spans(self, span: Int, path: [Volume]) -> Bool {
  span > 0 and path.size == lanes + 1 and every lane in 0..lanes {
    @get(lane).apply(path[max(lane + 1 - span, 0)]) == path[lane + 1]
  }
}

// Fills `found` with the level after each change, for a tank that holds `start` before the first.
pub simd fn find_levels(changes: [Change], start: Volume, capacity: Volume, edit found: [Volume]) {
  require found.size == changes.size, start <= capacity
  claim every hour in 0..changes.size {
    found[hour]
      == (changes[hour] + if hour == 0 { start } else { found[hour - 1] }).clamp(0, capacity)
  }

  var level = start, at: Size = 0
  while at + lanes <= changes.size {
    // The vectors so far have given the same levels as taking the hours one at a time.
    invariant every hour in 0..at {
      found[hour] == level_after(changes, start, capacity, hour + 1)
    }

    invariant at <= changes.size and level == level_after(changes, start, capacity, at)

    spec path =
      range_list(0, lanes + 1).map(lane => level_after(changes, start, capacity, at + lane))
    var steps = Steps.unchanged(capacity)
    for lane in 0..lanes { steps.set(lane, Step.of_hour(changes[at + lane], capacity)) }
    steps.reach_back(1, capacity, proof_only(path))
    steps.reach_back(2, capacity, proof_only(path))
    steps.reach_back(4, capacity, proof_only(path))
    steps.reach_back(8, capacity, proof_only(path))

    var levels = [Volume(0); lanes]
    for lane in 0..lanes { levels[lane] = steps.get(lane).apply(level) }
    prove every lane in 0..lanes {
      levels[lane] == level_after(changes, start, capacity, at + lane + 1)
    }

    for lane in 0..lanes { found[at + lane] = levels[lane] }
    level = levels[lanes - 1]
    at += lanes
  }

  for hour in at..changes.size {
    invariant level == level_after(changes, start, capacity, hour)
    invariant every done in 0..hour {
      found[done] == level_after(changes, start, capacity, done + 1)
    }

    level = Step.of_hour(changes[hour], capacity).apply(level)
    found[hour] = level
  }
}
