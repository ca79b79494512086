// Follows one tank's level through a record, a block of hours at a time.
import ./holding { Holding }
import ./plain
import ./rainfall { Record, block_hours }
import ./scan
import ./units { Change, Volume, rain_in }

// Passes on the level at the end of each hour, for a tank that starts full.
pub fn each_block<E>(
  record: Record,
  holding: Holding,
  capacity: Volume,
  handle: fn([Volume]) fails E,
) {
  spec all = holding.changes_from(record.showers, record.period.hours)

  // Each block has the plain simulation's next levels, and no block is left out.
  claim before pass_on(block, _) {
    first = block_hours * pass_on.calls.size
    block.size == min(block_hours, all.size - first)
      and are_plain_levels(all, first, capacity, block)
  }

  claim if succeeds {
    pass_on.calls.size == record.period.hours.ceil_div(block_hours)
  }

  // A block is a whole number of days, so every one has the same use.
  rainless = List.filled_by(block_hours, hour => holding.change_in(hour, 0))
  var changes = copy rainless
  var levels = [Volume(0); block_hours], level = capacity
  for first in 0..record.period.hours by block_hours {
    invariant first % block_hours == 0 and changes == rainless
    invariant level == plain.final_level(all[..min(first, all.size)], capacity)
    invariant pass_on.calls.size * block_hours == first

    block = record.block(first)
    prove every hour in 0..block_hours { changes[hour] == holding.net(first + hour, 0) } by {
      days_are_alike(holding, first / 24, hour)
    }

    for at, each in block.showers {
      invariant every hour in 0..block_hours {
        changes[hour] == holding.net(first + hour, rain_in(block.showers[..at], first + hour))
      }

      changes[each.hour - first] = holding.change_in(each.hour, each.rain)
    }

    scan.find_levels(changes[..block.hours], level, capacity, edit levels[..block.hours])
    proof follows_the_plain_levels(all, first, capacity, levels[..block.hours])
    changes.copy_from(rainless)

    level = levels[block.hours - 1]
    pass_on(levels[..block.hours], handle)
  }
}

// A claim can name this function's calls, but not `handle`'s.
inline fn pass_on<E>(block: [Volume], handle: fn([Volume]) fails E) { handle(block) }

// These are the plain simulation's levels, at the end of hour `first` and of those after it.
spec fn are_plain_levels(
  changes: [Change],
  first: Int,
  capacity: Volume,
  levels: [Volume],
) -> Bool {
  0 <= first <= changes.size - levels.size and every at, level in levels {
    level == plain.final_level(changes[..first + at + 1], capacity)
  }
}

proof fn follows_the_plain_levels(
  changes: [Change],
  first: Int,
  capacity: Volume,
  levels: [Volume],
) {
  require 0 <= first <= changes.size - levels.size
  require every at, level in levels {
    before = if at == 0 {
      plain.final_level(changes[..first], capacity)
    } else {
      Int(levels[at - 1])
    }

    level == (before + changes[first + at]).clamp(0, capacity)
  }

  claim are_plain_levels(changes, first, capacity, levels)

  if levels.size > 0 {
    follows_the_plain_levels(changes, first, capacity, levels[..levels.size - 1])
  }
}

proof fn days_are_alike(holding: Holding, days: Int, hour: Int) {
  require days >= 0, hour >= 0
  claim holding.net(24 * days + hour, 0) == holding.net(hour, 0)
}
