// Follows one tank's level through a record, a block of hours at a time.
import ./holding { Holding }
import ./rainfall { Record, block_hours }
import ./scan
import ./units { Change, Volume }

// Passes on the level at the end of each hour, for a tank that starts full.
pub fn each_block<E>(
  record: Record,
  holding: Holding,
  capacity: Volume,
  handle: fn([Volume]) fails E,
) {
  // A block is a whole number of days, so every one has the same use.
  rainless = List.filled_by(block_hours, hour => holding.change_in(hour, 0))
  var changes = copy rainless
  var levels = [Volume(0); block_hours], level = capacity
  for first in 0..record.period.hours by block_hours {
    block = record.block(first)
    for each in block.showers {
      changes[each.hour - first] = holding.change_in(each.hour, each.rain)
    }

    scan.find_levels(changes[..block.hours], level, capacity, edit levels[..block.hours])
    changes.copy_from(rainless)

    level = levels[block.hours - 1]
    handle(levels[..block.hours])
  }
}
