// Follows one tank's level through a record, a block of hours at a time.
import ./calendar { Hour }
import ./holding {
  Carry, Holding, an_hour_passes_on_its_carry, hour_use, nothing_is_caught_without_rain, use_in,
}
import ./plain
import ./rainfall { Record, block_hours }
import ./scan
import ./units { Change, Hours, Litres, Volume, max_volume, rain_in }

// Passes on the level at the end of each hour, for a tank that starts full.
pub fn each_block<E>(
  record: Record,
  holding: Holding,
  capacity: Volume,
  handle: fn([Volume]) fails E,
) {
  spec all = holding.changes_from(record.period.start, record.showers, record.period.hours)

  // Each block has the plain simulation's next levels, and no block is left out.
  claim before pass_on(block, _) {
    first = block_hours * pass_on.calls.size
    block.size == min(block_hours, all.size - first)
      and are_plain_levels(all, first, capacity, block)
  }

  claim if succeeds {
    pass_on.calls.size == record.period.hours.ceil_div(block_hours)
  }

  var changes = [Change(0); block_hours], levels = [Volume(0); block_hours], level = capacity
  var carry: Carry = 0
  for first in 0..record.period.hours by block_hours {
    // Each block starts from the plain simulation's level.
    invariant level == plain.final_level(all[..min(first, all.size)], capacity)
    invariant pass_on.calls.size * block_hours == first

    hours = min(block_hours, record.period.hours - first)
    fill_block(record, holding, first, edit carry, edit changes[..hours])
    scan.find_levels(changes[..hours], level, capacity, edit levels[..hours])
    proof follows_the_plain_levels(all, first, capacity, level, changes[..hours], levels[..hours])

    level = levels[hours - 1]
    pass_on(levels[..hours], handle)
  }
}

// Writes the changes of the block that starts with this hour.
fn fill_block(
  record: Record,
  holding: Holding,
  first: Size,
  edit carry: Carry,
  edit changes: [Change],
) {
  spec all = holding.changes_from(record.period.start, record.showers, record.period.hours)

  require changes.size == min(block_hours, record.period.hours - first)
  proved require carry == holding.carry_at(record.showers, first)
  claim changes == all[first..first + changes.size]
  claim carry == holding.carry_at(record.showers, first + changes.size)

  (start, block) = (record.period.start, record.block(first))
  fill_rainless(holding, start, first, edit changes)
  spec var done = first
  for each in block.showers {
    // The hours before `done` have their rain, and the others have none yet.
    invariant first <= done <= first + changes.size
      and carry == holding.carry_at(record.showers, done)
    invariant every hour in 0..changes.size {
      changes[hour]
        == if first + hour < done { all[first + hour] } else { holding.net(start, first + hour, 0) }
    }

    proof nothing_is_caught_without_rain(holding, record.showers, done, each.hour)
    proof an_hour_passes_on_its_carry(holding, record.showers, each.hour)
    edit change = changes[each.hour - first]
    change = Change(min(change + holding.collect(each.rain, edit carry), max_volume))
    spec done = each.hour + 1
  }

  proof nothing_is_caught_without_rain(holding, record.showers, done, first + changes.size)
}

// Writes the changes that the record's hours from `first` on would have, if it didn't rain.
fn fill_rainless(holding: Holding, start: Hour, first: Size, edit changes: [Change]) {
  claim every at, change in changes { change == holding.net(start, first + at, 0) }

  var done: Size = 0
  while done < changes.size {
    steady = holding.use_from(start, Hours(first + done))
    end = min(steady.end - first, changes.size)
    fill_steadily(steady.daily_use, first + done, edit changes[done..end])
    done = end
  }
}

// Every day is alike, so this works out the first, and then doubles what it has.
fn fill_steadily(daily_use: Litres, first: Size, edit changes: [Change]) {
  claim every at, change in changes { change == -hour_use(daily_use, first + at) }

  var done = min(24, changes.size)
  for at in 0..done { changes[at] = Change(-use_in(daily_use, first + at)) }
  while done < changes.size {
    invariant 0 <= done <= changes.size and (done % 24 == 0 or done == changes.size)

    count = min(done, changes.size - done)
    prove every at in done..done + count {
      hour_use(daily_use, first + at) == hour_use(daily_use, first + at - done)
    } by {
      days_are_alike(daily_use, done / 24, first + at - done)
    }

    changes[done..][..count].copy_from(changes[..done][..count])
    done += count
  }
}

// A claim can name this function's calls, but not `handle`'s.
inline fn pass_on<E>(block: [Volume], handle: fn([Volume]) fails E) { handle(block) }

// These are the plain simulation's levels, at the end of hour `first` and of those after it.
spec fn are_plain_levels(
  changes: [Change],
  first: Int,
  capacity: Volume,
  levels: [Volume],
) -> Bool {
  0 <= first <= changes.size - levels.size and every at, level in levels {
    level == plain.final_level(changes[..first + at + 1], capacity)
  }
}

proof fn follows_the_plain_levels(
  all: [Change],
  first: Int,
  capacity: Volume,
  start: Volume,
  changes: [Change],
  levels: [Volume],
) {
  require 0 <= first <= all.size - levels.size, changes.size == levels.size
  require start == plain.final_level(all[..first], capacity)
  require changes == all[first..first + changes.size]
  require every hour in 0..changes.size {
    levels[hour]
      == (changes[hour] + if hour == 0 { start } else { levels[hour - 1] }).clamp(0, capacity)
  }

  claim are_plain_levels(all, first, capacity, levels)

  if levels.size > 0 {
    last = levels.size - 1
    follows_the_plain_levels(all, first, capacity, start, changes[..last], levels[..last])
  }
}

proof fn days_are_alike(daily_use: Litres, days: Int, hour: Int) {
  require days >= 0, hour >= 0
  claim hour_use(daily_use, 24 * days + hour) == hour_use(daily_use, hour)
}
