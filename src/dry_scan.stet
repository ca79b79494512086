// Finds a tank's dry spells with a parallel prefix scan, in vector instructions.
//
// The record is cut into one stretch of hours for each vector lane. Then, in all lanes at once:
// 1. Each stretch's hours are composed into a single step.
// 2. A prefix scan over those steps gives the level at which each stretch starts.
// 3. Each stretch is run from that level, so that every pass yields 32 hours' levels.
//
// Scanning neighboring hours within a vector takes over twice the instructions, and measured four
// times slower.
import ./step { Step, add_changes }
import ./units { Change, Spell, Volume }

// This is four AVX2 vectors, which keeps the processor busy while each waits for its last result.
const lanes = 32

// Dry hours are noted as the bits of a u32, so a stretch is a whole number of these.
const word_hours = 32

type Row = [Change; lanes]

// A record's changes, laid out for the scan. The layout is the same for every size of tank.
pub type Scan {
  // `rows[i][lane]` is hour i of that lane's stretch. After the record's end come zeros, which
  // change no level and are never dry.
  rows: List<Row>,

  // The same stretches, with each run of gains or of losses added up. Most hours have no rain, so
  // there are far fewer of these to compose.
  runs: List<Row>,
}

pub fn Scan.new(changes: [Change]) -> Scan {
  stretch_hours = changes.size.ceil_div(lanes).round_up(word_hours)
  var rows = List.filled(stretch_hours, [Change(0); lanes]), runs = List<Row>()
  for lane in 0..lanes {
    start = min(lane * stretch_hours, changes.size)
    stretch = changes[start..min(start + stretch_hours, changes.size)]
    fill_lane(edit rows, lane, stretch)
    fill_lane(edit runs, lane, add_up_runs(stretch))
  }

  Scan { rows, runs }
}

fn fill_lane(edit rows: List<Row>, lane: Size, changes: [Change]) {
  require lane < lanes

  rows.grow_to(changes.size, [Change(0); lanes])
  for at, change in changes { rows[at][lane] = change }
}

// `step.like_hours_add_up` shows that this keeps the level at the end.
fn add_up_runs(changes: [Change]) -> List<Change> {
  var totals = List<Change>(), total: Change = 0
  for change in changes {
    if (change < 0) != (total < 0) {
      totals.push(total)
      total = 0
    }

    total = add_changes(total, change)
  }

  totals.push(total)
  totals
}

// A step for each lane, with each field in vectors of its own.
type Steps { shift: Row, floor: [Volume; lanes], ceiling: [Volume; lanes] }

inline fn Steps.unchanged(capacity: Volume) -> Steps {
  Steps { shift: [0; lanes], floor: [0; lanes], ceiling: [capacity; lanes] }
}

inline fn Steps.get(self, lane: Size) -> Step {
  Step { shift: @shift[lane], floor: @floor[lane], ceiling: @ceiling[lane] }
}

inline fn Steps.set(edit self, lane: Size, step: Step) {
  @shift[lane] = step.shift
  @floor[lane] = step.floor
  @ceiling[lane] = step.ceiling
}

// Moves each step `distance` lanes up, and fills the lanes below with steps that do nothing.
inline fn Steps.moved_up(self, distance: Size, capacity: Volume) -> Steps {
  var moved = Steps.unchanged(capacity)
  for lane in distance..lanes { moved.set(lane, @get(lane - distance)) }
  moved
}

// Returns the level at the start of each stretch, for a tank that starts the first one full.
simd fn starting_levels(runs: [Row], capacity: Volume) -> [Volume; lanes] {
  var stretches = Steps.unchanged(capacity)
  for row in runs {
    for lane in 0..lanes {
      stretches.set(lane, stretches.get(lane).then(Step.of_hour(row[lane], capacity)))
    }
  }

  // Each lane starts with the stretch just before its own, and every round doubles how many it has.
  var before = stretches.moved_up(1, capacity)
  for distance in [1, 2, 4, 8, 16] {
    earlier = before.moved_up(distance, capacity)
    for lane in 0..lanes { before.set(lane, earlier.get(lane).then(before.get(lane))) }
  }

  var starts = [Volume(0); lanes]
  for lane in 0..lanes { starts[lane] = before.get(lane).apply(capacity) }
  starts
}

// Returns a bit for each hour, which is set if the hour is dry. A word's lowest bit is its first.
simd fn dry_words(rows: [Row], starts: [Volume; lanes], capacity: Volume) -> List<[u32; lanes]> {
  var words = List<[u32; lanes]>(), level = starts
  words.reserve(rows.size / word_hours)
  for block in rows.chunks(word_hours) {
    var dry = [u32(0); lanes]
    for row in block {
      for lane in 0..lanes {
        sign_bit = u32.wrap(level[lane] + row[lane]) & 0x8000_0000
        dry[lane] = (dry[lane] >> 1) | sign_bit
        level[lane] = Step.of_hour(row[lane], capacity).apply(level[lane])
      }
    }

    words.push(dry)
  }

  words
}

// Returns the runs of hours whose use can't be met in full, for a tank that starts full.
pub fn Scan.dry_spells(self, capacity: Volume) -> List<Spell> {
  words = dry_words(@rows, starting_levels(@runs, capacity), capacity)
  var spells = List<Spell>(), first_hour: Size = 0, start: Size = 0, was_dry: u32 = 0
  for lane in 0..lanes {
    for row in words {
      dry = row[lane]

      // A spell starts or ends at each hour that differs from the one before it.
      var edges = dry ^ ((dry <<% 1) | was_dry)
      while edges != 0 {
        bit = edges.trailing_zeros()
        hour = first_hour + bit
        if ((dry >> bit) & 1) == 1 { start = hour } else { spells.push(Spell { start, end: hour }) }
        edges &= edges - 1
      }

      was_dry = dry >> (word_hours - 1)
      first_hour += word_hours
    }
  }

  if was_dry == 1 { spells.push(Spell { start, end: first_hour }) }
  spells
}
