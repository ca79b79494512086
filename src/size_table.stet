// The report's table, which has a row for each size of tank. For speed, its cells are written
// straight into lines of spaces. size_table.tests compares that with the plain way to make it.
import ./calendar { Period, date_bytes }
import ./right_aligned { blank, put_duration, put_number, put_text }
import ./units { Shortage, Spell }

table Column | heading: Str {
  tank       | "Tank"
  dry_years  | "Dry years"
  spells     | "Spells"
  longest    | "Longest"
  from       | "From"
  dry_hours  | "Dry hours"
}

const gap = 2
const bar_width = 16

// Lists the tanks up to the first that never ran dry, since every bigger one would repeat its row.
// The shortages have to be in order of size.
pub fn text(period: Period, shortages: [Shortage]) -> Text {
  listed = shortages[..row_count(shortages)]
  most_hours = shortages.first()?.dry_hours else 0
  edges = right_edges(period, listed)
  width = edges[edges.size - 1]

  var table = List.filled(width, u8(' '))
  table.reserve((listed.size + 1) * (width + gap + bar_width + 1))
  for at, column in Column.all { _ = put_text(edit table[..edges[at]], column.heading) }
  table.push('\n')
  for row in listed {
    start = table.size
    table.grow_by(width, ' ')
    put_row(edit table[start..], edges, period, row)
    if row.dry_hours > 0 {
      // This rounds up, so that any shortage at all can be seen.
      table.grow_by(gap, ' ')
      table.grow_by((bar_width * row.dry_hours).ceil_div(most_hours), '#')
    }

    table.push('\n')
  }

  if listed.size < shortages.size { table.extend("No bigger tank ran dry either.\n") }
  table.into_text() else panic("the table is ASCII")
}

fn row_count(shortages: [Shortage]) -> Size {
  claim result <= shortages.size

  // The table never leaves out a tank that ran dry.
  claim every at in result..shortages.size { shortages[at].dry_hours == 0 }

  last_dry = shortages.find_last_where(each => each.dry_hours > 0) else -1
  min(last_dry + 2, shortages.size)
}

// Returns where each column ends in a line. It measures the widest cells by writing them, so that
// it can't leave less room than a row needs.
fn right_edges(period: Period, rows: [Shortage]) -> List<Size> {
  widest = largest_figures(rows)
  var edges = List<Size>(), start: Size = 0
  for column in Column.all {
    var space = blank
    cell_width = space.size - put_cell(edit space, column, period, widest)
    edge = start + max(column.heading.size, cell_width)
    edges.push(edge)
    start = edge + gap
  }

  edges
}

// Returns a row with the largest of each figure. A larger figure never takes less room.
fn largest_figures(rows: [Shortage]) -> Shortage {
  var most = Shortage { tank: 0, dry_hours: 0, dry_spells: 0, dry_years: 0, longest: none }
  var longest: Size = 0
  for row in rows {
    most.tank = max(most.tank, row.tank)
    most.dry_hours = max(most.dry_hours, row.dry_hours)
    most.dry_spells = max(most.dry_spells, row.dry_spells)
    most.dry_years = max(most.dry_years, row.dry_years)
    longest = max(longest, row.longest?.hours() else 0)
  }

  if longest > 0 { most.longest = Spell { start: 0, end: longest } }
  most
}

// A loop over the columns would choose each cell's case as it ran, which is slower.
inline fn put_row(edit line: [u8], edges: [Size], period: Period, row: Shortage) {
  _ = put_cell(edit line[..edges[Int(Column.tank)]], :tank, period, row)
  _ = put_cell(edit line[..edges[Int(Column.dry_years)]], :dry_years, period, row)
  _ = put_cell(edit line[..edges[Int(Column.spells)]], :spells, period, row)
  _ = put_cell(edit line[..edges[Int(Column.longest)]], :longest, period, row)
  _ = put_cell(edit line[..edges[Int(Column.from)]], :from, period, row)
  _ = put_cell(edit line[..edges[Int(Column.dry_hours)]], :dry_hours, period, row)
}

// Writes one cell at the end of `space`, and returns the index of its first byte.
inline fn put_cell(edit space: [u8], column: Column, period: Period, row: Shortage) -> Size {
  match (column, row.longest) {
    (:tank, _) => put_number(edit space, row.tank, " L")
    (:dry_years, _) => put_number(edit space, row.dry_years)
    (:spells, _) => put_number(edit space, row.dry_spells)
    (:longest, some(spell)) => put_duration(edit space, spell.hours())
    (:from, some(spell)) => put_text(edit space, period.hour(spell.start).bytes()[..date_bytes])
    (:longest | :from, none) => put_text(edit space, "-")
    (:dry_hours, _) => put_number(edit space, row.dry_hours)
  }
}
