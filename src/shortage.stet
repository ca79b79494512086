// Measures how often, and for how long, each size of tank runs dry.
import parallel
import ./calendar { Year }
import ./plain
import ./dry_scan { Scan }
import ./units { Change, Litres, Spell, volume_of }

pub data Shortage {
  tank: Litres,
  dry_hours: Size,
  dry_spells: Size,
  dry_years: Size,  // years that have a dry hour
  longest: Spell?,  // the earliest, if there's a tie
}

// Returns the shortage of each of these tanks, which start full.
pub fn measure(changes: [Change], years: [Year], tanks: [Litres]) -> List<Shortage> {
  tested claim result == tanks.map(tank => {
    summarize(tank, plain.dry_spells(changes, volume_of(tank)), years)
  })

  scan = Scan.new(changes)
  parallel.map(tanks, tank => summarize(tank, scan.dry_spells(volume_of(tank)), years))
}

// The spells have to be in order.
fn summarize(tank: Litres, spells: [Spell], years: [Year]) -> Shortage {
  claim result.dry_hours == spells.sum(spell => spell.hours())

  Shortage {
    tank,
    dry_hours: spells.sum(spell => spell.hours()),
    dry_spells: spells.size,
    dry_years: years.count(year => has_dry_hour(year, spells)),
    longest: spells.max_by(spell => spell.hours()),
  }
}

fn has_dry_hour(year: Year, spells: [Spell]) -> Bool {
  finished_before = spells.partition_point(spell => spell.end <= year.start)
  spells.get(finished_before) is some(spell) and spell.start < year.end
}

// Returns the smallest tank that ran dry in no more than that many years.
pub fn smallest_tank(shortages: [Shortage], max_dry_years: Size) -> Shortage? {
  claim (result is none) == shortages.all(each => each.dry_years > max_dry_years)
  claim if result is some(chosen) { shortages.has(chosen) and chosen.dry_years <= max_dry_years }
  claim if result is some(chosen) {
    every other in shortages {
      if other.tank < chosen.tank { other.dry_years > max_dry_years }
    }
  }

  shortages.filter(each => each.dry_years <= max_dry_years).min_by(each => each.tank)
}
