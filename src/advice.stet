// Picks the tank to suggest for each goal.
import ./units { Shortage }

// How often a tank may run dry.
pub type Goal = one_year_in(YearCount) | never_dry

pub type YearCount = Size where it > 0

const goals: List<Goal> = [
  :one_year_in(2),
  :one_year_in(5),
  :one_year_in(10),
  :one_year_in(20),
  :never_dry,
]

// Only whole years earn a dry one, so a few extra days of record can't make a tank look better.
spec fn Goal.is_met(self, shortage: Shortage, whole_years: Size) -> Bool {
  match self {
    :one_year_in(years) => shortage.dry_years * years <= whole_years
    :never_dry => shortage.dry_years == 0
  }
}

pub data Pick { goal: Goal, chosen: Shortage? }

// It has the smallest of these tanks that meets its goal, or none if none does.
spec fn Pick.is_right(self, shortages: [Shortage], whole_years: Size) -> Bool {
  chosen = @chosen else return every other in shortages { not @goal.is_met(other, whole_years) }
  shortages.has(chosen) and @goal.is_met(chosen, whole_years) and every other in shortages {
    if other.tank < chosen.tank { not @goal.is_met(other, whole_years) }
  }
}

// Leaves out a goal that the record is too short to judge.
pub fn picks(shortages: [Shortage], whole_years: Size) -> List<Pick> {
  claim every pick in result { pick.is_right(shortages, whole_years) }
  claim every goal in goals {
    result.any(pick => pick.goal == goal)
      == not (goal is :one_year_in(years) and whole_years < years)
  }

  goals.filter_map(goal => Pick {
    goal,
    chosen: smallest_tank(shortages, try goal.allowance(whole_years)),
  })
}

// Returns how many dry years meet this goal, or none if the record is too short to judge it.
fn Goal.allowance(self, whole_years: Size) -> Size? {
  claim if result is some(allowed) {
    every shortage: Shortage {
      @is_met(shortage, whole_years) == (shortage.dry_years <= allowed)
    }
  }

  match self {
    :one_year_in(years) => if years <= whole_years { whole_years / years } else { none }
    :never_dry => 0
  }
}

// Returns the smallest tank that ran dry in no more than that many years.
pub fn smallest_tank(shortages: [Shortage], max_dry_years: Size) -> Shortage? {
  claim (result is none) == shortages.all(each => each.dry_years > max_dry_years)
  claim if result is some(chosen) { shortages.has(chosen) and chosen.dry_years <= max_dry_years }
  claim if result is some(chosen) {
    every other in shortages {
      if other.tank < chosen.tank { other.dry_years > max_dry_years }
    }
  }

  shortages.filter(each => each.dry_years <= max_dry_years).min_by(each => each.tank)
}
