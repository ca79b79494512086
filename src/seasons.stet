// The months that have a daily use of their own, as they're written on the command line.
import time { Month }
import ./units { Litres }

// One month or a range of them, which may cross the new year, and the use on each of their days.
pub data Season { first: Month, last: Month, daily_use: Litres }

pub fn Season.covers(self, month: Month) -> Bool {
  if @first <= @last { @first <= month <= @last } else { month >= @first or month <= @last }
}

// What one `--season` gives, as in jun-sep=250,dec=0.
pub type SeasonList { seasons: List<Season> }

// What they all give.
pub type SeasonLists = List<SeasonList>
  where not covers_a_month_twice(it), "a month is covered twice"

fn covers_a_month_twice(lists: [SeasonList]) -> Bool {
  for month in 1..=12 {
    if lists.sum(list => list.seasons.count(season => season.covers(month))) > 1 { return true }
  }

  false
}

// Each month's daily use, from January on, if it has one of its own.
pub type MonthlyUse = [Litres?; 12]

pub const no_seasons: MonthlyUse = [none; 12]

pub fn by_month(lists: SeasonLists) -> MonthlyUse {
  var uses = no_seasons
  for season in lists.flat_map(list => list.seasons) {
    for month in 1..=12 {
      if season.covers(month) { uses[month - 1] = season.daily_use }
    }
  }

  uses
}

// Returns its first three letters, as in "Jan".
pub fn month_name(month: Month) -> Str { time.month_names[month - 1][..3] }

pub SeasonList is Shown {
  fn text(self) -> Text { @seasons.map(season => season.text()).join(",") }
}

fn Season.text(self) -> Text { "{month_name(@first)}-{month_name(@last)}={@daily_use}" }

pub SeasonList is FromText {
  misfit = "has to be months and litres up to 1000000, such as jun-sep=250,dec=0"

  fn read(text: Str) -> SeasonList? {
    var seasons = List<Season>()
    for part in text.split(',') { seasons.push(try parse_season(part)) }
    SeasonList { seasons }
  }
}

fn parse_season(text: Str) -> Season? {
  (months, some(litres)) = text.cut('=') else return none
  (first, last) = months.cut('-')
  Season {
    first: try parse_month(first),
    last: try parse_month(last else first),
    daily_use: try Litres.of(try litres.parse_digits(10)),
  }
}

fn parse_month(text: Str) -> Month? {
  for month in 1..=12 {
    if text.equals_no_case_ascii(month_name(month)) { return month }
  }

  none
}
