import ./samples { hour }
import ./units { max_hours }

test "an hour reads back as it's written" (written: Hour) {
  expect Hour.parse(written.text()) == written
  expect written.bytes()[..] == written.text().bytes
}

test "only a whole hour that exists is read" {
  expect hour("2001-01-31 09:00") == hour("2001-01-31T09:00")
  text = each("", "2001-01-31", "2001-02-29T00:00", "2001-01-31T24:00", "2001-01-31T09:30")
  expect Hour.parse(text) is none
}

test "hours carry into leap days and new years" {
  expect hour("2004-02-28T23:00").plus(1) == hour("2004-02-29T00:00")
  expect hour("2001-01-01T05:00").plus(8760) == hour("2002-01-01T05:00")
  expect hour("9999-12-31T23:00").plus(1) is none
}

test "years are as long as the calendar says" (date: Date, years: u16) {
  anniversary = date.plus_months(12 * (years % 5000)) else return
  expect days_in_years(date, years % 5000) == time.days_between(date, anniversary)
}

test "only the next hour follows one" (first: Hour) {
  for gap in 0..50 {
    later = first.plus(gap) else return
    expect later.follows(first) == (gap == 1)
    expect not first.follows(later)
  }
}

test "a month ends where the next hour is in another" (start: Hour, index: u16) {
  now = start.plus(index) else return
  (month, end) = start.month_at(index)
  expect month == now.date.month
  expect start.plus(end - 1) == Hour { date: now.date.year_month().last_day(), of_day: 23 }
}

test "February may have a leap day, and the calendar's last month ends too" {
  expect hour("2004-01-31T22:00").month_at(1) == (1, 2)
  expect hour("2004-01-31T22:00").month_at(2) == (2, 2 + 29 * 24)
  expect hour("2100-01-31T22:00").month_at(2) == (2, 2 + 28 * 24)
  expect hour("0000-01-01T00:00").month_at(max_hours - 1) == (12, max_hours)
}

test "years run from the first hour's anniversaries, and the last may be unfinished" {
  period = Period { start: hour("2003-12-31T23:00"), hours: 8785 }
  expect period.years() == [Year { start: 0, end: 8784 }, Year { start: 8784, end: 17_544 }]
}

test "the calendar has max_hours hours" {
  expect hour("0000-01-01T00:00").plus(max_hours - 1) == hour("9999-12-31T23:00")
}
