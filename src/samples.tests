// Records for the other tests.
import ./calendar { Hour, Period }
import ./rainfall { Record }
import ./units { Hours, Rain, Shower }

// `hourly` has the rain in every hour.
pub fn record_of(start: Hour, hourly: [Rain]) -> Record {
  var showers = List<Shower>()
  for hour, rain in hourly {
    if rain > 0 { showers.push(Shower { hour: Hours(hour), rain }) }
  }

  Record { period: Period { start, hours: hourly.size }, showers }
}
