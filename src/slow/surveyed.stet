// Runs the real Survey on a whole record that's in memory, so that a claim and the tests can set it
// beside the plain way. The program never runs this, since `size` feeds a Survey as it reads.
import ../calendar { YearCuts }
import ../holding { Holding }
import ../rainfall { Record }
import ../shortage { Survey }
import ../units { Hours, Litres, Shortage }
import ./plain_shortages { plain_measure_record }

// Returns the shortage of each of these tanks. It feeds a Survey piece by piece, as main does.
pub fn measure(
  record: Record,
  holding: Holding,
  tanks: [Litres],
  pieces: [Size] = [],
) -> List<Shortage> {
  require tanks.is_sorted()
  claim if plain_measure_record(record, holding, tanks) returns expected { result == expected }

  years = YearCuts.from(record.period.start.date)
  var survey = Survey.new(holding, record.period.start, years, tanks), at: Size = 0
  for size in pieces {
    invariant at <= record.showers.size and survey.showers == record.showers[..at]

    piece = record.showers[at..].first_items(size)
    survey.add(piece)
    at += piece.size
  }

  survey.add(record.showers[at..])
  shortages = survey.finish(Hours(record.period.hours)).list()

  shortages
}
