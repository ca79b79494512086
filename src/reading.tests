import random { Rng }
import system { FakeDisk, FakeStdin }
import ./calendar { Period }
import ./gauge { Totals }
import ./rainfall_file
import ./samples { any_file, any_record, damage, hour, written }
import ./units { Hours, Rain }

with Fs, Disk, FileInfo, FileControl = FakeDisk.new()

type Outcome = accepted(List<Shower>, Summary) | refused(Text)

fn outcome(cuts: Cuts) -> Outcome {
  (showers, summary) = read(
    "rain.csv",
    List<Shower>(),
    (edit all, _, more) => all.extend(more),
    cuts,
  ) catch e {
    return match e {
      rainfall_file.Error(problem) => :refused(problem.message())
      io.Error(problem) => panic("{problem}")
    }
  }

  :accepted(showers, summary)
}

// Returns the outcome, which has to be the same in parts as in order.
fn outcome_in_parts(file: [u8], opening: Size, part: Size) -> Outcome {
  io.save("rain.csv", file)
  in_parts = outcome(Cuts { smallest_file: opening, opening, part })
  expect in_parts == outcome(Cuts { smallest_file: file.size + 1, opening: 0 })
  in_parts
}

test "a good file reads the same in parts" (start: Hour, seed: Int) {
  var rng = random.new(seed)
  file = any_file(start, rng.between(1, 200), edit rng)
  expect outcome_in_parts(file, rng.below(120), rng.between(10, 900)) is :accepted(_, _)
}

test "a damaged file has the same outcome in parts" (start: Hour, seed: Int, byte: u8) {
  var rng = random.new(seed)
  var file = any_file(start, rng.between(1, 60), edit rng)
  for _ in 0..rng.between(1, 2) {
    if not file.is_empty() { damage(edit file, byte, edit rng) }
  }

  _ = outcome_in_parts(file, rng.below(120), rng.between(10, 300))
}

// Writes this many micrometres as millimetres, in one of the ways that a file may.
fn any_spelling(micrometres: Int, edit rng: Rng) -> Text {
  plain = "{micrometres / 1000}.{(micrometres % 1000).zero_pad(3)}"
  match rng.below(7) {
    0 => plain
    1 => "0{plain}"
    2 => "+{plain}"
    3 => "{plain}00"
    4 => "{micrometres}e-3"
    5 => "{micrometres / 100_000}.{(micrometres % 100_000).zero_pad(5)}e2"
    else => plain.without_trailing_zeros()
  }
}

test "any hour is read up to 500 mm and refused above it, however it's spelled" (seed: Int) {
  var rng = random.new(seed), file = "time,rain_mm\n"

  // The largest would look small if it were cut down to 32 bits.
  around = [500_000, 500_000, 999_900, rng.between(2000, 1_200_000), (1 << 32) + 2000][rng.below(5)]
  micrometres = around + [1, 100, 1000][rng.below(3)] * rng.between(-1, 1)
  start = hour("2001-01-31T09:00")
  (hours, ending) = (rng.between(1, 60), ["\n", "\r\n"][rng.below(2)])
  wet_hour = [0, rng.below(hours), rng.below(hours), hours - 1][rng.below(4)]
  for hour in 0..hours {
    amount: Text = if hour == wet_hour { any_spelling(micrometres, edit rng) } else { "0" }
    file.add("{start.plus(hour) else start},{amount}")
    if hour + 1 < hours or rng.below(2) == 0 { file.add(ending) }
  }

  found = outcome_in_parts(file, rng.below(min(file.size, 120)), rng.between(10, 300))
  if micrometres <= 500_000 {
    showers: List<Shower> = [Shower { hour: Hours(wet_hour), rain: Rain(micrometres) }]
    period = Period { start, hours }
    expect found
      == :accepted(showers, Summary { period, averaged: Totals { period, rain: micrometres } })
  } else {
    reason = "expected from 0 to 500 mm of rain, with at most three decimal places"
    expect found == :refused("line {wet_hour + 2}: {reason}")
  }
}

test "hours that skip, repeat or go back are refused wherever the parts are cut" {
  first_hour = each("2001-01-02T05", "2001-01-02T03", "2001-01-02T00", "2001-01-01T05")
  var file = "time,rain_mm\n"
  for hour in 0..4 { file.add("2001-01-02T0{hour}:00,1\n") }
  file.add("{first_hour}:00,1\n2001-01-02T06:00,1\n")
  message = "line 6: expected the hour after 2001-01-02T03:00, but found {first_hour}:00"
  for part in 1..80 { expect outcome_in_parts(file, 40, part) == :refused(message) }
}

test "the cores may finish their parts in any order" {
  var rng = random.new(1)
  start = hour("2001-01-31T09:00")
  file = any_file(start, 40, edit rng)
  simulate(only: [], () => { expect outcome_in_parts(file, 80, 150) is :accepted(_, _) })
}

test "a part that's longer than the buffer loses no bytes" {
  var rng = random.new(1)
  record = any_record(6000, edit rng)
  totals = Totals { period: record.period, rain: record.showers.sum(shower => Int(shower.rain)) }
  expect outcome_in_parts(written(record), 256, 2 * buffer_bytes + each(0, 1))
    == :accepted(record.showers, Summary { period: record.period, averaged: totals })
}

test "a file that has become shorter is refused" {
  io.save("rain.csv", "time,rain_mm\n")
  expect each_piece(io.open("rain.csv"), ByteRange { start: 0, end: 14 }, _ => {}) fails io.Error {
    reason: :busy,
    ..,
  }
}
