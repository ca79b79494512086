import random
import system { FakeDisk, FakeStdin }
import ./rainfall
import ./samples { any_file, any_record, damage }

with Fs, Disk, FileInfo, FileControl = FakeDisk.new()

type Outcome = accepted(List<Shower>, Totals) | refused(Text)

fn outcome(cuts: Cuts) -> Outcome {
  (showers, totals) = read(
    "rain.csv",
    List<Shower>(),
    (edit all, _, more) => all.extend(more),
    cuts,
  ) catch e {
    return match e {
      rainfall.Error(problem) => :refused(problem.message())
      io.Error(problem) => panic("{problem}")
    }
  }

  :accepted(showers, totals)
}

// Returns the outcome, which has to be the same in parts as in order.
fn outcome_in_parts(file: [u8], opening: Size, part: Size) -> Outcome {
  io.save("rain.csv", file)
  in_parts = outcome(Cuts { smallest_file: opening, opening, part })
  expect in_parts == outcome(Cuts { smallest_file: file.size + 1, opening: 0 })
  in_parts
}

test "a good file reads the same in parts" (start: Hour, seed: Int) {
  var rng = random.new(seed)
  file = any_file(start, rng.between(1, 200), edit rng)
  expect outcome_in_parts(file, rng.below(120), rng.between(10, 900)) is :accepted(_, _)
}

test "a damaged file has the same outcome in parts" (start: Hour, seed: Int, byte: u8) {
  var rng = random.new(seed)
  var file = any_file(start, rng.between(1, 60), edit rng)
  for _ in 0..rng.between(1, 2) {
    if not file.is_empty() { damage(edit file, byte, edit rng) }
  }

  _ = outcome_in_parts(file, rng.below(120), rng.between(10, 300))
}

test "hours that skip, repeat or go back are refused wherever the parts are cut" {
  first_hour = each("2001-01-02T05", "2001-01-02T03", "2001-01-02T00", "2001-01-01T05")
  var file = "time,rain_mm\n"
  for hour in 0..4 { file.add("2001-01-02T0{hour}:00,1\n") }
  file.add("{first_hour}:00,1\n2001-01-02T06:00,1\n")
  message = "line 6: expected the hour after 2001-01-02T03:00, but found {first_hour}:00"
  for part in 1..80 { expect outcome_in_parts(file, 40, part) == :refused(message) }
}

test "the cores may finish their parts in any order" {
  var rng = random.new(1)
  start = Hour.parse("2001-01-31T09:00") else panic("that's an hour")
  file = any_file(start, 40, edit rng)
  simulate(only: [], () => { expect outcome_in_parts(file, 80, 150) is :accepted(_, _) })
}

test "a part that's longer than the buffer loses no bytes" {
  var rng = random.new(1), file = List<u8>()
  record = any_record(6000, edit rng)
  record.write(piece => file.extend(piece))
  totals = Totals { period: record.period, rain: record.showers.sum(shower => Int(shower.rain)) }
  expect outcome_in_parts(file, 256, 2 * buffer_bytes + each(0, 1))
    == :accepted(record.showers, totals)
}

test "a file that has become shorter is refused" {
  io.save("rain.csv", "time,rain_mm\n")
  expect each_piece(io.open("rain.csv"), Range { start: 0, end: 14 }, _ => {}) fails io.Error {
    reason: :busy,
    ..,
  }
}
