// Reads a rainfall file, or standard input, and passes on its showers in order. The parts of a
// large file are parsed on all cores, while those before them are being dealt with.
import cores
import io
import ./calendar { Hour }
import ./parsing { Parser, Part }
import ./rainfall { Summary }
import ./units { Shower }

// How a file is cut up, in bytes. Tests use small sizes.
pub data Cuts {
  // A smaller file is read sooner than threads can be started.
  smallest_file: Size = 3 << 20,

  // This much is read first, to learn when the record starts and how its lines are spelled.
  opening: Size = 256,
  part: Size = 512 << 10,
} where opening <= smallest_file and part > 0

const buffer_bytes = 32 << 10

type Reading<S> { parser: Parser, state: S }

// Reads standard input if there's no path. `handle` gets the record's first hour too. If the file
// turns out to be bad, it may have had some showers already.
pub fn read<S: Owned>(
  path: Path?,
  take state: S,
  handle: concurrent fn(edit S, Hour, [Shower]),
  cuts: Cuts = Cuts {},
) -> (S, Summary) {
  var reading = Reading { parser: Parser.new(), state }
  if path is some(named) {
    file = io.open(named)
    stat = file.stat()
    if stat.kind is :file and stat.size >= cuts.smallest_file {
      reading = read_parts(reading, file, Size(stat.size), handle, cuts)
    } else {
      reading.add_all(file.reader(), handle)
    }
  } else {
    reading.add_all(io.stdin(), handle)
  }

  var last_state = take reading.state
  summary =
    (take reading.parser).finish((start, showers) => handle(edit last_state, start, showers))
  (last_state, summary)
}

fn Reading.add<S>(edit self, piece: [u8], handle: fn(edit S, Hour, [Shower])) {
  @parser.add(piece, (start, showers) => handle(edit @state, start, showers))
}

fn Reading.add_all<S>(edit self, take input: io.Reader, handle: fn(edit S, Hour, [Shower])) {
  while input.fill(1) > 0 {
    @add(input.buffered(), handle)
    input.skip(input.buffered().size)
  }
}

data ByteRange { start: Size, end: Size }

fn read_parts<S: Owned>(
  take reading: Reading<S>,
  file: io.File,
  size: Size,
  handle: concurrent fn(edit S, Hour, [Shower]),
  cuts: Cuts,
) -> Reading<S> {
  each_piece(file, ByteRange { start: 0, end: cuts.opening }, piece => reading.add(piece, handle))
  blank_part = reading.parser.new_part()
  ranges = List.filled_by((size - cuts.opening).ceil_div(cuts.part), index => {
    start = cuts.opening + index * cuts.part
    ByteRange { start, end: min(start + cuts.part, size) }
  })

  cores.fold(
    ranges,
    :in_order,
    reading,
    range => {
      var part = copy blank_part
      each_piece(file, range, piece => part.add(piece))
      (range, part)
    },
    (edit so_far, take done) => {
      (range, part) = take done
      joined =
        so_far.parser.join(part, (start, showers) => handle(edit so_far.state, start, showers))

      // Reading the rest in order finds what's wrong with it, and on which line.
      rest = ByteRange { start: range.start + joined, end: range.end }
      if rest.start < rest.end { each_piece(file, rest, piece => so_far.add(piece, handle)) }
    },
  )
}

// Like an `io.Reader`, this fails if the file has become shorter.
fn each_piece<E>(file: io.File, range: ByteRange, add: fn([u8]) fails E | io.Error) {
  var buffer = List.filled(min(buffer_bytes, range.end - range.start), u8(0))
  for at in range.start..range.end by buffer_bytes {
    edit piece = buffer[..min(buffer_bytes, range.end - at)]
    if file.read_at(at, edit piece) < piece.size { fail file.error(:busy) }
    add(piece)
  }
}
