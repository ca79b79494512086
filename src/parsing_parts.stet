// Lets each part of a large file be parsed by itself, and then joined to what came before it.
part of parsing

// Some of a file's bytes, which are parsed without waiting for the ones before them.
pub type Part {
  size: Size = 0,

  // The bytes up to and including the first LF, which end a line that may have begun earlier.
  head: List<u8> = [],

  // This reads the rest. It's none once that has proved bad, or if the record's start wasn't known.
  rest: Parser?,

  pub readonly bytes: ProofOnly<List<u8>> = proof_only([]),
}
  claim @size == @bytes.size and @head.is_prefix_of(@bytes)
  claim @head.last() == '\n' or @head.size == @size
  claim if @rest is some(rest) { rest.gauge.showers.is_empty() }
  claim if @rest is some(rest) {
    rest.start is some(start)
      and rest.contents() == Contents.midway(start).after(@bytes[@head.size..])
  }

// Returns an empty part, for bytes anywhere later in this file.
pub fn Parser.new_part(self) -> Part {
  claim result.bytes.is_empty()

  if @start is none { return Part { rest: none } }
  Part { rest: Parser { line_number: 1, has_header: true, start: @start, page: @page } }
}

pub fn Part.add(edit self, piece: [u8]) {
  claim @bytes == old @bytes + piece

  spec earlier = @bytes[@head.size..]
  @bytes = proof_only(@bytes + piece)
  @size += piece.size
  head_size = if @head.last() == '\n' { 0 } else { min(piece.find_or_end('\n') + 1, piece.size) }
  @head.extend(piece[..head_size])
  edit rest = @rest else return
  proof if rest.start is some(start) {
    file_rules.in_two_pieces(Contents.midway(start), earlier, piece[head_size..])
    file_rules.a_part_keeps_its_start(start, earlier + piece[head_size..])
  }

  // Room for a shower in every line of the first piece is usually enough for the whole part.
  if @size == piece.size {
    rest.showers.reserve(piece.size / "2001-01-31T09:00,1\n".size)
  }

  // `join` leaves a bad part to be read again, since only then is the line's number known.
  rest.add_lines(piece[head_size..]) catch _ { @rest = none }
}

// Takes the part that comes next in the file, and returns how many of its bytes that has dealt
// with. If it's not all of them, the others have to be passed to `add`.
pub fn Parser.join(edit self, part: Part, handle: fn(Hour, [Shower])) -> Size {
  spec before = old @contents()

  // It makes no difference that the part was parsed apart.
  claim if succeeds {
    result <= part.bytes.size
      and @contents() == before.after(part.bytes[..result])
      and @gauge.showers == @contents().showers
  }

  claim if fails error {
    before.after(part.bytes).is_refused and error.is_for(before.after(part.bytes))
  }

  spec tail = part.bytes[part.head.size..]
  prove part.bytes == part.head + tail and part.bytes[..part.head.size] == part.head
  proof file_rules.in_two_pieces(before, part.head, tail)
  @add(part.head, handle)
  rest = part.rest else return part.head.size
  (some(start), some(so_far), some(later)) =
    (@start, @progress, rest.progress) else return part.head.size
  if rest.start != start or rest.first_index != so_far.hours { return part.head.size }

  proof {
    unfold Contents.midway(start).after(tail)
    file_rules.nothing_is_unfinished(before, part.head)
    file_rules.a_part_fits(@contents(), start, tail)
    file_rules.showers_stay_in_order(@contents(), tail)
  }

  pass(edit @gauge, start, rest.showers, handle)
  @line_number += rest.line_number - 1
  (@progress, @unfinished) = (later, rest.unfinished)
  part.size
}
