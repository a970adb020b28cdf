// A filing scheme chooses a folder from the digits of a member's number. It's written as that
// folder's path, with a field in braces wherever digits go, as in old/{first:2}/{first:3-4}.
import ./names { MemberNumber }

// The end of a number that digits are counted from.
type End = first | last

// Some neighboring digits, counted from 1.
type Run { end: End, from: Int, to: Int } where 1 <= from <= to

type Piece = fixed(Text) | whole_number | digits(Run)

pub type Scheme { pub readonly source: Text, pieces: List<Piece> }

pub table Mistake | message: Str {
  unpaired_brace  | "a brace isn't paired"
  unknown_field   | `a field has to look like {number}, {first:2}, {last:2} or {first:3-4}`
  bad_positions   | "digits are counted from 1, and a range has to begin with its lower position"
  bad_folder_name | "a folder's name can't be empty, . or .."
}

// Returns the digits in the order that they have in the number, or none if it's too short.
fn Run.digits_of(self, number: MemberNumber) -> Str? {
  claim (result is none) == (number.size < @to)
  claim if result is some(digits) {
    digits.size == @to - @from + 1 and every position in @from..=@to {
      match @end {
        :first => digits[position - @from] == number[position - 1]
        :last => digits[@to - position] == number[number.size - position]
      }
    }
  }

  if number.size < @to { return none }
  match @end {
    :first => number[@from - 1..@to]
    :last => number[number.size - @to..number.size - @from + 1]
  }
}

fn Piece.text_for(self, number: MemberNumber) -> Str? {
  claim match self {
    :fixed(text) => result == text
    :whole_number => result == number
    :digits(run) => result == run.digits_of(number)
  }

  match self {
    :fixed(text) => text
    :whole_number => number
    :digits(run) => run.digits_of(number)
  }
}

// Returns the folder's path below the store, where "" is the top. Returns none if the scheme needs
// a digit that the number doesn't have.
pub fn Scheme.folder_for(self, number: MemberNumber) -> Text? {
  claim (result is none) == @pieces.any(piece => piece.text_for(number) is none)
  claim if result is some(folder) { folder.bytes == spelled(@pieces, number) }

  var folder = ""
  for piece in @pieces { folder.add(try piece.text_for(number)) }

  folder
}

spec fn spelled(pieces: [Piece], number: MemberNumber) -> [u8] {
  pieces.flat_map(piece => (piece.text_for(number) else "").bytes)
}

// Returns where this scheme files the form, as a path below the store.
pub fn Scheme.path_for(self, number: MemberNumber, name: Str) -> Text? {
  claim (result is none) == (@folder_for(number) is none)
  claim if result is some(path) {
    spelling = spelled(@pieces, number)
    path.bytes == if spelling.is_empty() { name.bytes } else { spelling + ['/'] + name.bytes }
  }

  folder = try @folder_for(number)
  if folder.is_empty() { name } else { "{folder}/{name}" }
}

// Members 42 and 042 never share a folder in a scheme that has a {number} field.
pub proof fn zeros_keep_members_apart(scheme: Scheme, short: MemberNumber, long: MemberNumber) {
  require scheme.pieces.has(:whole_number), short.size < long.size

  claim if scheme.folder_for(short) is some(folder) { scheme.folder_for(long) != folder }

  longer_number_spells_more(scheme.pieces, short, long)
}

proof fn longer_number_spells_more(pieces: [Piece], short: MemberNumber, long: MemberNumber) {
  require short.size < long.size

  claim if every piece in pieces { piece.text_for(short) is not none } {
    spelled(pieces, long).size >= spelled(pieces, short).size + pieces.count_of(:whole_number)
  }

  if not pieces.is_empty() {
    longer_number_spells_more(pieces[..pieces.size - 1], short, long)
  }
}

// The scheme "." keeps every form at the top of the store.
pub fn parse(source: Str) -> Scheme {
  claim if succeeds { result.source == source }

  if source == "." { return Scheme { source, pieces: [] } }
  if source.split('/').any(name => name is "" | "." | "..") { fail Mistake.bad_folder_name }

  var pieces = List<Piece>(), rest = source
  loop {
    (text, after_brace) = rest.cut('{')
    if text.has('}') { fail Mistake.unpaired_brace }
    if not text.is_empty() { pieces.push(:fixed(text)) }
    opened = after_brace else return Scheme { source, pieces }
    (field, some(after_field)) = opened.cut('}') else fail Mistake.unpaired_brace
    pieces.push(parse_field(field))
    rest = after_field
  }
}

fn parse_field(field: Str) -> Piece {
  if field == "number" { return :whole_number }
  (word, some(positions)) = field.cut(':') else fail Mistake.unknown_field
  end = End.from_name(word) else fail Mistake.unknown_field
  (from, to) = match positions.cut('-') {
    (low, some(high)) => (parse_position(low), parse_position(high))
    (count, none) => (1, parse_position(count))
  }

  if not (1 <= from <= to) { fail Mistake.bad_positions }
  :digits(Run { end, from, to })
}

fn parse_position(text: Str) -> Int {
  position = text.parse_digits(10) else fail Mistake.unknown_field
  Int.of(position) else fail Mistake.unknown_field
}
