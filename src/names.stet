// Finds the member's number in a form's file name.

// A number is text, never an integer: 0042 and 42 are different members.
pub type MemberNumber = Text where it.size > 0 and it.bytes.all(byte => byte.is_digit())

// How the desk names its forms: the prefix, then the member's number, and then anything.
pub data Naming {
  prefix: Text = "",
  digit_counts: List<Int> = [],  // If this is empty, a number may have any length.
}

// Whether the name has the prefix, and then exactly this many digits.
spec fn Naming.has_digits(self, name: Str, count: Int) -> Bool {
  end = @prefix.size + count
  count > 0
    and end <= name.size
    and name.starts_with(@prefix)
    and (every at in @prefix.size..end { name[at].is_digit() })
    and (end == name.size or not name[end].is_digit())
}

// Returns none if the name isn't a form's.
pub fn Naming.number_in(self, name: Str) -> MemberNumber? {
  // The number starts right after the prefix and takes every digit, so no zero is dropped.
  claim if result is some(number) {
    @has_digits(name, number.size)
      and number.bytes == name.bytes[@prefix.size..@prefix.size + number.size]
  }

  claim every count: Int {
    if @has_digits(name, count) {
      (result is not none) == (@digit_counts.is_empty() or @digit_counts.has(count))
    }
  }

  number = try @digits_in(name)
  if @digit_counts.is_empty() or @digit_counts.has(number.size) { number } else { none }
}

// Returns the number that the name would have if any length were allowed.
pub fn Naming.digits_in(self, name: Str) -> MemberNumber? {
  rest = try name.strip_prefix(@prefix)
  count = rest.bytes.find_where(byte => not byte.is_digit()) else rest.size
  MemberNumber.of(rest[..count])
}

pub fn file_name(path: Str) -> Str {
  // It's all that follows the last slash, so it begins with the same zeros as on the disk.
  claim path.ends_with(result) and not result.has('/')
  claim result == path or path[path.size - result.size - 1] == '/'

  path.cut_last('/').1 else path
}

expect file_name("00/12/0012.pdf") == "0012.pdf"
expect file_name("0012.pdf") == "0012.pdf"

// The top of the store is "".
pub fn parent_folder(path: Str) -> Str { path[..path.find_last('/') else 0] }

expect parent_folder("00/12/34") == "00/12"
expect parent_folder("00") == ""
