// The desk's way of filing: which files are forms, and where its software looks for each.
import ./listing { Kind }
import ./lookup { Found }
import ./names { MemberNumber, Naming }
import ./schemes { Scheme }

// The schemes are in the order that the desk's software tries them.
pub data Desk { naming: Naming, schemes: List<Scheme> }

// Returns the name and the member's number if this is a form: a regular file whose name has one.
pub fn form_at(path: Str, kind: Kind, naming: Naming) -> (Str, MemberNumber)? {
  if kind != :regular { return none }
  name = names.file_name(path)
  (name, try naming.number_in(name))
}

// Tries the form's place under each scheme that has one, in order, until `file_at` returns a file's
// path. `file_at` is given the scheme's position and the place.
pub fn Desk.look_up<E>(
  self,
  name: Str,
  number: MemberNumber,
  file_at: fn(Size, Str) -> Text? fails E,
) -> Found? {
  for at, scheme in @schemes {
    place = scheme.path_for(number, name) else continue
    if file_at(at, place) is some(path) { return Found { scheme: at, path } }
  }

  none
}
