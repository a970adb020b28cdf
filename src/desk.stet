// The desk's way of filing.
import ./listing { Kind }
import ./names { MemberNumber, Naming }
import ./schemes { Scheme }

// The schemes are in the order that the desk's software tries them.
pub data Desk { naming: Naming, schemes: List<Scheme> }

// Returns the name and the member's number if this is a form: a regular file whose name has one.
pub fn form_at(path: Str, kind: Kind, naming: Naming) -> (Str, MemberNumber)? {
  if kind != :regular { return none }
  name = names.file_name(path)
  (name, try naming.number_in(name))
}
