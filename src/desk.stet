// The desk's way of filing.
import ./names { Naming }
import ./schemes { Scheme }

// The schemes are in the order that the desk's software tries them.
pub data Desk { naming: Naming, schemes: List<Scheme> }
