import system

// Makes a file's name safe to print as one field of one line. Each byte of a backslash, a control
// character or invalid UTF-8 becomes \xhh, so different names never print the same.
pub fn escape(name: Str) -> Text {
  var escaped = ""
  for char in name.chars {
    if char == '\\' or char.is_unsafe_to_print() {
      for byte in system.raw_name_bytes("{char}") { escaped.add("\\x{byte.hex(2)}") }
    } else {
      escaped.push_char(char)
    }
  }

  escaped
}

expect escape("00/0042 déclaration.pdf") == "00/0042 déclaration.pdf"
expect escape("a\tb\n\\x09") == `a\x09b\x0a\x5cx09`
expect escape(system.decode_file_name([0x34, 0xe9])) == `4\xe9`
