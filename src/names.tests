test "the number is the digits that begin the name, zeros and all" {
  expect Naming {}.number_in("0012345-w4-2019.pdf") == "0012345"
  expect Naming {}.number_in("000") == "000"
  expect Naming {}.number_in("7é.tif") == "7"
}

test "a number may be too long for any integer" {
  digits = "09".repeat(100)
  expect Naming {}.number_in("{digits}.pdf") == digits
}

test "other names have no number" {
  expect Naming {}.number_in(each("", "Thumbs.db", ".0042.pdf", " 42", "-42", "+42", "٤٢")) is none
}

test "a prefix has to match exactly" {
  naming = Naming { prefix: "M-" }
  expect naming.number_in("M-0042.pdf") == "0042"
  expect naming.number_in(each("0042.pdf", "m-0042.pdf", "M-.pdf", "M")) is none
}

test "a number of the wrong length isn't padded or cut to fit" {
  naming = Naming { digit_counts: [4, 6] }
  expect naming.number_in("0042.pdf") == "0042"
  expect naming.number_in("000042.pdf") == "000042"
  expect naming.number_in(each("42.pdf", "00042.pdf", "0000042.pdf")) is none
}
