test "a path's length is counted in the bytes that the system gets" {
  byte = each("a", system.decode_file_name([0xe9]))
  expect not is_too_long(system.any_path("/{byte.repeat(4094)}"))
  expect is_too_long(system.any_path("/{byte.repeat(4095)}"))
}
