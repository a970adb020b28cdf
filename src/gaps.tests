test "a folder that changed is one place, though it couldn't be read either" {
  gaps: List<Gap> = [
    :unreadable(io.Error { path: "/store/42", reason: :denied }),
    :unreadable(io.Error { path: "/store/43", reason: :denied }),
    :changed("/store/42"),
  ]
  expect warnings_for(gaps).keys()
    == ["couldn't read \"/store/43\": access is denied", "/store/42 changed during the run"]
}
