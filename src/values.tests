test "a name with nothing to see is blank" {
  expect Name.of(each("", " ", "\u{0}", "\u{a0}", "\u{200b}", "\u{200e}", "\u{ad} \u{3164}"))
    is none
}
