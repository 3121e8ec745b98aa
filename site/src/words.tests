test "every letter has six different words" (letter: Letter) {
  expect Set.of(starting_with(letter).map(word => word.spelling())).size == 6
}

expect starting_with(:r).map(word => word.spelling())
  == ["RAIN", "REED", "REEL", "RILL", "ROOT", "RIVER"]

expect named("EEL").letters == [Letter.e, Letter.e, Letter.l]
expect find("EELS") is none and find("") is none
