test "every letter has six different words" (letter: Letter) {
  expect Set.of(starting_with(letter).map(word => word.spelling())).size == 6
}

expect starting_with(:r).map(word => word.spelling())
  == ["RAIN", "REED", "REEL", "RILL", "ROOT", "RIVER"]

expect named("EEL").letters == [Letter.e, Letter.e, Letter.l]
expect find("EELS") is none and find("") is none

const pinned: Str = embed "golden/words.txt"

// A saved fern or a link can't be read once one of its words has left the list.
test "every word that a player could ever choose is still in the list" {
  expect pinned.words().list().size == 156
  for spelling in pinned.words() { expect find(spelling)?.spelling() == spelling }
}
