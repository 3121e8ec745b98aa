test "each letter has its six or seven different words, by length and then alphabetically" {
  for letter in Letter.all {
    offered = starting_with(letter).map(word => word.spelling())
    expect offered.size == if "ABCPRS".contains(letter.capital()) { 7 } else { 6 }
    expect Set.of(offered).size == offered.size
    expect offered == offered.sorted().sorted_by(spelling => spelling.size)
  }
}

expect starting_with(:r).map(word => word.spelling())
  == ["RAIN", "REED", "REEL", "RILL", "ROOT", "RIVER", "RACHIS"]

expect named("EEL").letters == [Letter.e, Letter.e, Letter.l]
expect find("EELS") is none and find("") is none

const pinned: Str = embed "golden/words.txt"

// A saved fern or a link can't be read once one of its words has left the list.
test "every word that a player could ever choose is still in the list" {
  expect pinned.words().list().size == 162
  for spelling in pinned.words() { expect find(spelling)?.spelling() == spelling }
}
