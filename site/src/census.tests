import ./helpers { fern_of, largest, largest_with_crozier }

// There are 1, 4, 10, 22 and then 46 Es, and each one adds an L at the next unfurling.
test "FERN with EEL and REED, worked out by hand" {
  census = Census.of(fern_of("FERN EEL REED"))
  expect [Letter.l, :d, :f, :n, :e, :r].map(letter => census.leaves(letter)) == [37, 4, 1, 1, 0, 0]
  expect census.all_leaves() == 43 and census.buds == 47
}

test "a word whose letter never appears changes nothing" {
  expect Census.of(fern_of("FERN OAK")) == Census.of(fern_of("FERN"))
}

// These figures were worked out by a separate program.
test "a fern with billions of tips is counted to the last leaf" {
  census = Census.of(fern_of(largest, unfurlings: 12))
  expect census.leaves(:t) == 96_377_206 and census.leaves(:o) == 24_191_158
  expect census.all_leaves() == 358_554_352 and census.buds == 2_010_653_966
}

// It has more buds than 32 bits can count. These figures are from a separate program too.
test "a fern with a word of seven letters is counted to the last leaf" {
  census = Census.of(fern_of(largest_with_crozier, unfurlings: 12))
  expect census.leaves(:o) == 195_465_154 and census.leaves(:s) == 128_701_094
  expect census.all_leaves() == 556_758_892 and census.buds == 4_302_958_980
}
