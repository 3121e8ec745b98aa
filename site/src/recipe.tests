import ./helpers { fern_from, fern_of }

expect write(fern_of("FERN EEL REED")) == "FERN-4-EEL-REED"

test "a fern is read back as it was written" (seed: u8, picks: List<u8>, unfurlings: Unfurlings) {
  grown = fern_from(seed, picks, unfurlings)
  expect read(write(grown)) == grown
}

test "a recipe that breaks a rule is refused" {
  expect read(each("", "FERN", "FERN-", "FERN-13", "FERN--1", "FURN-4", "FERN-4-EELS")) is none
  expect read("FERN-4-EEL-ELM") is none
  expect read("FERN-4-ASH-BEE-DEW-EEL-FIR-IVY-JAY-NUT-OAK") is none
}

test "every word reads back, both as a seed and as its letter's word" {
  for word in words.all {
    grown = Fern(word, 4, most_words).with_words([word])
    expect read(write(grown)) == grown
  }
}
