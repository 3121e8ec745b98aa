import ./helpers { fern_of }

test "a second word for a letter takes the place of the first" {
  var fern = fern_of("FERN REED EEL", allowance: 2)
  expect fern.assign(words.named("RILL"))
  expect fern == fern_of("FERN RILL EEL", allowance: 2)
  expect fern.word_for(:r) == words.named("RILL") and fern.word_for(:n) is none
}

test "a word beyond the allowance is refused until another is taken back" {
  var fern = fern_of("FERN REED EEL", allowance: 2)
  expect not fern.assign(words.named("NUT"))
  fern.unassign(:r)
  expect fern.assign(words.named("NUT"))
  expect fern == fern_of("FERN EEL NUT", allowance: 2)
}

test "a fern has only the letters that have had time to sprout" {
  expect words.spell(fern_of("FERN EEL LILY YAM OAK", unfurlings: 0).letters()) == "FERN"
  expect words.spell(fern_of("FERN EEL LILY YAM OAK", unfurlings: 2).letters()) == "FERNLIY"
  expect words.spell(fern_of("FERN EEL LILY YAM OAK", unfurlings: 9).letters()) == "FERNLIYAM"
}

// Two words for each of four letters, so that generated steps often meet the same letter again.
type Pick = eel | elm | reed | reel | nut | noon | fir | fern

test "toggling words agrees with a plain table of letters" (
  picks: List<Pick>,
  allowance: Allowance,
) {
  var fern = fern_of("FERN", allowance: allowance), model = Map<Text, Text>()
  for pick in picks {
    spelling = pick.name.upper_ascii()
    initial = spelling.first_bytes(1)
    if model.get(initial) == spelling {
      _ = model.swap_remove(initial)
    } else if model.has(initial) or model.size < allowance {
      model[initial] = spelling
    }

    fern = fern.toggled(words.named(spelling))
    expect fern.words.map(word => word.spelling()).sorted() == model.values().sorted()
  }
}
