import ./helpers { Shallow, fern_from, fern_of }

expect words.spell(opening(fern_of("FERN EEL REED", unfurlings: 0), 99)) == "FERN"
expect words.spell(opening(fern_of("FERN EEL REED", unfurlings: 1), 99)) == "FEELREEDN"
expect words.spell(opening(fern_of("FERN EEL REED", unfurlings: 2), 99)) == "FEELEELLREEDEELEELDN"
expect words.spell(opening(fern_of("FERN EEL REED", unfurlings: 12), 12)) == "FEELEELLEELE"

test "the opening, and the letters that have sprouted, agree with the whole fern written out" (
  seed: u8,
  picks: List<u8>,
  unfurlings: Shallow,
  limit: u8,
) {
  fern = fern_from(seed, picks, unfurlings)
  spellings = fern.words.map(word => word.spelling())
  var whole = fern.seed.spelling()
  for _ in 0..unfurlings {
    var next = ""
    for tip in whole.chars {
      next.add(spellings.first_where(it => it.starts_with("{tip}")) else "{tip}")
    }

    whole = next
  }

  expect words.spell(opening(fern, limit)) == whole.first_bytes(limit)
  for letter in Letter.all {
    expect fern.letters().has(letter) == whole.contains(letter.capital())
  }
}
