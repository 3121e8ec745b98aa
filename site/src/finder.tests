import ./helpers { fern_from, fern_of }

fn spellings(found: [Word]) -> Text { found.map(word => word.spelling()).join(" ") }

test "words that the fern could sprout now come first, and more copies lead" {
  found = words_holding(:l, fern_of("FERN EEL REED"))
  expect spellings(found.near)
    == "DELL RILL EEL ELDER ELM FENNEL FLAX FLUFF LAUREL LILY NETTLE REEL"
  expect spellings(found.far[..7]) == "AZOLLA GULL HOLLY KNOLL QUILL WILLOW ALDER"
  expect found.near.size + found.far.size == 50
}

test "a letter that hasn't sprouted by the last unfurling isn't in the fern" {
  expect spellings(words_holding(:o, fern_of("ELM EIDER", unfurlings: 0)).near)
    == "MOON LOAM LOTUS MEADOW MIMOSA MOSS"
  expect spellings(words_holding(:o, fern_of("ELM EIDER", unfurlings: 1)).near)
    .starts_with("DODO MOON ROOT ")
}

expect words_holding(:q, fern_of("FERN")) == Found { near: [], far: [] }

const listed: Str = embed "golden/words.txt"

test "the finder agrees with a search of the list's text" (
  letter: Letter,
  seed: u8,
  picks: [u8; 3],
) {
  fern = fern_from(seed, picks, 2)
  tiles = words.spell(fern.letters())
  var expected = List<Text>()
  for is_near in [true, false] {
    for wanted in reverse 1..=6 {
      for spelling in listed.words().list().sorted() {
        held = spelling[1..].split_text(letter.capital()).list().size - 1
        if held == wanted and tiles.has(spelling[0]) == is_near { expected.push(spelling) }
      }
    }
  }

  found = words_holding(letter, fern)
  expect spellings(found.near + found.far) == expected.join(" ")
}
