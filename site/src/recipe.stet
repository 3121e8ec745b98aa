// A fern as a line of text, such as "FERN-4-EEL-REED", for saving and for links.
import ./fern { Fern, Unfurlings, most_words }
import ./words { capitals }

// What stands between the dashes of a fern's recipe.
pub spec fn parts_of(fern: Fern) -> [[u8]] {
  [capitals(fern.seed.letters), signed_decimal(fern.unfurlings)]
    + fern.words.map(word => capitals(word.letters))
}

pub spec fn describes(text: Str, fern: Fern) -> Bool { text.parts('-') == parts_of(fern) }

pub fn write(fern: Fern) -> Text {
  claim describes(result, fern)

  parts = [fern.seed.spelling(), "{fern.unfurlings}"] + fern.words.map(word => word.spelling())
  parts.join("-")
}

// Returns none unless the text is just what `write` gives for some fern.
pub fn read(text: Str) -> Fern? {
  claim if result is some(grown) { describes(text, grown) and grown.allowance == most_words }
  claim every fern: Fern {
    if describes(text, fern) { result is some(grown) and grown.is_like(fern) }
  }

  parts = text.split('-').list()
  seed = try words.find(try parts.first())
  unfurlings = try Unfurlings.of(try (try parts.get(1)).to_int())
  chosen = parts[2..].filter_map(spelling => words.find(spelling))
  grown = Fern(seed, unfurlings, most_words).with_words(chosen)
  written = write(grown)
  prove every fern: Fern {
    if describes(text, fern) { grown.is_like(fern) and written == text }
  } by {
    if describes(text, fern) {
      prove parts.size == 2 + fern.words.size
      prove every i in 0..fern.words.size { parts[2..][i] == capitals(fern.words[i].letters) }
      prove every i in 0..fern.words.size { words.find(parts[2..][i]) == fern.words[i] }
      prove chosen == fern.words
      are_one_to_one(written, grown, text, fern)
    }
  }

  if written == text { grown } else { none }
}

// Whatever is saved or sent in a link comes back as the same plant.
pub proof fn reads_back(fern: Fern) {
  claim read(write(fern)) is some(grown) and grown.is_like(fern)
}

// Two ferns have the same recipe just when they're the same plant.
pub proof fn are_one_to_one(text: Str, fern: Fern, other_text: Str, other: Fern) {
  require describes(text, fern) and describes(other_text, other)
  claim (text == other_text) == fern.is_like(other)

  parts_rejoin(text, parts_of(fern), ['-'])
  parts_rejoin(other_text, parts_of(other), ['-'])
}
