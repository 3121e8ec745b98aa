// A fern as a line of text, such as "FERN-4-EEL-REED", for saving and for links.
import ./fern { Fern, Unfurlings, most_words }
import ./words

pub fn write(fern: Fern) -> Text {
  parts = [fern.seed.spelling(), "{fern.unfurlings}"] + fern.words.map(word => word.spelling())
  parts.join("-")
}

// Returns none unless the text is just what `write` gives for some fern.
pub fn read(text: Str) -> Fern? {
  parts = text.split('-').list()
  seed = try words.find(try parts.first())
  unfurlings = try Unfurlings.of(try (try parts.get(1)).to_int())
  chosen = parts[2..].filter_map(spelling => words.find(spelling))
  grown = Fern(seed, unfurlings, most_words).with_words(chosen)
  if write(grown) == text { grown } else { none }
}
