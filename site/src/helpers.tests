import ./fern { Allowance, Fern, Unfurlings }
import ./words

// The first word is the seed, so "FERN EEL REED" is FERN with E → EEL and R → REED.
pub fn fern_of(spellings: Str, unfurlings: Unfurlings = 4, allowance: Allowance = 8) -> Fern {
  listed = spellings.words().list().map(spelling => words.named(spelling))
  Fern(listed[0], unfurlings, allowance).with_words(listed[1..])
}
