// What it means for a fern to unfurl, letter by letter. The counts are proved against this.
import ./fern { Fern }
import ./words { Letter }

pub spec fn sprout(fern: Fern, letter: Letter) -> [Letter] {
  if fern.word_for(letter) is some(word) { word.letters } else { [letter] }
}

pub spec fn unfurled(fern: Fern, tips: [Letter]) -> [Letter] {
  tips.flat_map(letter => sprout(fern, letter))
}

// The letters at all of a fern's tips, after this many unfurlings.
pub spec fn spelled_out(fern: Fern, unfurlings: Int) -> [Letter] {
  if unfurlings <= 0 {
    fern.seed.letters
  } else {
    unfurled(fern, spelled_out(fern, unfurlings - 1))
  }
}
