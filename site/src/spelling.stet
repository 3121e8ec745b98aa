// What it means for a fern to unfurl, letter by letter. The counts are proved against this.
import ./fern { Fern }
import ./words { Letter }

pub spec fn sprout(fern: Fern, letter: Letter) -> [Letter] {
  if fern.word_for(letter) is some(word) { word.letters } else { [letter] }
}

pub spec fn unfurled(fern: Fern, tips: [Letter]) -> [Letter] {
  tips.flat_map(letter => sprout(fern, letter))
}

// The letters at all of a fern's tips, after this many unfurlings.
pub spec fn spelled_out(fern: Fern, unfurlings: Int) -> [Letter] {
  if unfurlings <= 0 {
    fern.seed.letters
  } else {
    unfurled(fern, spelled_out(fern, unfurlings - 1))
  }
}

// The first letters of a fern, spelled out. No letter ever vanishes, so those that are further
// along can be dropped at each unfurling.
pub fn opening(fern: Fern, limit: Size) -> List<Letter> {
  var tips = copy fern.seed.letters
  for _ in 0..fern.unfurlings {
    tips.truncate(limit)
    tips = tips.flat_map(letter => fern.word_for(letter)?.letters else [letter])
  }

  tips.truncate(limit)
  tips
}
