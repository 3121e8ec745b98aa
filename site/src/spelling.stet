// What it means for a fern to unfurl, letter by letter. The counts are proved against this.
import ./fern { Fern, most_unfurlings }
import ./words { Letter, longest_word }

// The longest seed, with every letter growing into the longest word at every unfurling.
pub const most_tips = longest_word.pow(most_unfurlings + 1)

pub spec fn sprout(fern: Fern, letter: Letter) -> [Letter] {
  if fern.word_for(letter) is some(word) { word.letters } else { [letter] }
}

pub spec fn unfurled(fern: Fern, tips: [Letter]) -> [Letter] {
  tips.flat_map(letter => sprout(fern, letter))
}

// The letters at all of a fern's tips, after this many unfurlings.
pub spec fn spelled_out(fern: Fern, unfurlings: Int) -> [Letter] {
  if unfurlings <= 0 {
    fern.seed.letters
  } else {
    unfurled(fern, spelled_out(fern, unfurlings - 1))
  }
}

// The leaves of a fern that's fully grown, one by one. They're the tips that have no word.
pub spec fn leaves_of(fern: Fern) -> [Letter] {
  spelled_out(fern, fern.unfurlings).filter(tip => not fern.has_word_for(tip))
}

// How many more words a fern has room for makes no difference to how it grows.
pub proof fn like_ferns_have_same_leaves(fern: Fern, other: Fern) {
  require fern.is_like(other)
  claim leaves_of(fern) == leaves_of(other)

  like_ferns_are_spelled_alike(fern, other, fern.unfurlings)
}

proof fn like_ferns_are_spelled_alike(fern: Fern, other: Fern, unfurlings: Int) {
  require fern.is_like(other)
  claim spelled_out(fern, unfurlings) == spelled_out(other, unfurlings)

  if unfurlings > 0 {
    like_ferns_are_spelled_alike(fern, other, unfurlings - 1)
    like_ferns_unfurl_alike(fern, other, spelled_out(fern, unfurlings - 1))
  }
}

proof fn like_ferns_unfurl_alike(fern: Fern, other: Fern, tips: [Letter]) {
  require fern.is_like(other)
  claim unfurled(fern, tips) == unfurled(other, tips)

  if tips.size > 0 { like_ferns_unfurl_alike(fern, other, tips[1..]) }
}

pub proof fn has_few_enough_tips(fern: Fern, unfurlings: Int) {
  require 0 <= unfurlings <= most_unfurlings
  claim spelled_out(fern, unfurlings).size <= longest_word.power(unfurlings + 1) <= most_tips

  if unfurlings > 0 {
    has_few_enough_tips(fern, unfurlings - 1)
    grows_by_a_word_at_most(fern, spelled_out(fern, unfurlings - 1))
  }
}

proof fn grows_by_a_word_at_most(fern: Fern, tips: [Letter]) {
  claim unfurled(fern, tips).size <= longest_word * tips.size

  if tips.size > 0 { grows_by_a_word_at_most(fern, tips[1..]) }
}

// The first letters of a fern, spelled out. No letter ever vanishes, so those that are further
// along can be dropped at each unfurling.
pub fn opening(fern: Fern, limit: Size) -> List<Letter> {
  var tips = copy fern.seed.letters
  for _ in 0..fern.unfurlings {
    tips.truncate(limit)
    tips = tips.flat_map(letter => fern.word_for(letter)?.letters else [letter])
  }

  tips.truncate(limit)
  tips
}
