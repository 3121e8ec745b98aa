// What it means for a fern to unfurl, letter by letter. The counts are proved against this.
import ./fern { Fern, most_unfurlings }
import ./words { Letter, longest_word }

// The longest seed, with every letter growing into the longest word at every unfurling.
pub const most_tips = longest_word.pow(most_unfurlings + 1)

pub spec fn sprout(fern: Fern, letter: Letter) -> [Letter] {
  if fern.word_for(letter) is some(word) { word.letters } else { [letter] }
}

pub spec fn unfurled(fern: Fern, tips: [Letter]) -> [Letter] {
  tips.flat_map(letter => sprout(fern, letter))
}

// The letters at all of a fern's tips, after this many unfurlings.
pub spec fn spelled_out(fern: Fern, unfurlings: Int) -> [Letter] {
  if unfurlings <= 0 {
    fern.seed.letters
  } else {
    unfurled(fern, spelled_out(fern, unfurlings - 1))
  }
}

// The leaves of a fern that's fully grown, one by one. They're the tips that have no word.
pub spec fn leaves_of(fern: Fern) -> [Letter] {
  spelled_out(fern, fern.unfurlings).filter(tip => not fern.has_word_for(tip))
}

// Whether another fern has the same word, or none, for each letter that could sprout in this one.
pub spec fn agree_where_it_matters(fern: Fern, other: Fern) -> Bool {
  every letter: Letter {
    not fern.spells(letter) or fern.word_for(letter) == other.word_for(letter)
  }
}

// A fern's leaves don't depend on words whose letters never sprout, on the sequence of its words,
// or on how many more it has room for.
pub proof fn have_same_leaves(fern: Fern, other: Fern) {
  require fern.seed == other.seed and fern.unfurlings == other.unfurlings
  require agree_where_it_matters(fern, other)
  claim leaves_of(fern) == leaves_of(other)

  are_spelled_alike(fern, other, fern.unfurlings)
  sprouts_only_what_it_spells(fern, fern.unfurlings)
}

pub proof fn sprouts_only_what_it_spells(fern: Fern, unfurlings: Int) {
  claim every tip in spelled_out(fern, unfurlings) { fern.spells(tip) }

  if unfurlings > 0 { sprouts_only_what_it_spells(fern, unfurlings - 1) }
}

proof fn are_spelled_alike(fern: Fern, other: Fern, unfurlings: Int) {
  require fern.seed == other.seed and agree_where_it_matters(fern, other)
  claim spelled_out(fern, unfurlings) == spelled_out(other, unfurlings)

  if unfurlings > 0 {
    are_spelled_alike(fern, other, unfurlings - 1)
    sprouts_only_what_it_spells(fern, unfurlings - 1)
    unfurl_alike(fern, other, spelled_out(fern, unfurlings - 1))
  }
}

proof fn unfurl_alike(fern: Fern, other: Fern, tips: [Letter]) {
  require every tip in tips { fern.word_for(tip) == other.word_for(tip) }
  claim unfurled(fern, tips) == unfurled(other, tips)

  if tips.size > 0 { unfurl_alike(fern, other, tips[1..]) }
}

pub proof fn has_few_enough_tips(fern: Fern, unfurlings: Int) {
  require 0 <= unfurlings <= most_unfurlings
  claim spelled_out(fern, unfurlings).size <= longest_word.power(unfurlings + 1) <= most_tips

  if unfurlings > 0 {
    has_few_enough_tips(fern, unfurlings - 1)
    grows_by_a_word_at_most(fern, spelled_out(fern, unfurlings - 1))
  }
}

proof fn grows_by_a_word_at_most(fern: Fern, tips: [Letter]) {
  claim unfurled(fern, tips).size <= longest_word * tips.size

  if tips.size > 0 { grows_by_a_word_at_most(fern, tips[1..]) }
}

// The first letters of a fern, spelled out. No letter ever vanishes, so those that are further
// along can be dropped at each unfurling.
pub fn opening(fern: Fern, limit: Size) -> List<Letter> {
  var tips = copy fern.seed.letters
  for _ in 0..fern.unfurlings {
    tips.truncate(limit)
    tips = tips.flat_map(letter => fern.word_for(letter)?.letters else [letter])
  }

  tips.truncate(limit)
  tips
}
