// A fern is a seed word, the words that its letters grow into, and how many times they unfurl.
import ./words { Letter, Word }

pub const most_unfurlings = 12
pub const most_words = 8

pub type Unfurlings = Int where 0 <= it <= most_unfurlings
pub type Allowance = Int where 1 <= it <= most_words

pub type Fern {
  pub readonly seed: Word,
  pub readonly unfurlings: Unfurlings,
  pub readonly allowance: Allowance,
  pub readonly words: List<Word>,
}
  // A word belongs to the letter that it begins with, and no letter has two.
  claim are_for_different_letters(@words)
  claim @words.size <= @allowance

pub spec fn are_for_different_letters(words: [Word]) -> Bool {
  every later in 0..words.size {
    every earlier in 0..later { words[earlier].initial() != words[later].initial() }
  }
}

// Whether two ferns differ only in their words.
pub spec fn have_same_terms(fern: Fern, other: Fern) -> Bool {
  fern.seed == other.seed
    and fern.unfurlings == other.unfurlings
    and fern.allowance == other.allowance
}

// Whether two ferns are the same plant, however many more words each has room for.
pub spec fn Fern.is_like(self, other: Fern) -> Bool {
  @seed == other.seed and @unfurlings == other.unfurlings and @words == other.words
}

// Whether each letter has the same word in both ferns, or none, whichever was chosen first.
pub spec fn have_same_words(fern: Fern, other: Fern) -> Bool {
  every letter: Letter { fern.word_for(letter) == other.word_for(letter) }
}

// Whether every letter but this one has the same word in both ferns, or has none in both.
pub spec fn agree_except_on(letter: Letter, fern: Fern, other: Fern) -> Bool {
  every rest: Letter {
    rest == letter or fern.word_for(rest) == other.word_for(rest)
  }
}

pub fn Fern.new(seed: Word, unfurlings: Unfurlings, allowance: Allowance) -> Fern {
  claim result.seed == seed and result.unfurlings == unfurlings and result.allowance == allowance
  claim result.words.is_empty()

  Fern { seed, unfurlings, allowance, words: [] }
}

pub fn Fern.word_for(self, letter: Letter) -> Word? {
  claim if result is some(word) { word.letters[0] == letter and @words.has(word) }
  claim every word in @words {
    if word.letters[0] == letter { result == word }
  }

  @words.first_where(word => word.initial() == letter)
}

pub fn Fern.has_word_for(self, letter: Letter) -> Bool {
  claim result == (@word_for(letter) is not none)

  @words.any(word => word.initial() == letter)
}

// Swapping a letter's word for another doesn't use up any more of the allowance.
pub fn Fern.has_room_for(self, letter: Letter) -> Bool {
  claim result == (@words.count(word => word.letters[0] != letter) < @allowance)

  @words.size < @allowance or @has_word_for(letter)
}

// Gives a word to its first letter, in place of any that the letter had. Returns false if that
// would take more words than are allowed.
pub fn Fern.assign(edit self, word: Word) -> ignorable Bool {
  claim result == old @has_room_for(word.initial())
  claim if result { @words.has(word) } else { identical(self, old self) }
  claim every other in old @words { other.initial() == word.initial() or @words.has(other) }
  claim every other in @words { other == word or (old @words).has(other) }
  claim have_same_terms(self, old self)
  claim if not old @has_word_for(word.initial()) and result { @words == old @words + [word] }

  if not @has_room_for(word.initial()) { return false }
  match @words.find_where(other => other.initial() == word.initial()) {
    some(place) => @words[place] = word
    none => @words.push(word)
  }

  true
}

// Takes a letter's word away, so that it ends as a leaf again.
pub fn Fern.unassign(edit self, letter: Letter) {
  claim not @has_word_for(letter)
  claim every other in old @words { other.initial() == letter or @words.has(other) }
  claim every other in @words { (old @words).has(other) }
  claim have_same_terms(self, old self)

  place = @words.find_where(word => word.initial() == letter) else return
  _ = @words.remove(place)
}

// The same fern with this word, or without it if it's there already.
pub fn Fern.toggled(take self, word: Word) -> Fern {
  spec letter = word.letters[0]
  claim have_same_terms(result, old self) and agree_except_on(letter, result, old self)
  claim if old @words.has(word) {
    result.word_for(letter) is none
  } else if old @has_room_for(letter) {
    result.word_for(letter) == word
  } else {
    result == old self
  }

  if @words.has(word) { @unassign(word.initial()) } else { @assign(word) }
  self
}

// The same seed with just these words. Any that are beyond the allowance are left out.
pub fn Fern.with_words(self, chosen: [Word]) -> Fern {
  claim have_same_terms(result, self)
  claim every word in result.words { chosen.has(word) }
  claim if are_for_different_letters(chosen) {
    result.words == chosen[..min(chosen.size, @allowance)]
  }

  var fern = Fern(@seed, @unfurlings, @allowance)
  for word in chosen { fern.assign(word) }
  fern
}

// The same fern at another age.
pub fn Fern.after(self, unfurlings: Unfurlings) -> Fern {
  claim result.unfurlings == unfurlings
  claim result.seed == @seed and result.words == @words and result.allowance == @allowance

  Fern { ..self, unfurlings }
}

// The letters that have sprouted by the last unfurling, in the order that they first appear.
pub fn Fern.letters(self) -> List<Letter> {
  var found = Set.of(@seed.letters)
  for _ in 0..@unfurlings {
    sprouting = @words.filter(word => found.has(word.initial()))
    for letter in sprouting.flat_map(word => word.letters) { found.add(letter) }
  }

  var letters = List<Letter>()
  for letter in found { letters.push(letter) }
  letters
}

// Whether the seed or any of the words has this letter. No other letter can sprout.
pub fn Fern.spells(self, letter: Letter) -> Bool {
  @seed.letters.has(letter) or @words.any(word => word.letters.has(letter))
}

// The same words, growing from another seed.
pub fn Fern.sown_from(self, seed: Word) -> Fern {
  claim result.seed == seed and result.words == @words
  claim result.unfurlings == @unfurlings and result.allowance == @allowance

  Fern { ..self, seed }
}
