// Finds the words that would sprout a letter.
import ./fern { Fern }
import ./words { Letter, Word }

// The words in `near` begin with a letter that's in the fern, and those in `far` don't.
pub data Found { near: List<Word>, far: List<Word> }

pub fn words_holding(letter: Letter, fern: Fern) -> Found {
  claim every word: Word {
    (result.near.has(word) or result.far.has(word)) == word.letters[1..].has(letter)
  }

  claim every word in result.near { fern.letters().has(word.letters[0]) }
  claim every word in result.far { not fern.letters().has(word.letters[0]) }

  prove every word: Word { words.all.has(word) } by { words.is_in_the_list(word) }
  sprouted = fern.letters()
  holding = words.all
    .filter(word => word.letters[1..].has(letter))
    .sorted_by(word => (-copies(word, letter), word.spelling()))
  prove every word: Word { holding.has(word) == word.letters[1..].has(letter) }
  Found {
    near: holding.filter(word => sprouted.has(word.initial())),
    far: holding.filter(word => not sprouted.has(word.initial())),
  }
}

// A word's first letter is the bud that it grows from, so that one doesn't count.
fn copies(word: Word, letter: Letter) -> Int { word.letters[1..].count(it => it == letter) }
