// Works out how far a draft is from filling its order, and which change to make next. Choosing a
// word makes one change: it's given to its letter, or taken back if the fern has it already.
import ./answers
import ./fern { Fern }
import ./order { Order }
import ./words { Letter, Word }

pub data Hint { changes_left: Int, word: Word, is_taking_back: Bool }

// It takes one change for each letter whose word differs.
pub fn changes_between(fern: Fern, other: Fern) -> Int {
  Letter.all.count(letter => fern.word_for(letter) != other.word_for(letter))
}

// Whether the nearest of all the ferns that fill an order is just this many changes away.
pub spec fn is_away(sent: Order, draft: Fern, changes: Int) -> Bool {
  (any goal: Fern {
    sent.asks_for(goal) and changes_between(draft, goal) == changes
  })
    and every goal: Fern {
      not sent.asks_for(goal) or changes_between(draft, goal) >= changes
    }
}

pub fn find(sent: Order, draft: Fern) -> Hint? {
  require draft.seed == sent.source.seed and draft.unfurlings == sent.source.unfurlings
  require draft.allowance == sent.source.allowance
  claim (result is none) == sent.asks_for(draft)
  claim if result is some(hint) {
    is_away(sent, draft, hint.changes_left)
      and draft.has_room_for(hint.word.initial())
      and hint.is_taking_back == draft.words.has(hint.word)
      and is_away(sent, draft.toggled(hint.word), hint.changes_left - 1)
  }

  if sent.is_filled_by(draft) { return none }
  goals = answers.all_for(sent)
  distances = goals.map(goal => changes_between(draft, goal))
  changes_left = distances.min() else panic("every order can be filled")

  var helpful = List<Word>()
  for i, goal in goals {
    if distances[i] == changes_left { helpful.append(steps_toward(goal, draft)) }
  }

  // If a goal needs more room than the draft has, it also has a word to take back, which comes
  // first.
  sprouted = draft.letters()
  word = helpful.min_by(it => (rank(it, draft, sprouted), it.spelling()))
    else panic("a draft that doesn't fill its order differs from every fern that does")
  Hint { changes_left, word, is_taking_back: draft.words.has(word) }
}

// The words to choose, in some sequence, to turn a draft into a goal.
fn steps_toward(goal: Fern, draft: Fern) -> List<Word> {
  draft.words.filter(word => not goal.has_word_for(word.initial()))
    + goal.words.filter(word => not draft.words.has(word))
}

// Of the changes that help as much as each other, the lowest is named.
fn rank(word: Word, draft: Fern, sprouted: [Letter]) -> Int {
  if draft.words.has(word) { 0 } else if sprouted.has(word.initial()) { 1 } else { 2 }
}
