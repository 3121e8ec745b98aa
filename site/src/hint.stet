// Works out how far a draft is from filling its order, and which change to make next. Choosing a
// word makes one change: it's given to its letter, or taken back if the fern has it already.
import ./answers
import ./fern { Fern, have_same_words }
import ./hint_lemmas
import ./order { Order }
import ./words { Letter, Word }

pub data Hint { changes_left: Int, word: Word, is_taking_back: Bool }

// It takes one change for each letter whose word differs.
pub fn changes_between(fern: Fern, other: Fern) -> Int {
  Letter.all.count(letter => fern.word_for(letter) != other.word_for(letter))
}

// Whether the nearest of all the ferns that fill an order is just this many changes away.
pub spec fn is_away(sent: Order, draft: Fern, changes: Int) -> Bool {
  (any goal: Fern {
    sent.asks_for(goal) and changes_between(draft, goal) == changes
  })
    and every goal: Fern {
      not sent.asks_for(goal) or changes_between(draft, goal) >= changes
    }
}

pub fn find(sent: Order, draft: Fern) -> Hint? {
  require draft.seed == sent.source.seed and draft.unfurlings == sent.source.unfurlings
  require draft.allowance == sent.source.allowance
  claim (result is none) == sent.asks_for(draft)
  claim if result is some(hint) {
    is_away(sent, draft, hint.changes_left)
      and draft.has_room_for(hint.word.initial())
      and hint.is_taking_back == draft.words.has(hint.word)
      and is_away(sent, draft.toggled(hint.word), hint.changes_left - 1)
  }

  // Of all the changes that leave one fewer to make, none would be named sooner.
  claim if result is some(hint) {
    every other: Word {
      if is_away(sent, draft.toggled(other), hint.changes_left - 1) {
        precedence(hint.word, draft) <= precedence(other, draft)
      }
    }
  }

  claim never panics except ["deep recursion"]
  claim terminates

  if sent.is_filled_by(draft) { return none }
  (changes_left, goals) = nearest(sent, draft)
  helpful = words.all
    .filter(word => draft.has_room_for(word.initial()))
    .filter(word => goals.any(goal => is_step_toward(goal, draft, word)))
  prove every word: Word {
    helpful.has(word) == is_away(sent, draft.toggled(word), changes_left - 1)
  } by {
    words.is_in_the_list(word)
    hint_lemmas.helps_just_if_a_step(sent, draft, changes_left, goals, word)
  }

  proof hint_lemmas.some_step_has_room(sent, draft, goals[0])
  prove every word: Word { words.all.has(word) } by { words.is_in_the_list(word) }
  word = helpful.min_by(it => precedence(it, draft)) else panic("some change always helps")
  Hint { changes_left, word, is_taking_back: draft.words.has(word) }
}

// Whether these are all the ferns that fill an order and are just this many changes from a draft.
pub spec fn are_all_at(sent: Order, draft: Fern, changes: Int, goals: [Fern]) -> Bool {
  (every goal in goals {
    sent.asks_for(goal) and changes_between(draft, goal) == changes
  })
    and every goal: Fern {
      if sent.asks_for(goal) and changes_between(draft, goal) == changes {
        answers.is_among(goal, goals)
      }
    }
}

// The fewest changes that would fill an order, and the ferns that they could lead to.
fn nearest(sent: Order, draft: Fern) -> (Int, List<Fern>) {
  claim is_away(sent, draft, result.0) and are_all_at(sent, draft, result.0, result.1)
  claim result.1.size > 0
  claim never panics except ["deep recursion"]

  proof order.can_be_filled(sent)
  found = answers.all_for(sent)
  var fewest = changes_between(draft, sent.source), goals: List<Fern> = [sent.source]
  for done, answer in found {
    invariant every goal in goals {
      sent.asks_for(goal) and changes_between(draft, goal) == fewest
    }

    invariant every seen in found[..done] {
      changes_between(draft, seen) > fewest or goals.has(seen)
    }

    changes = changes_between(draft, answer)
    if changes < fewest { (fewest, goals) = (changes, []) }
    if changes == fewest { goals.push(answer) }
  }

  prove every goal: Fern {
    if sent.asks_for(goal) {
      changes_between(draft, goal) > fewest
        or (changes_between(draft, goal) == fewest and answers.is_among(goal, goals))
    }
  } by {
    if found.first_where(it => have_same_words(it, goal)) is some(answer) {
      hint_lemmas.are_equally_far(draft, answer, goal)
    }
  }

  (fewest, goals)
}

// Whether choosing a word would leave its letter as the goal has it.
pub fn is_step_toward(goal: Fern, draft: Fern, word: Word) -> Bool {
  if draft.words.has(word) { not goal.has_word_for(word.initial()) } else { goal.words.has(word) }
}

// The kinds of change, from the one that a hint names soonest.
type ChangeKind = taking_back | letter_in_fern | letter_not_in_fern

// Of the changes that help, the lowest is named: by its kind, and then alphabetically.
fn precedence(word: Word, draft: Fern) -> (Int, Text) {
  kind: ChangeKind = if draft.words.has(word) {
    :taking_back
  } else if draft.letters().has(word.initial()) {
    :letter_in_fern
  } else {
    :letter_not_in_fern
  }

  (Int(kind), word.spelling())
}
