// Why the number that a hint gives is the number of changes that it takes.
import ./answers_lemmas
import ./fern { Fern, have_same_terms, have_same_words }
import ./hint { are_all_at, changes_between, is_away, is_step_toward }
import ./order { Order }
import ./words { Letter, Word }

spec fn after_choosing(draft: Fern, chosen: [Word]) -> Fern {
  first = chosen.first() else return draft
  after_choosing(draft.toggled(first), chosen[1..])
}

// Whatever words a player chooses, it takes at least as many as the hint said to fill the order.
pub proof fn no_fewer_would_do(sent: Order, draft: Fern, changes: Int, chosen: [Word]) {
  require is_away(sent, draft, changes) and sent.asks_for(after_choosing(draft, chosen))
  claim chosen.size >= changes

  each_choice_is_one_change_at_most(draft, chosen)
}

proof fn each_choice_is_one_change_at_most(draft: Fern, chosen: [Word]) {
  claim changes_between(draft, after_choosing(draft, chosen)) <= chosen.size

  if chosen.first() is some(first) {
    each_choice_is_one_change_at_most(draft.toggled(first), chosen[1..])
    one_choice_is_one_change(draft, first, after_choosing(draft, chosen))
  }
}

// Once a hint is followed, the next says one fewer. If it said 1, there's no next, and the order is
// filled.
pub proof fn hints_count_down(sent: Order, draft: Fern) {
  require have_same_terms(draft, sent.source)
  claim if hint.find(sent, draft) returns some(given) {
    given.changes_left >= 1
      and sent.asks_for(draft.toggled(given.word)) == (given.changes_left == 1)
      and if hint.find(sent, draft.toggled(given.word)) returns some(next) {
        next.changes_left == given.changes_left - 1
      }
  } by {
    if hint.find(sent, draft) returns some(given) {
      is_filled_at_none(sent, draft.toggled(given.word), given.changes_left - 1)
    }
  }
}

proof fn is_filled_at_none(sent: Order, draft: Fern, changes: Int) {
  require have_same_terms(draft, sent.source) and is_away(sent, draft, changes)
  claim changes >= 0 and sent.asks_for(draft) == (changes == 0)

  prove changes_between(draft, draft) == 0
  prove every goal: Fern {
    if sent.asks_for(goal) and changes_between(draft, goal) == 0 { sent.asks_for(draft) }
  } by {
    answers_lemmas.fills_alike(sent, draft, goal)
  }
}

pub proof fn are_equally_far(draft: Fern, goal: Fern, other: Fern) {
  require have_same_words(goal, other)
  claim changes_between(draft, goal) == changes_between(draft, other)

  count_same(
    Letter.all,
    letter => draft.word_for(letter) != goal.word_for(letter),
    letter => draft.word_for(letter) != other.word_for(letter),
  )
}

// Choosing a word brings a goal one change nearer if it's a step toward it, and otherwise no
// nearer.
proof fn one_choice_is_one_change(draft: Fern, word: Word, goal: Fern) {
  spec (before, after) = (changes_between(draft, goal), changes_between(draft.toggled(word), goal))
  claim if draft.has_room_for(word.initial()) and is_step_toward(goal, draft, word) {
    after == before - 1
  } else {
    after >= before
  }

  changed = draft.toggled(word)
  count_differs_at(
    Letter.all,
    Int(word.initial()),
    letter => draft.word_for(letter) != goal.word_for(letter),
    letter => changed.word_for(letter) != goal.word_for(letter),
  )
}

pub proof fn helps_just_if_a_step(
  sent: Order,
  draft: Fern,
  changes: Int,
  goals: [Fern],
  word: Word,
) {
  require is_away(sent, draft, changes) and are_all_at(sent, draft, changes, goals)
  claim is_away(sent, draft.toggled(word), changes - 1)
    == (draft.has_room_for(word.initial()) and goals.any(goal => is_step_toward(goal, draft, word)))

  prove every goal: Fern {
    if draft.has_room_for(word.initial()) and is_step_toward(goal, draft, word) {
      changes_between(draft.toggled(word), goal) == changes_between(draft, goal) - 1
    } else {
      changes_between(draft.toggled(word), goal) >= changes_between(draft, goal)
    }
  } by {
    one_choice_is_one_change(draft, word, goal)
  }
}

// If a goal has a word that there's no room for, the draft has one to take back.
pub proof fn some_step_has_room(sent: Order, draft: Fern, goal: Fern) {
  require have_same_terms(draft, sent.source) and sent.asks_for(goal) and not sent.asks_for(draft)
  claim any word: Word {
    draft.has_room_for(word.initial()) and is_step_toward(goal, draft, word)
  }

  if draft.words.first_where(word => not goal.has_word_for(word.initial())) is some(spare) {
    prove draft.has_room_for(spare.initial()) and is_step_toward(goal, draft, spare)
  } else if goal.words.first_where(word => not draft.words.has(word)) is some(missing) {
    if draft.words.size == draft.allowance { answers_lemmas.has_no_other_letters(draft, goal) }
    prove draft.has_room_for(missing.initial()) and is_step_toward(goal, draft, missing)
  } else {
    answers_lemmas.fills_alike(sent, draft, goal)
  }
}
