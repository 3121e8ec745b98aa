// Why the ferns that the search passes over can't fill an order.
import ./fern { Fern, are_for_different_letters }
import ./order { Order }
import ./spelling { leaves_of, spelled_out, unfurled }
import ./wish
import ./words { Letter, Word }

// Whether another fern has the same word, or none, for each letter that could sprout in this one.
pub spec fn agree_where_it_matters(fern: Fern, other: Fern) -> Bool {
  every letter: Letter {
    not fern.spells(letter) or fern.word_for(letter) == other.word_for(letter)
  }
}

pub proof fn has_wanted_letters(sent: Order, fern: Fern) {
  claim if sent.asks_for(fern) {
    every asked in sent.wishes {
      every letter in asked.wanted() { fern.spells(letter) and not fern.has_word_for(letter) }
    }
  }

  sprouts_only_what_it_spells(fern, fern.unfurlings)
  if sent.asks_for(fern) {
    prove every asked in sent.wishes {
      every letter in asked.wanted() { leaves_of(fern).has(letter) }
    } by {
      wish.wants_only_what_it_needs(asked, leaves_of(fern))
    }
  }
}

// Words whose letters never sprout make no difference to whether an order is filled.
pub proof fn fills_alike(sent: Order, fern: Fern, goal: Fern) {
  require sent.asks_for(goal) and agree_where_it_matters(fern, goal)
  require fern.seed == goal.seed and fern.unfurlings == goal.unfurlings
  require fern.allowance == sent.source.allowance
  claim sent.asks_for(fern)

  are_spelled_alike(fern, goal, fern.unfurlings)
  sprouts_only_what_it_spells(fern, fern.unfurlings)
  prove leaves_of(fern) == leaves_of(goal)
}

proof fn sprouts_only_what_it_spells(fern: Fern, unfurlings: Int) {
  claim every tip in spelled_out(fern, unfurlings) { fern.spells(tip) }

  if unfurlings > 0 { sprouts_only_what_it_spells(fern, unfurlings - 1) }
}

proof fn are_spelled_alike(fern: Fern, other: Fern, unfurlings: Int) {
  require fern.seed == other.seed and agree_where_it_matters(fern, other)
  claim spelled_out(fern, unfurlings) == spelled_out(other, unfurlings)

  if unfurlings > 0 {
    are_spelled_alike(fern, other, unfurlings - 1)
    sprouts_only_what_it_spells(fern, unfurlings - 1)
    unfurl_alike(fern, other, spelled_out(fern, unfurlings - 1))
  }
}

proof fn unfurl_alike(fern: Fern, other: Fern, tips: [Letter]) {
  require every tip in tips { fern.word_for(tip) == other.word_for(tip) }
  claim unfurled(fern, tips) == unfurled(other, tips)

  if tips.size > 0 { unfurl_alike(fern, other, tips[1..]) }
}

// If another fern has a word for each of this one's letters, and no more words, it has no others.
pub proof fn has_no_other_letters(fern: Fern, other: Fern) {
  require other.words.size <= fern.words.size
  require every letter: Letter { not fern.has_word_for(letter) or other.has_word_for(letter) }
  claim every letter: Letter { fern.has_word_for(letter) == other.has_word_for(letter) }

  has_a_letter_for_each_word(fern.words)
  has_a_letter_for_each_word(other.words)
  has_no_more(Letter.all, fern.words, other.words)
}

proof fn has_no_more(letters: [Letter], fewer: [Word], more: [Word]) {
  require every letter in letters { not has_initial(fewer, letter) or has_initial(more, letter) }
  claim letters.count(it => has_initial(fewer, it)) <= letters.count(it => has_initial(more, it))
  claim letters.count(it => has_initial(fewer, it)) < letters.count(it => has_initial(more, it))
    or every letter in letters { has_initial(fewer, letter) == has_initial(more, letter) }

  if letters.size > 0 { has_no_more(letters[1..], fewer, more) }
}

spec fn has_initial(chosen: [Word], letter: Letter) -> Bool {
  chosen.any(word => word.initial() == letter)
}

proof fn has_a_letter_for_each_word(chosen: [Word]) {
  require are_for_different_letters(chosen)
  claim Letter.all.count(letter => has_initial(chosen, letter)) == chosen.size

  if chosen.last() is some(last) {
    rest = chosen[..chosen.size - 1]
    has_a_letter_for_each_word(rest)
    count_differs_at(
      Letter.all,
      Int(last.initial()),
      letter => has_initial(chosen, letter),
      letter => has_initial(rest, letter),
    )
  }
}
