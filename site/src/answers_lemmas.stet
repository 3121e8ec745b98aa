// Why the ferns that the search passes over can't fill an order.
import ./fern { Fern, are_for_different_letters }
import ./order { Order }
import ./spelling { agree_where_it_matters, leaves_of }
import ./wish
import ./words { Letter, Word }

pub proof fn has_wanted_letters(sent: Order, fern: Fern) {
  claim if sent.asks_for(fern) {
    every asked in sent.wishes {
      every letter in asked.wanted() { fern.spells(letter) and not fern.has_word_for(letter) }
    }
  }

  spelling.sprouts_only_what_it_spells(fern, fern.unfurlings)
  if sent.asks_for(fern) {
    prove every asked in sent.wishes {
      every letter in asked.wanted() { leaves_of(fern).has(letter) }
    } by {
      wish.wants_only_what_it_needs(asked, leaves_of(fern))
    }
  }
}

// Words whose letters never sprout make no difference to whether an order is filled.
pub proof fn fills_alike(sent: Order, fern: Fern, goal: Fern) {
  require sent.asks_for(goal) and agree_where_it_matters(fern, goal)
  require fern.seed == goal.seed and fern.unfurlings == goal.unfurlings
  require fern.allowance == sent.source.allowance
  claim sent.asks_for(fern)

  spelling.have_same_leaves(fern, goal)
}

// If another fern has a word for each of this one's letters, and no more words, it has no others.
pub proof fn has_no_other_letters(fern: Fern, other: Fern) {
  require other.words.size <= fern.words.size
  require every letter: Letter { not fern.has_word_for(letter) or other.has_word_for(letter) }
  claim every letter: Letter { fern.has_word_for(letter) == other.has_word_for(letter) }

  has_a_letter_for_each_word(fern.words)
  has_a_letter_for_each_word(other.words)
  has_no_more(Letter.all, fern.words, other.words)
}

proof fn has_no_more(letters: [Letter], fewer: [Word], more: [Word]) {
  require every letter in letters { not has_initial(fewer, letter) or has_initial(more, letter) }
  claim letters.count(it => has_initial(fewer, it)) <= letters.count(it => has_initial(more, it))
  claim letters.count(it => has_initial(fewer, it)) < letters.count(it => has_initial(more, it))
    or every letter in letters { has_initial(fewer, letter) == has_initial(more, letter) }

  if letters.size > 0 { has_no_more(letters[1..], fewer, more) }
}

spec fn has_initial(chosen: [Word], letter: Letter) -> Bool {
  chosen.any(word => word.initial() == letter)
}

proof fn has_a_letter_for_each_word(chosen: [Word]) {
  require are_for_different_letters(chosen)
  claim Letter.all.count(letter => has_initial(chosen, letter)) == chosen.size

  if chosen.last() is some(last) {
    rest = chosen[..chosen.size - 1]
    has_a_letter_for_each_word(rest)
    count_differs_at(
      Letter.all,
      Int(last.initial()),
      letter => has_initial(chosen, letter),
      letter => has_initial(rest, letter),
    )
  }
}
