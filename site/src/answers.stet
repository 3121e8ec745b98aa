// Finds every fern that fills an order, and not just the one that it was derived from.
import ./answers_lemmas
import ./fern { Fern, have_same_terms, have_same_words }
import ./order { Order }
import ./words { Letter }

pub spec fn are_answers(found: [Fern], sent: Order) -> Bool {
  every answer in found { sent.asks_for(answer) }
}

pub spec fn is_among(goal: Fern, found: [Fern]) -> Bool {
  any answer in found { have_same_words(answer, goal) }
}

// Whether a goal can be reached from a fern without touching a letter that's settled.
spec fn is_ahead(goal: Fern, grown: Fern, is_settled: [Bool; 26]) -> Bool {
  every letter: Letter {
    not is_settled[Int(letter)] or goal.word_for(letter) == grown.word_for(letter)
  }
}

// Each set of words is listed once, in whichever sequence it was found.
pub fn all_for(sent: Order) -> List<Fern> {
  claim are_answers(result, sent)
  claim every goal: Fern { not sent.asks_for(goal) or is_among(goal, result) }
  claim never panics except ["deep recursion"]

  var found = List<Fern>()
  needed = sent.wishes.flat_map(asked => asked.wanted())
  gather(sent, needed, sent.source.with_words([]), [false; 26], edit found)
  found
}

// Adds each answer that can be made by giving words to letters that aren't settled yet.
fn gather(
  sent: Order,
  needed: [Letter],
  grown: Fern,
  take is_settled: [Bool; 26],
  edit found: List<Fern>,
) {
  proved require have_same_terms(grown, sent.source) and are_answers(found, sent)
  proved require every letter in needed {
    any asked in sent.wishes { asked.wanted().has(letter) }
  }

  proved require every letter: Letter { is_settled[Int(letter)] or grown.word_for(letter) is none }
  claim are_answers(found, sent)
  claim every goal: Fern {
    if is_among(goal, old found)
        or (sent.asks_for(goal) and is_ahead(goal, grown, old is_settled)) {
      is_among(goal, found)
    }
  }

  claim never panics except ["deep recursion"]
  claim terminates
  decreases grown.allowance - grown.words.size

  // A letter that has a word is never a leaf, whatever is added.
  if needed.any(letter => grown.has_word_for(letter)) {
    prove every goal: Fern {
      not (sent.asks_for(goal) and is_ahead(goal, grown, is_settled))
    } by {
      answers_lemmas.has_wanted_letters(sent, goal)
    }

    return
  }

  fills = is_answer(sent, needed, grown)
  if fills { found.push(grown) }
  if grown.words.size == grown.allowance {
    prove every goal: Fern {
      if sent.asks_for(goal) and is_ahead(goal, grown, is_settled) {
        have_same_words(grown, goal) and fills
      }
    } by {
      answers_lemmas.has_no_other_letters(grown, goal)
      answers_lemmas.fills_alike(sent, grown, goal)
    }

    return
  }

  for at, letter in Letter.all {
    invariant are_answers(found, sent)
    invariant not fills or is_among(grown, found)
    invariant every other: Letter { is_settled[Int(other)] or grown.word_for(other) is none }
    invariant every other: Letter {
      if Int(other) < at and (fills or grown.spells(other)) { is_settled[Int(other)] }
    }

    invariant every goal: Fern { not is_among(goal, old found) or is_among(goal, found) }
    invariant every goal: Fern {
      if sent.asks_for(goal) and is_ahead(goal, grown, old is_settled) {
        is_among(goal, found) or is_ahead(goal, grown, is_settled)
      }
    }

    // A word whose letter never sprouts changes no leaf, so it can only join a fern that fills.
    if is_settled[Int(letter)] or not (fills or grown.spells(letter)) { continue }
    spec (unsettled, earlier) = (is_settled, found)
    is_settled[Int(letter)] = true
    offered = words.starting_with(letter)
    for done, word in offered {
      invariant are_answers(found, sent)
      invariant every goal: Fern { not is_among(goal, earlier) or is_among(goal, found) }
      invariant every goal: Fern {
        if sent.asks_for(goal)
            and is_ahead(goal, grown, unsettled)
            and goal.word_for(letter) is some(given)
            and offered[..done].has(given) {
          is_among(goal, found)
        }
      }

      larger = (copy grown).toggled(word)
      prove every other: Letter {
        larger.word_for(other) == if other == letter { some(word) } else { grown.word_for(other) }
      }

      prove every goal: Fern {
        if is_ahead(goal, grown, unsettled) and goal.word_for(letter) == word {
          is_ahead(goal, larger, is_settled)
        }
      }

      gather(sent, needed, larger, is_settled, edit found)
    }
  }

  prove every goal: Fern {
    if sent.asks_for(goal) and is_ahead(goal, grown, is_settled) {
      fills and have_same_words(grown, goal)
    }
  } by {
    answers_lemmas.fills_alike(sent, grown, goal)
  }
}

// Counting takes most of the time, and most ferns can be ruled out without it.
fn is_answer(sent: Order, needed: [Letter], grown: Fern) -> Bool {
  proved require every letter in needed {
    any asked in sent.wishes { asked.wanted().has(letter) }
  }

  claim result == sent.asks_for(grown)

  proof answers_lemmas.has_wanted_letters(sent, grown)
  needed.all(letter => grown.spells(letter)) and sent.is_filled_by(grown)
}
