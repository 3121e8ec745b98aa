// Finds every fern that fills an order, and not just the one that it was derived from.
import ./fern { Fern, have_same_terms, have_same_words }
import ./order { Order }
import ./words { Letter, Word }

const words_by_letter: List<List<Word>> = Letter.all.map(letter => words.starting_with(letter))

// Each set of words is listed once, in whichever sequence it was found.
pub fn all_for(sent: Order) -> List<Fern> {
  claim every answer in result {
    sent.asks_for(answer) and have_same_terms(answer, sent.source)
  }

  claim every goal: Fern {
    if sent.asks_for(goal) {
      any answer in result { have_same_words(answer, goal) }
    }
  }

  var found = List<Fern>()
  needed = sent.wishes.flat_map(asked => asked.wanted())
  gather(sent, needed, sent.source.with_words([]), [false; 26], edit found)
  found
}

// Adds each answer that can be made by giving words to letters that aren't settled yet.
fn gather(
  sent: Order,
  needed: [Letter],
  grown: Fern,
  take is_settled: [Bool; 26],
  edit found: List<Fern>,
) {
  claim terminates
  decreases grown.allowance - grown.words.size

  // Counting takes most of the time, and most ferns can be ruled out without it.
  fills = needed.all(letter => grown.spells(letter) and not grown.has_word_for(letter))
    and sent.is_filled_by(grown)
  if fills { found.push(grown) }
  if grown.words.size == grown.allowance { return }

  for letter in Letter.all {
    // A word whose letter never sprouts changes no leaf, so it can only join a fern that fills.
    if is_settled[Int(letter)] or not (fills or grown.spells(letter)) { continue }
    is_settled[Int(letter)] = true
    for word in words_by_letter[Int(letter)] {
      var larger = copy grown
      larger.assign(word)
      gather(sent, needed, larger, is_settled, edit found)
    }
  }
}
