// How wishes, hints and figures are put into words.
import ./census { Census }
import ./hint { Hint }
import ./wish { Wish }
import ./words { Letter }

// Collectors' limits are multiples of 5%, and a share that just misses one must never look as if it
// meets it. So a share is rounded down, and says so if that lands it on a limit.
pub fn share(count: Int, total: Int) -> Text {
  if count == 0 { return "0%" }
  if count * 100 % total == 0 { return "{count * 100 / total}%" }
  tenths = count * 1000 / total
  if tenths == 0 { return "under 0.1%" }
  if tenths % 50 == 0 { "over {tenths / 10}%" } else { "{tenths / 10}.{tenths % 10}%" }
}

// The letters that a wish or a hint names are kept apart from the rest of its words, so that they
// can be picked.
pub type Piece = text(Text) | letter(Letter)

pub fn pieces(asked: Wish) -> List<Piece> {
  match asked {
    :share_at_least(letter, percent) => about("At least {percent}% ", letter)
    :share_between(letter, low, high) => about("From {low}% to {high}% ", letter)
    :none_of(letter) => about("No ", letter)
    :exactly(letter, count) => about("Exactly {count} ", letter)
    :twice_as_many(letter, other) =>
      about("Some ", other) + [Piece.text(", and at least twice as many "), :letter(letter)]
    :leaves_at_least(count) => [:text("At least {count.with_commas()} leaves in all")]
  }
}

fn about(amount: Str, letter: Letter) -> List<Piece> {
  [:text(amount), :letter(letter), :text(" leaves")]
}

// How a fern stands on the figure that a wish is about.
pub fn standing(asked: Wish, census: Census) -> Text {
  match asked {
    :share_at_least(letter, _) | :share_between(letter, _, _) =>
      share(census.leaves(letter), census.all_leaves())
    :none_of(letter) | :exactly(letter, _) => census.leaves(letter).with_commas()
    :twice_as_many(letter, other) => {
      counts = [other, letter].map(it => "{census.leaves(it).with_commas()} {it.capital()}")
      counts.join(" and ")
    }
    :leaves_at_least(_) => census.all_leaves().with_commas()
  }
}

// What a hint tells at each asking.
pub fn telling(found: Hint) -> List<List<Piece>> {
  (letter, word) = (found.word.initial(), found.word.spelling())
  change = if found.is_taking_back {
    "Take back {word}."
  } else {
    "Give {letter.capital()} the word {word}."
  }

  [
    [:text("{found.changes_left.with_noun("change")} from filling this order.")],
    [:text("Look at the letter "), :letter(letter), :text(".")],
    [:text(change)],
  ]
}
