// How wishes and figures are put into words.
import ./census { Census }
import ./wish { Wish }

// Collectors' limits are multiples of 5%, and a share that just misses one must never look as if it
// meets it. So a share is rounded down, and says so if that lands it on a limit.
pub fn share(count: Int, total: Int) -> Text {
  if count == 0 { return "0%" }
  if count * 100 % total == 0 { return "{count * 100 / total}%" }
  tenths = count * 1000 / total
  if tenths == 0 { return "under 0.1%" }
  if tenths % 50 == 0 { "over {tenths / 10}%" } else { "{tenths / 10}.{tenths % 10}%" }
}

pub fn request(asked: Wish) -> Text {
  match asked {
    :share_at_least(letter, percent) => "At least {percent}% {letter.capital()} leaves"
    :share_between(letter, low, high) => "From {low}% to {high}% {letter.capital()} leaves"
    :none_of(letter) => "No {letter.capital()} leaves"
    :exactly(letter, count) => "Exactly {count} {letter.capital()} leaves"
    :twice_as_many(letter, other) =>
      "Some {other.capital()} leaves, and at least twice as many {letter.capital()}"
    :leaves_at_least(count) => "At least {count.with_commas()} leaves in all"
  }
}

// How a fern stands on the figure that a wish is about.
pub fn standing(asked: Wish, census: Census) -> Text {
  match asked {
    :share_at_least(letter, _) | :share_between(letter, _, _) =>
      share(census.leaves(letter), census.all_leaves())
    :none_of(letter) | :exactly(letter, _) => census.leaves(letter).with_commas()
    :twice_as_many(letter, other) => {
      counts = [other, letter].map(it => "{census.leaves(it).with_commas()} {it.capital()}")
      counts.join(" and ")
    }
    :leaves_at_least(_) => census.all_leaves().with_commas()
  }
}
