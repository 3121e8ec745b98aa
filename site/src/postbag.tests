import ./helpers { fern_of, joined }
import ./recipe
import ./wording

test "the first order asks for many L leaves and no D leaves, and starts one word away" {
  first = order_numbered(1)
  expect first.wishes == [Wish.share_at_least(:l, 90), Wish.none_of(:d)]
  expect not first.is_filled_by(first.source.with_words(starting_words(1)))
  expect not first.is_filled_by(fern_of("FERN EEL"))
  expect first.is_filled_by(fern_of("FERN EEL REEL"))
}

test "the right leaves don't fill an order if the fern breaks its terms" {
  first = order_numbered(1)
  expect not first.is_filled_by(fern_of("FERN EEL REEL", unfurlings: 5))
  expect not first.is_filled_by(fern_of("FERN EEL REEL OAK"))
  expect not first.is_filled_by(fern_of("REEL EEL REEL"))
}

test "every order in the postbag can be filled, but not by any one word" {
  set_time_limit(120s)
  for number in 1..=last_number {
    sent = order_numbered(number)
    expect sent.is_filled_by(sent.source.with_words(sent.source.words))
    expect sent.source.allowance == difficulty(number).allowance
    expect 2 <= sent.wishes.size <= 4
    expect not words.all.any(word => sent.is_filled_by(sent.source.with_words([word])))
  }
}

// Saved drafts and specimens refer to orders by number. So a change to the word list or to how
// orders are derived would put them under orders that they weren't grown for.
test "the orders are the same as they have always been" {
  expect order_numbered(2).source.seed.spelling() == "CROCUS"
  expect order_numbered(2).wishes == [Wish.share_at_least(:a, 30), :none_of(:c), :exactly(:l, 15)]
  expect order_numbered(13).wishes == [
    Wish.share_at_least(:r, 30), :none_of(:s), :leaves_at_least(300), :share_between(:l, 15, 20),
  ]
}

// Each line has an order's number, its allowance, the fern that it was derived from, and its
// wishes.
const pinned: Str = embed "golden/orders.txt"

// The file has what players have been sent. Only change it to follow a new wording of the wishes.
test "all hundred orders have the terms, ferns and wishes that they were first sent with" {
  set_time_limit(120s)
  expect pinned.lines().size == last_number
  for number in 1..=last_number {
    sent = order_numbered(number)
    wishes = sent.wishes.map(asked => joined(wording.pieces(asked))).join("; ")
    expect "{number} | {sent.source.allowance} words | {recipe.write(sent.source)} | {wishes}"
      == pinned.lines()[number - 1]
  }
}
