test "three hints are given and counted, and no more until the words change" {
  var book = Notebook {}
  for _ in 0..4 { book.ask_for_hint(3) }
  expect book.hints(3) == (3, 3) and not book.offers_hint(3) and book.hints(2) == (0, 0)
  book.choose(2, "COCOA")
  expect book.hints(3) == (3, 3)
  book.choose(3, "NOON")
  expect book.hints(3) == (0, 3)

  // What was told doesn't come back with the words.
  book.choose(3, "NOON")
  expect book.hints(3) == (0, 3)
  book.ask_for_hint(3)
  expect book.hints(3) == (1, 4)
}

test "a word that there's no room for leaves the hint, and a full order takes no asking" {
  var book = Notebook {}
  book.ask_for_hint(1)
  book.choose(1, "DELL")
  expect book.hints(1) == (1, 1)
  book.choose(1, "REEL")
  book.ask_for_hint(1)
  expect book.hints(1) == (0, 1) and not book.offers_hint(1)
}
