import ./helpers { fern_of }

const day = Date { year: 2027, month: 1, day: 8 }

test "only a fern that fills the order is pressed, and a second takes the first one's place" {
  var book = Notebook {}
  expect not book.fill(1, fern_of("FERN EEL REED"), day) and not book.has_filled(1)
  expect book.fill(1, fern_of("FERN EEL REEL"), day)
  expect book.fill(1, fern_of("FERN REEL EEL"), day)
  expect book.specimens() == [Specimen { fern: fern_of("FERN REEL EEL"), order_number: 1, day }]
}

test "the next order skips those that are filled, and goes round at the end" {
  var book = Notebook {}
  for number in 1..=100 {
    if number != 3 and number != 7 { expect book.fill(number, order_numbered(number).source, day) }
  }

  expect book.next_unfilled(1) == 3 and book.next_unfilled(3) == 7 and book.next_unfilled(100) == 3
  for number in [3, 7] { expect book.fill(number, order_numbered(number).source, day) }

  expect book.next_unfilled(7) is none
}

test "discarding a fern leaves the same fern's order filled" {
  var book = Notebook {}
  grown = fern_of("FERN EEL REEL")
  expect book.fill(1, grown, day)
  book.keep(grown, day)
  expect book.specimens().map(it => it.order_number) == [none, 1]
  book.discard(grown)
  expect book.specimens().map(it => it.order_number) == [1]
}

test "a saved entry only fills its order if its fern does" {
  // These have another seed, a missed wish, another age, a word too many, and no fern at all.
  written = each("OAK-2", "FERN-4-EEL-REED", "FERN-5-EEL-REEL", "FERN-4-EEL-REEL-OAK", "")
  book = Notebook { pressed: [Entry { recipe: written, order_number: 1, day }] }
  expect not book.has_filled(1) and book.next_unfilled(100) == 1
  expect book.specimens().all(it => it.order_number is none)
}

test "a fern that fills one order doesn't fill the one that it was saved under" {
  book = Notebook { pressed: [Entry { recipe: "FERN-4-EEL-REEL", order_number: 2, day }] }
  expect not book.has_filled(1) and not book.has_filled(2)
}
