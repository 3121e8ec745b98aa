import ./helpers { fern_of }

const day = Date { year: 2027, month: 1, day: 8 }

test "only a fern that fills the order is pressed, and a second takes the first one's place" {
  var book = Notebook {}
  sent = postbag.order_numbered(1)
  expect not book.fill(1, sent, fern_of("FERN EEL REED"), day) and not book.has_filled(1)
  expect book.fill(1, sent, fern_of("FERN EEL REEL"), day)
  expect book.fill(1, sent, fern_of("FERN REEL EEL"), day)
  expect book.specimens() == [Specimen { fern: fern_of("FERN REEL EEL"), order_number: 1, day }]
}

test "the next order skips those that are filled, and goes round at the end" {
  var book = Notebook {}
  for number in 1..=100 {
    if number != 3 and number != 7 {
      book.pressed.push(Entry { recipe: "", order_number: number, day })
    }
  }

  expect book.next_unfilled(1) == 3 and book.next_unfilled(3) == 7 and book.next_unfilled(100) == 3
  for number in [3, 7] {
    book.pressed.push(Entry { recipe: "", order_number: number, day })
  }

  expect book.next_unfilled(7) is none
}

test "discarding a fern leaves the same fern's order filled" {
  var book = Notebook {}
  grown = fern_of("FERN EEL REEL")
  expect book.fill(1, postbag.order_numbered(1), grown, day)
  book.keep(grown, day)
  expect book.specimens().map(it => it.order_number) == [none, 1]
  book.discard(grown)
  expect book.specimens().map(it => it.order_number) == [1]
}
