import ../helpers { fern_of }

test "only a fern that fills the order is pressed, and a second takes the order from the first" {
  var book = Notebook {}
  expect book.fill(1, fern_of("FERN EEL REED"), day) is none and not book.has_filled(1)
  expect book.fill(1, fern_of("FERN EEL REEL"), day) is not none
  expect book.fill(1, fern_of("FERN REEL EEL"), day) is not none
  expect book.specimens() == [
    Specimen { fern: fern_of("FERN REEL EEL"), order_number: 1, day, hints: 0 },
    Specimen { fern: fern_of("FERN EEL REEL"), day },
  ]
}

test "the next order skips those that are filled, and goes round at the end" {
  var book = Notebook {}
  for number in 1..=100 {
    if number != 3 and number != 7 {
      expect book.fill(number, order_numbered(number).source, day) is not none
    }
  }

  expect book.next_unfilled(1) == 3 and book.next_unfilled(3) == 7 and book.next_unfilled(100) == 3
  for number in [3, 7] {
    expect book.fill(number, order_numbered(number).source, day) is not none
  }

  expect book.next_unfilled(7) is none
}

test "discarding a fern leaves the same fern's order filled" {
  var book = Notebook {}
  grown = fern_of("FERN EEL REEL")
  expect book.fill(1, grown, day) is not none
  book.keep(grown, day)
  expect book.specimens().map(it => it.order_number) == [none, 1]
  book.discard(grown)
  expect book.specimens().map(it => it.order_number) == [1]
}

test "undoing a discard leaves a later pressing of the same fern as it is" {
  var book = Notebook { pressed: [Entry { recipe: "OAK-4", order_number: none, day: none }] }
  discarded = try book.discard(fern_of("OAK"))
  book.keep(fern_of("OAK"), day)
  book.put_back(discarded)
  expect book.pressed == [Entry { recipe: "OAK-4", order_number: none, day }]
}

test "two discards can both be undone, whichever comes back first" {
  var book = Notebook {}
  for seed in ["OAK", "ASH"] { book.keep(fern_of(seed), day) }
  before = book.specimens()
  discards = [try book.discard(fern_of("ASH")), try book.discard(fern_of("OAK"))]
  for i in each([0, 1], [1, 0]) { book.put_back(discards[i]) }
  expect book.specimens() == before
}

test "a saved entry only fills its order if its fern does" {
  // These have another seed, a missed wish, another age, a word too many, and no fern at all.
  written = each("OAK-2", "FERN-4-EEL-REED", "FERN-5-EEL-REEL", "FERN-4-EEL-REEL-OAK", "")
  book = Notebook { pressed: [Entry { recipe: written, order_number: 1, day }] }
  expect not book.has_filled(1) and book.next_unfilled(100) == 1
  expect book.specimens().all(it => it.order_number is none)
}

test "a fern that fills one order doesn't fill the one that it was saved under" {
  book = Notebook { pressed: [Entry { recipe: "FERN-4-EEL-REEL", order_number: 2, day }] }
  expect not book.has_filled(1) and not book.has_filled(2)
}

test "entries that were saved twice are shown and counted once" {
  earlier = Date { year: 2026, month: 12, day: 31 }
  book = Notebook {
    pressed: [
      Entry { recipe: "OAK-2", order_number: none, day: earlier },
      Entry { recipe: "FERN-4-EEL-REEL", order_number: 1, day: earlier },
      Entry { recipe: "OAK-2", order_number: 5, day },
      Entry { recipe: "FERN-4-REEL-EEL", order_number: 1, day },
    ],
  }

  expect book.specimens() == [
    Specimen { fern: fern_of("FERN REEL EEL"), order_number: 1, day },
    Specimen { fern: fern_of("OAK", unfurlings: 2), day },
  ]
}

test "a specimen has its own order's count, as that was when it was last pressed" {
  var book = Notebook {}
  for number in [3, 3, 2] { book.ask_for_hint(number) }
  grown = fern_of("XENON NOON ONION")
  expect book.fill(3, grown, day) is not none
  book.ask_for_hint(3)
  book.keep(grown, day)
  expect book.specimens().map(it => it.hints) == [none, 2]
  expect book.fill(3, grown, day) is not none
  expect book.specimens().map(it => it.hints) == [3, none]
}
