import ./helpers { fern_of }

const day = Date { year: 2027, month: 1, day: 8 }

test "only a fern that fills the order is pressed, and a second takes the first one's place" {
  var book = Notebook {}
  expect not book.fill(1, fern_of("FERN EEL REED"), day) and not book.has_filled(1)
  expect book.fill(1, fern_of("FERN EEL REEL"), day)
  expect book.fill(1, fern_of("FERN REEL EEL"), day)
  expect book.specimens() == [Specimen { fern: fern_of("FERN REEL EEL"), order_number: 1, day }]
}

test "the next order skips those that are filled, and goes round at the end" {
  var book = Notebook {}
  for number in 1..=100 {
    if number != 3 and number != 7 { expect book.fill(number, order_numbered(number).source, day) }
  }

  expect book.next_unfilled(1) == 3 and book.next_unfilled(3) == 7 and book.next_unfilled(100) == 3
  for number in [3, 7] { expect book.fill(number, order_numbered(number).source, day) }

  expect book.next_unfilled(7) is none
}

test "discarding a fern leaves the same fern's order filled" {
  var book = Notebook {}
  grown = fern_of("FERN EEL REEL")
  expect book.fill(1, grown, day)
  book.keep(grown, day)
  expect book.specimens().map(it => it.order_number) == [none, 1]
  book.discard(grown)
  expect book.specimens().map(it => it.order_number) == [1]
}

test "a saved entry only fills its order if its fern does" {
  // These have another seed, a missed wish, another age, a word too many, and no fern at all.
  written = each("OAK-2", "FERN-4-EEL-REED", "FERN-5-EEL-REEL", "FERN-4-EEL-REEL-OAK", "")
  book = Notebook { pressed: [Entry { recipe: written, order_number: 1, day }] }
  expect not book.has_filled(1) and book.next_unfilled(100) == 1
  expect book.specimens().all(it => it.order_number is none)
}

test "a fern that fills one order doesn't fill the one that it was saved under" {
  book = Notebook { pressed: [Entry { recipe: "FERN-4-EEL-REEL", order_number: 2, day }] }
  expect not book.has_filled(1) and not book.has_filled(2)
}

test "entries that were saved twice are shown and counted once" {
  earlier = Date { year: 2026, month: 12, day: 31 }
  book = Notebook {
    pressed: [
      Entry { recipe: "OAK-2", order_number: none, day: earlier },
      Entry { recipe: "FERN-4-EEL-REEL", order_number: 1, day: earlier },
      Entry { recipe: "OAK-2", order_number: 5, day },
      Entry { recipe: "FERN-4-REEL-EEL", order_number: 1, day },
    ],
  }

  expect book.specimens() == [
    Specimen { fern: fern_of("FERN REEL EEL"), order_number: 1, day },
    Specimen { fern: fern_of("OAK", unfurlings: 2), day },
  ]
}

// The first two fill order 1, the third fills order 2, and the rest are near misses.
table Plant | recipe: Str            | fills: Int {
  reel      | "FERN-4-EEL-REEL"      | 1
  swapped   | "FERN-4-REEL-EEL"      | 1
  crocus    | "CROCUS-4-SISAL-COCOA" | 2
  older     | "FERN-5-EEL-REEL"      | 0
  shorter   | "FERN-4-EEL"           | 0
}

type Step = fill_first(Plant) | fill_second(Plant) | keep(Plant) | discard(Plant) | reload
type Steps = List<Step> where it.size <= 12

fn Plant.grown(self) -> Fern { recipe.read(@recipe) else panic("that isn't a recipe") }

test "the herbarium agrees with a plain list" (steps: Steps) {
  // Each row has an order's number or 0, a recipe, and the day of the month. The newest is first.
  var book = Notebook {}, model = List<(Int, Text, Int)>()
  for i, step in steps {
    today = day.plus_days(i) else panic("that's too late")
    match step {
      :fill_first(plant) | :fill_second(plant) => {
        number = if step is :fill_first(_) { 1 } else { 2 }
        expect book.fill(number, plant.grown(), today) == (plant.fills == number)
        if plant.fills == number {
          model.retain(row => row.0 != number)
          model.insert(0, (number, plant.recipe, 8 + i))
        }
      }
      :keep(plant) => {
        book.keep(plant.grown(), today)
        model.retain(row => row.0 != 0 or row.1 != plant.recipe)
        model.insert(0, (0, plant.recipe, 8 + i))
      }
      :discard(plant) => {
        book.discard(plant.grown())
        model.retain(row => row.0 != 0 or row.1 != plant.recipe)
      }
      :reload => book = try json.try_decode<Notebook>(json.encode(book))
    }

    rows = book.specimens()
      .map(it => (it.order_number else 0, recipe.write(it.fern), Int(it.day?.day else 0)))
    expect rows == model
    for number in 1..=2 {
      expect book.has_filled(number) == model.any(row => row.0 == number)
    }
  }
}
