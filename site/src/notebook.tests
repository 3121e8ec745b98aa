// The tests in notebook/ use these too.
const day = Date { year: 2027, month: 1, day: 8 }

fn Notebook.choose(edit self, number: OrderNumber, spelling: Str) {
  @keep_draft(number, @draft(number).toggled(words.named(spelling)))
}

// The lines of an order's hint that are revealed, and its count of hints.
fn Notebook.hints(self, number: OrderNumber) -> (Int, Int) {
  (@lines_revealed(number), @hint_count(number))
}

// The first two fill order 1, the third fills order 2, and the rest are near misses.
table Plant | recipe: Str            | fills: Int {
  reel      | "FERN-4-EEL-REEL"      | 1
  swapped   | "FERN-4-REEL-EEL"      | 1
  crocus    | "CROCUS-4-SISAL-COCOA" | 2
  older     | "FERN-5-EEL-REEL"      | 0
  shorter   | "FERN-4-EEL"           | 0
}

type Step =
  | fill_first(Plant)
  | fill_second(Plant)
  | keep(Plant)
  | discard(Plant)
  | ask_first
  | ask_second
  | change_first
  | reload

type Steps = List<Step> where it.size <= 12

fn Plant.grown(self) -> Fern { recipe.read(@recipe) else panic("that isn't a recipe") }

test "the herbarium agrees with a plain list" (steps: Steps) {
  // Each row has an order's number or 0, a recipe, the day of the month, and any count of hints.
  // The newest is first.
  var book = Notebook {}, model = List<(Int, Text, Int, Int?)>()
  var askings = [0; 3], counts = [0; 3]
  for i, step in steps {
    today = day.plus_days(i) else panic("that's too late")
    match step {
      :fill_first(plant) | :fill_second(plant) => {
        number = if step is :fill_first(_) { 1 } else { 2 }
        pressed = book.fill(number, plant.grown(), today)
        expect pressed == if plant.fills == number { book.specimens().first() } else { none }
        if plant.fills == number {
          model.retain(row => row.0 != number or row.1 != plant.recipe)
          for edit row in model {
            if row.0 == number { (row.0, row.3) = (0, none) }
          }

          model.insert(0, (number, plant.recipe, 8 + i, counts[number]))
        }
      }
      :keep(plant) => {
        pressed = book.keep(plant.grown(), today)
        expect pressed == book.specimens()[0]
        model.retain(row => row.0 != 0 or row.1 != plant.recipe)
        model.insert(0, (0, plant.recipe, 8 + i, none))
      }
      :discard(plant) => {
        book.discard(plant.grown())
        model.retain(row => row.0 != 0 or row.1 != plant.recipe)
      }
      :ask_first | :ask_second => {
        number = if step is :ask_first { 1 } else { 2 }
        book.ask_for_hint(number)
        if askings[number] < 3 {
          askings[number] += 1
          counts[number] += 1
        }
      }
      :change_first => {
        book.choose(1, "REED")
        askings[1] = 0
      }
      :reload => book = try json.try_decode<Notebook>(json.encode(book))
    }

    rows = book.specimens()
      .map(it => (it.order_number else 0, recipe.write(it.fern), Int(it.day?.day else 0), it.hints))
    expect rows
      == model.filter(row => model.first_where(it => (it.0, it.1) == (row.0, row.1)) == row)
    for number in 1..=2 {
      expect book.has_filled(number) == model.any(row => row.0 == number)
      expect book.hints(number) == (askings[number], counts[number])
    }
  }
}
