import ./helpers { fern_of }

const day = Date { year: 2027, month: 1, day: 8 }

test "only a fern that fills the order is pressed, and a second takes the order from the first" {
  var book = Notebook {}
  expect not book.fill(1, fern_of("FERN EEL REED"), day) and not book.has_filled(1)
  expect book.fill(1, fern_of("FERN EEL REEL"), day)
  expect book.fill(1, fern_of("FERN REEL EEL"), day)
  expect book.specimens() == [
    Specimen { fern: fern_of("FERN REEL EEL"), order_number: 1, day, hints: 0 },
    Specimen { fern: fern_of("FERN EEL REEL"), day },
  ]
}

test "the next order skips those that are filled, and goes round at the end" {
  var book = Notebook {}
  for number in 1..=100 {
    if number != 3 and number != 7 { expect book.fill(number, order_numbered(number).source, day) }
  }

  expect book.next_unfilled(1) == 3 and book.next_unfilled(3) == 7 and book.next_unfilled(100) == 3
  for number in [3, 7] { expect book.fill(number, order_numbered(number).source, day) }

  expect book.next_unfilled(7) is none
}

test "discarding a fern leaves the same fern's order filled" {
  var book = Notebook {}
  grown = fern_of("FERN EEL REEL")
  expect book.fill(1, grown, day)
  book.keep(grown, day)
  expect book.specimens().map(it => it.order_number) == [none, 1]
  book.discard(grown)
  expect book.specimens().map(it => it.order_number) == [1]
}

test "undoing a discard leaves a later pressing of the same fern as it is" {
  var book = Notebook { pressed: [Entry { recipe: "OAK-4", order_number: none, day: none }] }
  discarded = try book.discard(fern_of("OAK"))
  book.keep(fern_of("OAK"), day)
  book.put_back(discarded)
  expect book.pressed == [Entry { recipe: "OAK-4", order_number: none, day }]
}

test "two discards can both be undone, whichever comes back first" {
  var book = Notebook {}
  for seed in ["OAK", "ASH"] { book.keep(fern_of(seed), day) }
  before = book.specimens()
  discards = [try book.discard(fern_of("ASH")), try book.discard(fern_of("OAK"))]
  for i in each([0, 1], [1, 0]) { book.put_back(discards[i]) }
  expect book.specimens() == before
}

test "a saved entry only fills its order if its fern does" {
  // These have another seed, a missed wish, another age, a word too many, and no fern at all.
  written = each("OAK-2", "FERN-4-EEL-REED", "FERN-5-EEL-REEL", "FERN-4-EEL-REEL-OAK", "")
  book = Notebook { pressed: [Entry { recipe: written, order_number: 1, day }] }
  expect not book.has_filled(1) and book.next_unfilled(100) == 1
  expect book.specimens().all(it => it.order_number is none)
}

test "a fern that fills one order doesn't fill the one that it was saved under" {
  book = Notebook { pressed: [Entry { recipe: "FERN-4-EEL-REEL", order_number: 2, day }] }
  expect not book.has_filled(1) and not book.has_filled(2)
}

test "entries that were saved twice are shown and counted once" {
  earlier = Date { year: 2026, month: 12, day: 31 }
  book = Notebook {
    pressed: [
      Entry { recipe: "OAK-2", order_number: none, day: earlier },
      Entry { recipe: "FERN-4-EEL-REEL", order_number: 1, day: earlier },
      Entry { recipe: "OAK-2", order_number: 5, day },
      Entry { recipe: "FERN-4-REEL-EEL", order_number: 1, day },
    ],
  }

  expect book.specimens() == [
    Specimen { fern: fern_of("FERN REEL EEL"), order_number: 1, day },
    Specimen { fern: fern_of("OAK", unfurlings: 2), day },
  ]
}

test "the greenhouse goes back a thousand changes, and planting the same fern again isn't one" {
  var book = Notebook {}
  for step in 0..1001 {
    for _ in 0..2 { book.plant(fern_of("OAK", unfurlings: step % 13)) }
  }

  for step in reverse 0..1000 {
    expect book.can_go_back()
    book.go_back()
    expect book.greenhouse_fern() == fern_of("OAK", unfurlings: step % 13)
  }

  expect not book.can_go_back()
}

// The first two fill order 1, the third fills order 2, and the rest are near misses.
table Plant | recipe: Str            | fills: Int {
  reel      | "FERN-4-EEL-REEL"      | 1
  swapped   | "FERN-4-REEL-EEL"      | 1
  crocus    | "CROCUS-4-SISAL-COCOA" | 2
  older     | "FERN-5-EEL-REEL"      | 0
  shorter   | "FERN-4-EEL"           | 0
}

type Step =
  | fill_first(Plant)
  | fill_second(Plant)
  | keep(Plant)
  | discard(Plant)
  | ask_first
  | ask_second
  | change_first
  | reload

type Steps = List<Step> where it.size <= 12

fn Plant.grown(self) -> Fern { recipe.read(@recipe) else panic("that isn't a recipe") }

test "the herbarium agrees with a plain list" (steps: Steps) {
  // Each row has an order's number or 0, a recipe, the day of the month, and any count of hints.
  // The newest is first.
  var book = Notebook {}, model = List<(Int, Text, Int, Int?)>()
  var askings = [0; 3], counts = [0; 3]
  for i, step in steps {
    today = day.plus_days(i) else panic("that's too late")
    match step {
      :fill_first(plant) | :fill_second(plant) => {
        number = if step is :fill_first(_) { 1 } else { 2 }
        expect book.fill(number, plant.grown(), today) == (plant.fills == number)
        if plant.fills == number {
          model.retain(row => row.0 != number or row.1 != plant.recipe)
          for edit row in model {
            if row.0 == number { (row.0, row.3) = (0, none) }
          }

          model.insert(0, (number, plant.recipe, 8 + i, counts[number]))
        }
      }
      :keep(plant) => {
        book.keep(plant.grown(), today)
        model.retain(row => row.0 != 0 or row.1 != plant.recipe)
        model.insert(0, (0, plant.recipe, 8 + i, none))
      }
      :discard(plant) => {
        book.discard(plant.grown())
        model.retain(row => row.0 != 0 or row.1 != plant.recipe)
      }
      :ask_first | :ask_second => {
        number = if step is :ask_first { 1 } else { 2 }
        book.ask_for_hint(number)
        if askings[number] < 3 {
          askings[number] += 1
          counts[number] += 1
        }
      }
      :change_first => {
        book.choose(1, "REED")
        askings[1] = 0
      }
      :reload => book = try json.try_decode<Notebook>(json.encode(book))
    }

    rows = book.specimens()
      .map(it => (it.order_number else 0, recipe.write(it.fern), Int(it.day?.day else 0), it.hints))
    expect rows
      == model.filter(row => model.first_where(it => (it.0, it.1) == (row.0, row.1)) == row)
    for number in 1..=2 {
      expect book.has_filled(number) == model.any(row => row.0 == number)
      expect book.hints(number) == (askings[number], counts[number])
    }
  }
}

// A notebook as the first release saved it, with each value in a field that a test can spoil.
data SavedText {
  open_order: Str = "2",
  draft_number: Str = "1",
  draft: Str = `"FERN-4-EEL"`,
  greenhouse: Str = `"OAK-3"`,
  recipe: Str = `"FERN-4-EEL-REEL"`,
  order_number: Str = "1",
  day: Str = `"2027-01-08"`,
}

fn SavedText.notebook(self) -> Notebook? {
  pairs = "[[{@draft_number},{@draft}],[2,\"CROCUS-4\"]]"
  entry = "\{\"recipe\":{@recipe},\"order_number\":{@order_number},\"day\":{@day}}"
  pressed = "[{entry},\{\"recipe\":\"OAK-2\",\"day\":\"2027-01-08\"}]"
  read(
    "\{\"open_order\":{@open_order},\"drafts\":{pairs},\"greenhouse\":{@greenhouse},\"pressed\":{pressed}}"
  )
}

const filling = Entry { recipe: "FERN-4-EEL-REEL", order_number: 1, day }
const spare = Entry { recipe: "OAK-2", order_number: none, day }
const drafts: List<(Int, Text)> = [(1, "FERN-4-EEL"), (2, "CROCUS-4")]

const intact = Notebook {
  open_order: 2,
  drafts: Map.of(drafts, it => it),
  greenhouse: "OAK-3",
  pressed: [filling, spare],
}

expect SavedText {}.notebook() == intact

test "a bad value costs only its own field, draft or entry" {
  deep = "[".repeat(500) + "]".repeat(500)
  bad = each("1.5", "true", "[]", `{"a":1,"a":2}`, "1e999", "99999999999999999999", deep[..])
  one_draft = Notebook { ..intact, drafts: Map.of(drafts[1..], it => it) }
  expect SavedText { open_order: bad }.notebook() == Notebook { ..intact, open_order: 1 }
  expect SavedText { greenhouse: bad }.notebook() == Notebook { ..intact, greenhouse: "" }
  expect SavedText { draft_number: bad }.notebook() == one_draft
  expect SavedText { draft: bad }.notebook() == one_draft
  expect SavedText { recipe: bad }.notebook() == Notebook { ..intact, pressed: [spare] }
  expect SavedText { order_number: bad }.notebook()
    == Notebook { ..intact, pressed: [Entry { ..filling, order_number: none }, spare] }
  expect SavedText { day: bad }.notebook()
    == Notebook { ..intact, pressed: [Entry { ..filling, day: none }, spare] }
}

test "a number or a day that's out of range costs only itself" {
  bad = each("0", "101", "-1", `"2027-02-30"`, "null")
  expect SavedText { open_order: bad }.notebook() == Notebook { ..intact, open_order: 1 }
  expect SavedText { order_number: bad, day: bad }.notebook()?.pressed
    == [Entry { ..filling, order_number: none, day: none }, spare]
}

test "a bad list, or a bad row in one, leaves the rest" {
  good = `{"recipe":"OAK-2","day":"2027-01-08"}`
  expect read("\{\"drafts\":7,\"pressed\":[null,7,\{},{good}]}") == Notebook { pressed: [spare] }
  expect read(`{"greenhouse":"OAK-3","pressed":"none"}`) == Notebook { greenhouse: "OAK-3" }
  expect read(`{"uprooted":["OAK-3",7,"ASH-1"]}`) == Notebook { uprooted: ["OAK-3", "ASH-1"] }
  expect read("\{\"open_order\":1,\"open_order\":1,\"pressed\":[{good}]}")
    == Notebook { pressed: [spare] }
}

expect read(each("", "null", "[]", "7", `{"pressed":[`)) is none

fn Notebook.choose(edit self, number: OrderNumber, spelling: Str) {
  @keep_draft(number, @draft(number).toggled(words.named(spelling)))
}

fn Notebook.hints(self, number: OrderNumber) -> (Int, Int) {
  (@askings(number), @hints_asked(number))
}

test "three hints are given and counted, and no more until the words change" {
  var book = Notebook {}
  for _ in 0..4 { book.ask_for_hint(3) }
  expect book.hints(3) == (3, 3) and not book.offers_hint(3) and book.hints(2) == (0, 0)
  book.choose(2, "COCOA")
  expect book.hints(3) == (3, 3)
  book.choose(3, "NOON")
  expect book.hints(3) == (0, 3)

  // What was told doesn't come back with the words.
  book.choose(3, "NOON")
  expect book.hints(3) == (0, 3)
  book.ask_for_hint(3)
  expect book.hints(3) == (1, 4)
}

test "a word that there's no room for leaves the hint, and a full order takes no asking" {
  var book = Notebook {}
  book.ask_for_hint(1)
  book.choose(1, "DELL")
  expect book.hints(1) == (1, 1)
  book.choose(1, "REEL")
  book.ask_for_hint(1)
  expect book.hints(1) == (0, 1) and not book.offers_hint(1)
}

// Order 3 has had five hints, two of them about NOON, and order 2 has had one.
data SavedHints {
  count: Str = "5",
  recipe: Str = `"XENON-4-NOON"`,
  askings: Str = "2",
  draft: Str = `"XENON-4-NOON"`,
}

fn SavedHints.notebook(self) -> Notebook? {
  told = "[3,\{\"recipe\":{@recipe},\"askings\":{@askings}}]"
  other = `[2,{"recipe":"CROCUS-4","askings":1}]`
  rest = `"greenhouse":"OAK-3","pressed":[{"recipe":"OAK-2"}]`
  read(
    "\{\"drafts\":[[3,{@draft}]],\"hint_counts\":[[3,{@count}],[2,1]],\"told\":[{told},{other}],{rest}}"
  )
}

expect SavedHints {}.notebook()?.hints(3) == (2, 5)

test "a damaged count or hint costs only itself" {
  bad = each("-1", "1.5", "true", "null", "[]", `"many"`, "1e999", "99999999999999999999")
  whole = try SavedHints {}.notebook()
  for (damaged, left) in [
    (SavedHints { count: bad }, (2, 2)),
    (SavedHints { recipe: bad }, (0, 5)),
    (SavedHints { askings: bad }, (0, 5)),
    (SavedHints { askings: "4" }, (0, 5)),
    (SavedHints { count: bad, askings: bad }, (0, 0)),
  ] {
    book = try damaged.notebook()
    expect book.hints(3) == left and book.hints(2) == (1, 1)
    expect Notebook { ..book, hint_counts: whole.hint_counts, told: whole.told } == whole
  }

  expect read("\{\"greenhouse\":\"OAK-3\",\"hint_counts\":{bad},\"told\":{bad}}")
    == Notebook { greenhouse: "OAK-3" }
}

test "a hint goes with its draft if that's damaged, and the count stays" {
  expect SavedHints { draft: each("7", `"XENON-4-NOPE"`) }.notebook()?.hints(3) == (0, 5)
}

test "a count that's too large to add to doesn't stop the hints" {
  var book = try SavedHints { count: "{Int.max_value()}" }.notebook()
  book.ask_for_hint(3)
  expect book.hints(3) == (3, Int.max_value())
}

test "a specimen has its own order's count, as that was when it was last pressed" {
  var book = Notebook {}
  for number in [3, 3, 2] { book.ask_for_hint(number) }
  grown = fern_of("XENON NOON ONION")
  expect book.fill(3, grown, day)
  book.ask_for_hint(3)
  book.keep(grown, day)
  expect book.specimens().map(it => it.hints) == [none, 2]
  expect book.fill(3, grown, day)
  expect book.specimens().map(it => it.hints) == [3, none]
}

fn with_counts(on_specimen: Str, on_order: Str) -> Notebook? {
  entry = `"recipe":"FERN-4-EEL-REEL","order_number":1,"day":"2027-01-08"`
  read("\{\"pressed\":[\{{entry},\"hints\":{on_specimen}}],\"hint_counts\":[[1,{on_order}]]}")
}

test "a specimen's damaged count costs only itself, and a good one stands in for its order's" {
  bad = each("-1", "1.5", "null", `"many"`)
  expect with_counts(bad, "5")?.pressed == [filling] and with_counts(bad, "5")?.hints_asked(1) == 5
  expect with_counts("4", bad)?.pressed == [Entry { ..filling, hints: 4 }]
  expect with_counts("4", bad)?.hints_asked(1) == 4
}
