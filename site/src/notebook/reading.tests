// A notebook as the first release saved it, with each value in a field that a test can spoil.
data SavedText {
  open_order: Str = "2",
  draft_number: Str = "1",
  draft: Str = `"FERN-4-EEL"`,
  greenhouse: Str = `"OAK-3"`,
  recipe: Str = `"FERN-4-EEL-REEL"`,
  order_number: Str = "1",
  day: Str = `"2027-01-08"`,
}

fn SavedText.notebook(self) -> Notebook? {
  pairs = "[[{@draft_number},{@draft}],[2,\"CROCUS-4\"]]"
  entry = "\{\"recipe\":{@recipe},\"order_number\":{@order_number},\"day\":{@day}}"
  pressed = "[{entry},\{\"recipe\":\"OAK-2\",\"day\":\"2027-01-08\"}]"
  read(
    "\{\"open_order\":{@open_order},\"drafts\":{pairs},\"greenhouse\":{@greenhouse},\"pressed\":{pressed}}"
  )
}

const filling = Entry { recipe: "FERN-4-EEL-REEL", order_number: 1, day }
const spare = Entry { recipe: "OAK-2", order_number: none, day }
const drafts: List<(Int, Text)> = [(1, "FERN-4-EEL"), (2, "CROCUS-4")]

const intact = Notebook {
  open_order: 2,
  drafts: Map.of(drafts, it => it),
  greenhouse: "OAK-3",
  pressed: [filling, spare],
}

expect SavedText {}.notebook() == intact

test "a bad value costs only its own field, draft or entry" {
  deep = "[".repeat(500) + "]".repeat(500)
  bad = each("1.5", "true", "[]", `{"a":1,"a":2}`, "1e999", "99999999999999999999", deep[..])
  one_draft = Notebook { ..intact, drafts: Map.of(drafts[1..], it => it) }
  expect SavedText { open_order: bad }.notebook() == Notebook { ..intact, open_order: 1 }
  expect SavedText { greenhouse: bad }.notebook() == Notebook { ..intact, greenhouse: "" }
  expect SavedText { draft_number: bad }.notebook() == one_draft
  expect SavedText { draft: bad }.notebook() == one_draft
  expect SavedText { recipe: bad }.notebook() == Notebook { ..intact, pressed: [spare] }
  expect SavedText { order_number: bad }.notebook()
    == Notebook { ..intact, pressed: [Entry { ..filling, order_number: none }, spare] }
  expect SavedText { day: bad }.notebook()
    == Notebook { ..intact, pressed: [Entry { ..filling, day: none }, spare] }
}

test "a number or a day that's out of range costs only itself" {
  bad = each("0", "101", "-1", `"2027-02-30"`, "null")
  expect SavedText { open_order: bad }.notebook() == Notebook { ..intact, open_order: 1 }
  expect SavedText { order_number: bad, day: bad }.notebook()?.pressed
    == [Entry { ..filling, order_number: none, day: none }, spare]
}

test "a bad list, or a bad row in one, leaves the rest" {
  good = `{"recipe":"OAK-2","day":"2027-01-08"}`
  expect read("\{\"drafts\":7,\"pressed\":[null,7,\{},{good}]}") == Notebook { pressed: [spare] }
  expect read(`{"greenhouse":"OAK-3","pressed":"none"}`) == Notebook { greenhouse: "OAK-3" }
  expect read(`{"uprooted":["OAK-3",7,"ASH-1"]}`) == Notebook { uprooted: ["OAK-3", "ASH-1"] }
  expect read("\{\"open_order\":1,\"open_order\":1,\"pressed\":[{good}]}")
    == Notebook { pressed: [spare] }
}

expect read(each("", "null", "[]", "7", `{"pressed":[`)) is none

// Order 3 has had five hints, two of them about NOON, and order 2 has had one.
data SavedHints {
  count: Str = "5",
  recipe: Str = `"XENON-4-NOON"`,
  askings: Str = "2",
  draft: Str = `"XENON-4-NOON"`,
}

fn SavedHints.notebook(self) -> Notebook? {
  told = "[3,\{\"recipe\":{@recipe},\"askings\":{@askings}}]"
  other = `[2,{"recipe":"CROCUS-4","askings":1}]`
  rest = `"greenhouse":"OAK-3","pressed":[{"recipe":"OAK-2"}]`
  read(
    "\{\"drafts\":[[3,{@draft}]],\"hint_counts\":[[3,{@count}],[2,1]],\"told\":[{told},{other}],{rest}}"
  )
}

expect SavedHints {}.notebook()?.hints(3) == (2, 5)

test "a damaged count or hint costs only itself" {
  bad = each("-1", "1.5", "true", "null", "[]", `"many"`, "1e999", "99999999999999999999")
  whole = try SavedHints {}.notebook()
  for (damaged, left) in [
    (SavedHints { count: bad }, (2, 2)),
    (SavedHints { recipe: bad }, (0, 5)),
    (SavedHints { askings: bad }, (0, 5)),
    (SavedHints { askings: "4" }, (0, 5)),
    (SavedHints { count: bad, askings: bad }, (0, 0)),
  ] {
    book = try damaged.notebook()
    expect book.hints(3) == left and book.hints(2) == (1, 1)
    expect Notebook { ..book, hint_counts: whole.hint_counts, open_hints: whole.open_hints }
      == whole
  }

  expect read("\{\"greenhouse\":\"OAK-3\",\"hint_counts\":{bad},\"told\":{bad}}")
    == Notebook { greenhouse: "OAK-3" }
}

test "a hint goes with its draft if that's damaged, and the count stays" {
  expect SavedHints { draft: each("7", `"XENON-4-NOPE"`) }.notebook()?.hints(3) == (0, 5)
}

test "a count that's too large to add to doesn't stop the hints" {
  var book = try SavedHints { count: "{Int.max_value()}" }.notebook()
  book.ask_for_hint(3)
  expect book.hints(3) == (3, Int.max_value())
}

fn with_counts(on_specimen: Str, on_order: Str) -> Notebook? {
  entry = `"recipe":"FERN-4-EEL-REEL","order_number":1,"day":"2027-01-08"`
  read("\{\"pressed\":[\{{entry},\"hints\":{on_specimen}}],\"hint_counts\":[[1,{on_order}]]}")
}

test "a specimen's damaged count costs only itself, and a good one stands in for its order's" {
  bad = each("-1", "1.5", "null", `"many"`)
  expect with_counts(bad, "5")?.pressed == [filling] and with_counts(bad, "5")?.hint_count(1) == 5
  expect with_counts("4", bad)?.pressed == [Entry { ..filling, hints: 4 }]
  expect with_counts("4", bad)?.hint_count(1) == 4
}

// Order 1 has a hint that was asked for twice, and a specimen. The bad field has it salvaged.
test "a count that can be read stands, and a lost one is the larger of its hint's and specimen's" {
  (on_specimen, on_order, expected) = each((1, -1, 2), (4, -1, 4), (4, 1, 1), (4, 0, 0), (1, 7, 7))
  pressed = json.fill_raw(`[{"recipe": "OAK-2", "order_number": 1, "hints": ?}]`, on_specimen)
  hint = json.fill_raw(`[[1, {"recipe": "FERN-4", "askings": 2}]]`)
  text = json.fill(
    `{"open_order": 0, "pressed": ?, "hint_counts": [[1, ?]], "told": ?}`,
    pressed,
    on_order,
    hint,
  )
  expect read(text)?.hint_count(1) == expected
}

test "a notebook is written just as it has been since hints were counted" {
  text = `{"open_order":2,"drafts":[[3,"XENON-4-NOON"]],"greenhouse":"OAK-3","uprooted":[""],`
    + `"pressed":[{"recipe":"FERN-4-EEL-REEL","order_number":1,"day":"2027-01-08","hints":4}],`
    + `"hint_counts":[[3,5],[1,4]],"told":[[3,{"recipe":"XENON-4-NOON","askings":2}]]}`
  expect json.encode(try read(text)) == text
  expect json.encode(try salvage(text)) == text
}
