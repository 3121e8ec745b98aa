import test_tabs { BrowserTab, TestColor, css, open_tab, wait }

import ./helpers {
  Pressed, Saved, label_lines, open_greenhouse, open_with, open_with_text, saved_text,
}
import ./notebook
import ./words

with test_tabs

fn names(tab: BrowserTab) -> List<Text> { tab.texts(css(".herbarium li")) }

test "a specimen is kept once, however often it's pressed, and outlasts a reload" {
  tab = open_tab("/")
  tab.click("Herbarium")
  expect tab.has_text(css(".summary"), "Nothing has been pressed yet.")
  tab.click("Orders")
  tab.click("REEL")
  for _ in 0..2 {
    tab.click("Press this fern")
    tab.click("Close")
  }

  tab.reload()
  tab.click("Herbarium")
  expect tab.texts(css(".summary")) == ["1 specimen, and 1 of 100 orders filled"]
  tab.click("Fernopteris eelifolia var. reelata")
  expect tab.texts(css("dialog tbody td"))
    == ["L", "95.3%", "41", "F", "2.3%", "1", "N", "2.3%", "1"]
}

test "changing a draft leaves its specimen as it was pressed" {
  tab = open_tab("/")
  tab.click("REEL")
  tab.click("Press this fern")
  tab.press("escape")
  tab.click("ROOT")
  tab.click("Herbarium")
  expect names(tab) == ["Fernopteris eelifolia var. reelata"]
}

test "filling an order another way keeps the fern that filled it before" {
  tab = open_with(Saved {
    open_order: 3,
    drafts: [(3, "XENON-4-EIDER-NEST")],
    pressed: [Pressed { recipe: "XENON-4-NOON-ONION", order_number: 3, day: "2026-12-31" }],
  })

  tab.click("Press this fern")
  tab.click("Close")
  tab.click("Herbarium")
  expect names(tab)
    == ["Xenonopteris eiderifolia var. nestata", "Xenonopteris noonifolia var. onionata"]
  expect tab.texts(css(".summary")) == ["2 specimens, and 1 of 100 orders filled"]
  tab.click("Xenonopteris noonifolia var. onionata")
  expect label_lines(tab)[2] == "Grown for pleasure, Dec 31, 2026"
}

test "a saved fern that doesn't fill its order earns no stamp, and is kept as a plain specimen" {
  tab = open_with(Saved {
    pressed: [Pressed { recipe: "OAK-2", order_number: 1, day: "2027-01-08" }],
  })

  expect tab.is_visible("Order 1 of 100") and tab.count(css(".stamp")) == 0
  tab.click("Herbarium")
  expect tab.texts(css(".summary")) == ["1 specimen, and 0 of 100 orders filled"]

  tab.click("Orders")
  tab.click("REEL")
  tab.click("Press this fern")
  tab.click("Close")
  expect tab.count(css(".stamp")) == 1
  tab.click("Herbarium")
  expect tab.texts(css(".summary")) == ["2 specimens, and 1 of 100 orders filled"]

  tab.click("Oakopteris simplex")
  expect label_lines(tab)[2].starts_with("Grown for pleasure")
  tab.click("Discard")
  expect names(tab) == ["Fernopteris eelifolia var. reelata"]
}

test "a specimen with no date gets none from being discarded and brought back" {
  tab = open_with(Saved { pressed: [Pressed { recipe: "OAK-2" }, Pressed { recipe: "ASH-2" }] })
  for control in ["Herbarium", "Oakopteris simplex", "Discard", "Undo", "Oakopteris simplex"] {
    tab.click(control)
  }

  expect label_lines(tab)[2] == "Grown for pleasure"
  tab.click("Close")
  expect names(tab) == ["Ashopteris simplex", "Oakopteris simplex"]
}

test "an entry whose fern can't be read isn't shown, and stays in the notebook" {
  tab = open_with_text(`{"open_order":0,"pressed":[{"recipe":"OAK-2-BRACKET"},{"recipe":"ASH-1"}]}`)
  for control in ["REEL", "Press this fern", "Close", "Herbarium"] { tab.click(control) }
  expect tab.texts(css(".summary")) == ["2 specimens, and 1 of 100 orders filled"]
  expect names(tab) == ["Fernopteris eelifolia var. reelata", "Ashopteris simplex"]
  expect (try saved_text(tab)).contains(`{"recipe":"OAK-2-BRACKET"}`)
}

// A row of a thumbnail's pixels, through the label's line about hints. A sheet is 600 by 760.
fn credit_pixels(tab: BrowserTab) -> List<TestColor> {
  thumbnail = css(".herbarium canvas")
  box = tab.bounding_box(thumbnail)
  (across, down) = (box.width / 600.0, box.height / 760.0)
  List.filled_by(40, i => tab.color_at(thumbnail, (320.0 + F64(i) * 3.0) * across, 716.0 * down))
}

test "a thumbnail is drawn again when another tab presses its fern with another count of hints" {
  set_time_limit(120s)
  first = open_tab("/")
  for control in ["REEL", "Press this fern", "Close", "Herbarium"] { first.click(control) }
  wait(1s)
  unaided = credit_pixels(first)

  second = open_tab("/")
  for control in ["Take back REEL", "Ask for a hint", "REEL", "Press this fern"] {
    second.click(control)
  }

  wait(1s)
  redrawn = credit_pixels(first)
  expect names(first) == ["Fernopteris eelifolia var. reelata"] and redrawn != unaided

  // It's just what a herbarium that's opened now draws.
  for control in ["Close", "Herbarium"] { second.click(control) }
  wait(1s)
  expect credit_pixels(second) == redrawn
  first.click("Fernopteris eelifolia var. reelata")
  expect label_lines(first)[3] == "Grown with 1 hint"
}

fn saved_specimens(tab: BrowserTab) -> List<Specimen>? {
  notebook.read(try saved_text(tab))?.specimens()
}

test "whichever specimen is discarded, Undo leaves the herbarium as it was" {
  set_time_limit(120s)
  entries = [
    Pressed { recipe: "OAK-2", day: "2026-12-30" },
    Pressed { recipe: "ASH-2" },
    Pressed { recipe: "FERN-4-EEL-REEL", order_number: 1, day: "2026-12-31" },
    Pressed { recipe: "FIR-2", order_number: 2, day: "2026-12-31" },
    Pressed { recipe: "ELM-2", day: "2027-01-01" },
    Pressed { recipe: "YEW-2", day: "2027-01-02" },
    Pressed { recipe: "ELM-2", day: "2027-01-03" },
  ]
  tab = open_with(Saved { pressed: entries })
  before = try saved_specimens(tab)
  discarded = before[each(0, 1, 2, 4, 5)]
  for control in ["Herbarium", discarded.name(), "Discard"] { tab.click(control) }
  expect saved_specimens(tab) == before.filter(it => it != discarded)
  tab.click("Undo")
  expect saved_specimens(tab) == before
}

const pinned: Str = embed "golden/orders.txt"

// The page runs as JavaScript, so this also shows that it judges the orders as the other tests do.
test "a notebook with all hundred orders filled still has them all filled" {
  set_time_limit(120s)
  entries = pinned.lines().map(line => {
    cells = line.split_text(" | ").list()
    Pressed { recipe: cells[2], order_number: cells[0].to_int(), day: "2027-01-08" }
  })

  tab = open_with(Saved { pressed: entries })
  tab.click("REEL")
  tab.click("Press this fern")
  expect tab.is_visible("That’s every order filled. No collector could ask for more.")
  tab.click("Close")
  tab.click("Herbarium")
  expect tab.texts(css(".summary")) == ["100 specimens, and 100 of 100 orders filled"]
}

// Scrolls an open specimen to one of its buttons, and expects to see all of that, clear of notices.
fn expect_in_reach(tab: BrowserTab, button: Str, width: Int, height: Int) {
  tab.focus(button)
  (box, dialog) = (tab.bounding_box(button), tab.bounding_box(css("dialog")))
  expect box.x >= 0.0 and box.x + box.width <= F64(width)
  expect box.y >= max(dialog.y, 0.0) - 1.0
  expect box.y + box.height <= min(dialog.y + dialog.height, F64(height)) + 1.0
  expect tab.count(css(".toast")) == 0 or not box.overlaps(tab.bounding_box(css(".toasts")))
}

test "three specimens can be discarded under each other's notices, and all brought back" {
  set_time_limit(120s)
  (width, height) = each((390, 844), (320, 568), (1280, 800))
  tab = open_greenhouse("FERN-0-EEL-REED", unfurls: true)
  tab.resize(width, height)
  for seed in ["OAK", "TREE", "FROND"] {
    tab.type("Seed", seed)
    tab.press("enter")
    for control in ["Press this fern", "Close"] { tab.click(control) }
  }

  tab.click("Herbarium")
  pressed = names(tab)
  for name in pressed {
    tab.press_in(name, "enter")
    expect_in_reach(tab, "Discard", width, height)
    tab.click("Discard")
  }

  expect pressed.size == 3 and names(tab) == []
  for _ in 0..3 { tab.click(css(".toast:last-child button", text: "Undo")) }
  expect names(tab).sorted() == pressed.sorted()
}

test "in any window, and under any number of notices, a specimen's buttons can all be reached" {
  set_time_limit(120s)
  notices = each(1, 3, 9)
  entries = words.all[..=notices].map(seed => Pressed { recipe: "{seed.spelling()}-1-EEL-REED" })
  tab = open_with(Saved { pressed: entries })
  tab.set_reduced_motion(true)
  tab.click("Herbarium")
  for i, name in names(tab) {
    tab.press_in(name, "enter")
    if i < notices { tab.press_in("Discard", "enter") }
  }

  // The layout changes between 736 and 737. The narrowest is like 320 with half as large text
  // again.
  windows = [(213, 379), (320, 568), (568, 320), (736, 1400), (737, 280), (900, 900), (1280, 800)]
  for (width, height) in windows {
    tab.resize(width, height)
    for button in ["Close", "Save picture", "Copy link", "Discard"] {
      expect_in_reach(tab, button, width, height)
    }

    for nth in [1, notices] {
      undo = css(".toast:nth-child({nth}) button", text: "Undo")
      tab.focus(undo)
      box = tab.bounding_box(undo)
      expect box.x >= 0.0 and box.x + box.width <= F64(width)
      expect box.y >= 0.0 and box.y + box.height <= F64(height)
    }
  }

  expect tab.count(css(".toast")) == notices
}
