import test_tabs { BrowserTab, css, open_tab, wait }

import ./helpers { label_lines, open_order, open_with_text, saved_text, specimen_link }

with test_tabs

fn ask(tab: BrowserTab, times: Int = 1) {
  for _ in 0..times { tab.click("Ask for a hint") }
}

// What has been told, once there has been time to work it out, and then the count.
fn shown(tab: BrowserTab) -> List<Text> {
  wait(100ms)
  tab.texts(css(".told p")) + tab.texts(css(".asking small"))
}

const about_noon: List<Text> = [
  "1 change from filling this order.",
  "Look at the letter O.",
  "Give O the word ONION.",
]

test "each asking tells one thing more, which stays until the order's words change" {
  set_time_limit(120s)
  tab = open_order(3, draft: "XENON-4-NOON")
  expect shown(tab) == ["Hints asked: 0"]
  for times in 1..=3 {
    ask(tab)
    expect shown(tab) == about_noon[..times] + ["Hints asked: {times}"]
  }

  expect not tab.is_visible("Ask for a hint") and tab.is_visible("Your words 1 of 2")
  tab.click("Next order")
  expect shown(tab) == ["Hints asked: 0"]
  tab.click("HAZEL")
  for control in ["Previous order", "Herbarium", "Orders"] { tab.click(control) }
  expect shown(tab) == about_noon + ["Hints asked: 3"]
  tab.reload()
  expect shown(tab) == about_noon + ["Hints asked: 3"] and not tab.is_visible("Ask for a hint")

  for control in ["Letter O", "ONION"] { tab.click(control) }
  expect shown(tab) == ["Hints asked: 3"] and not tab.is_visible("Ask for a hint")
  tab.click("Take back ONION")
  expect shown(tab) == ["Hints asked: 3"]
  ask(tab)
  expect shown(tab) == [about_noon[0], "Hints asked: 4"]
}

test "a hint that's still being worked out is never shown for other words" {
  tab = open_order(3, draft: "XENON-4-NOON")
  ask(tab)
  expect tab.texts(css(".told p")) == ["Looking for the nearest fern…"]
  tab.click("Take back NOON")
  expect shown(tab) == ["Hints asked: 1"]
  ask(tab)
  expect shown(tab) == ["2 changes from filling this order.", "Hints asked: 2"]
  tab.click("NOON")
  ask(tab)
  expect tab.texts(css(".told p")) == ["Looking for the nearest fern…"]
  expect shown(tab) == [about_noon[0], "Hints asked: 3"]
}

test "two tabs that ask in turn share the hint and its count" {
  set_time_limit(120s)
  first = open_order(3, draft: "XENON-4-NOON")
  second = open_tab("/")
  for tab in [first, second, first] { ask(tab) }
  for tab in [first, second] { expect shown(tab) == about_noon + ["Hints asked: 3"] }
  second.click("Take back NOON")
  expect shown(first) == ["Hints asked: 3"]
}

test "the finder costs no hint, and leaves what was told" {
  tab = open_order(3, draft: "XENON-4-NOON")
  ask(tab)
  for control in ["Word finder", "Words that hold I"] { tab.click(control) }
  expect shown(tab) == [about_noon[0], "Hints asked: 1"]
  tab.click("ONION")
  expect shown(tab) == ["Hints asked: 1"]
}

test "when the button goes, the focus stays by the hint, and Tab goes on from there" {
  tab = open_order(3, draft: "XENON-4-NOON")
  tab.focus("Ask for a hint")
  for _ in 0..3 { tab.press("enter") }
  expect tab.is_focused(css(".hints"))
  tab.press("tab")
  expect tab.is_focused(css(".drawing canvas"))
}

test "on a phone, the hint can be read while a word is chosen, in the finder too" {
  set_time_limit(120s)
  tab = open_order(3, draft: "XENON-4-NOON")
  tab.resize(320, 560)
  ask(tab, times: 3)
  wait(100ms)
  for controls in [["Pick a letter", "Letter O"], ["Word finder", "Words that hold I"]] {
    for control in controls { tab.click(control) }
    tab.focus("ONION")
    expect tab.texts(css(".reminder .hint")) == [about_noon.join(" ")]
    (bar, word) = (tab.bounding_box(css(".reminder")), tab.bounding_box("ONION"))
    expect word.y >= 0.0 and word.y + word.height <= bar.y and bar.y + bar.height <= 560.5
    expect not tab.overflows_horizontally(css("html"))
  }
}

// What the specimen that's open says about hints.
fn credit(tab: BrowserTab) -> List<Text> { label_lines(tab)[3..] }

fn credit_of(tab: BrowserTab, name: Str) -> List<Text> {
  for control in ["Herbarium", name] { tab.click(control) }
  lines = credit(tab)
  for control in ["Close", "Orders"] { tab.click(control) }
  lines
}

test "a specimen keeps the count that it was pressed with, for as long as it fills its order" {
  set_time_limit(120s)
  tab = open_order(3, draft: "XENON-4-NOON")
  ask(tab, times: 3)
  for control in ["Letter O", "ONION", "Press this fern"] { tab.click(control) }
  expect credit(tab) == ["Grown with 3 hints"]
  for control in ["Close", "Take back ONION"] { tab.click(control) }
  ask(tab)
  expect shown(tab) == [about_noon[0], "Hints asked: 4"]
  expect credit_of(tab, "Xenonopteris noonifolia var. onionata") == ["Grown with 3 hints"]

  for control in ["Take back NOON", "Letter E", "EIDER", "Letter N", "NEST", "Press this fern"] {
    tab.click(control)
  }

  expect credit(tab) == ["Grown with 4 hints"]
  link = specimen_link(tab)
  tab.click("Close")
  expect credit_of(tab, "Xenonopteris noonifolia var. onionata") == []
  tab.visit(link)
  expect label_lines(tab)[0] == "XENON, with EIDER and NEST" and credit(tab) == []
}

test "a hint that another tab asked for is on the specimen, even if it never arrived" {
  set_time_limit(120s)
  first = open_order(1, draft: "FERN-4-EEL-REED")
  second = open_tab("/")
  ask(second)
  for control in ["REEL", "Press this fern"] { first.click(control) }
  expect credit(first) == ["Grown with 1 hint"]
}

test "a notebook from before hints were counted keeps its work, and starts counting from 0" {
  set_time_limit(120s)
  tab = open_with_text(
    `{"open_order":1,"drafts":[[1,"FERN-4-EEL-REEL"],[2,"CROCUS-4-COCOA"]],"greenhouse":"",`
      + `"uprooted":[],"pressed":[{"recipe":"FERN-4-EEL-REEL","order_number":1,"day":"2026-12-31"}]}`
  )
  expect tab.count(css(".stamp")) == 1 and shown(tab) == ["Hints asked: 0"]
  tab.click("Next order")
  ask(tab)
  expect shown(tab) == ["1 change from filling this order.", "Hints asked: 1"]
  for control in ["Letter S", "SISAL", "Press this fern"] { tab.click(control) }
  expect credit(tab) == ["Grown with 1 hint"]
  for control in ["Close", "Herbarium", "Fernopteris eelifolia var. reelata"] { tab.click(control) }
  expect label_lines(tab)[2..] == ["Grown for Lady Lavinia Loam, Dec 31, 2026"]
}

test "in a short window, the last hint is scrolled into view, however quickly it's asked for" {
  tab = open_order(44, draft: "GLEN-6-EGRET-ZINC-QUAIL-JAY")
  tab.resize(1100, 560)
  pause = each(0ms, 100ms)
  for _ in 0..3 {
    ask(tab)
    wait(pause)
  }

  expect shown(tab)[2] == "Take back JAY."
  (panel, last) = (tab.bounding_box(css(".brief")), tab.bounding_box(css(".told p:last-child")))
  expect last.y + last.height <= panel.y + panel.height
}

test "a hint's letter opens its own words in place of the finder, and changes nothing else" {
  set_time_limit(120s)
  (width, place) = each((1280, ".told"), (320, ".reminder .hint"))
  tab = open_tab("/")
  tab.set_reduced_motion(true)
  tab.resize(width, 560)
  tab.click(css(".wishes button", text: "L"))
  ask(tab, times: 2)
  before = shown(tab)
  expect before == ["1 change from filling this order.", "Look at the letter R.", "Hints asked: 2"]
  notebook = saved_text(tab)

  letter = css("{place} button", text: "R")
  for by_keyboard in [false, true] {
    expect tab.is_visible(css(".finds"))
    if by_keyboard { tab.press_in(letter, "enter") } else { tab.click(letter) }
    expect tab.texts(css(".choice")) == ["RAIN", "REED", "REEL", "RILL", "ROOT", "RIVER", "RACHIS"]
    expect tab.texts(css(".chosen li")) == ["E → EEL", "R → REED"]
    expect shown(tab) == before and saved_text(tab) == notebook
    bottom = if width == 320 { tab.bounding_box(css(".reminder")).y } else { 560.0 }
    expect tab.bounding_boxes(css(".choice")).all(box => 0.0 <= box.y <= bottom - box.height)
    expect tab.is_focused(css("#sprouts-title"))
    tab.press("tab")
    expect tab.is_focused("RAIN")

    // The next pick has another letter to turn from.
    for control in ["Letter N", "Word finder"] { tab.click(control) }
  }
}

test "in any window, a hint's letter brings all of its words into view" {
  set_time_limit(120s)

  // This has a long wish and a long hint, so its bar is as tall as any.
  tab = open_order(21, draft: "AZALEA-6-ZINC-LEAF")
  ask(tab, times: 3)
  expect shown(tab)[1] == "Look at the letter C."
  for (width, height) in [(320, 560), (640, 400), (1000, 480), (1280, 480)] {
    tab.resize(width, height)
    for place in if width < 1280 { [".told", ".reminder .hint"] } else { [".told"] } {
      tab.click("Word finder")
      tab.focus(css(".wishes li:first-child button"))
      tab.click(css("{place} button"))
      bottom = if width < 1280 { tab.bounding_box(css(".reminder")).y } else { F64(height) }
      boxes = tab.bounding_boxes(css(".choice"))
      expect boxes.size == 7 and boxes.all(box => box.y >= 0.0 and box.y + box.height <= bottom)
      expect not tab.overflows_horizontally(css("html"))
    }
  }
}
