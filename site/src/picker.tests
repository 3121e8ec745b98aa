import test_tabs { BoundingBox, BrowserTab, css, open_tab, role }

import ./helpers { Saved, caption, chosen, label_lines, open_greenhouse, open_order, open_with }

with test_tabs

fn found(tab: BrowserTab) -> List<Text> { tab.texts(css(".finds .choice")) }

test "in the greenhouse, a word from the finder replaces another, and Go back restores that" {
  tab = open_greenhouse("FERN-4-EEL-REED", unfurls: true)
  for control in ["Word finder", "Words that hold V"] { tab.click(control) }
  expect found(tab) == ["RIVER", "CLOVER", "HIVE", "IVY", "OLIVE", "QUIVER", "VELVET"]
  expect tab.texts(css(".near .choice")) == ["RIVER"]
  tab.click("RIVER")
  expect chosen(tab) == ["E → EEL", "R → RIVER"] and tab.is_focused("RIVER")
  expect tab.texts(css(".near .choice")) == ["IVY", "RIVER", "VELVET"]
  tab.click("Go back")
  expect chosen(tab) == ["E → EEL", "R → REED"]
  tab.click("Words that hold Q")
  expect found(tab) == [] and tab.is_visible("No words hold Q after the first letter")
  tab.click("Words that hold J")
  expect found(tab) == ["JUJUBE"] and tab.is_visible("1 word holds J after the first letter")
}

test "the finder keeps to the allowance, and choosing a word again takes it back" {
  tab = open_tab("/")
  for control in ["Word finder", "Words that hold L"] { tab.click(control) }
  expect tab.is_disabled("DELL") and tab.is_disabled("GULL")
  expect tab.is_visible("No words to spare. Swap one, or take one back.")
  tab.click("EEL")
  expect chosen(tab) == ["R → REED"] and tab.count(css(".finds :disabled, .finds .aside")) == 0
  tab.click("GULL")
  expect chosen(tab) == ["R → REED", "G → GULL"] and tab.is_disabled("EEL")
}

test "a letter's own words come back when they're asked for, or the order turns" {
  tab = open_tab("/")
  for control in ["Word finder", "Words that hold L"] { tab.click(control) }
  tab.click(role(:tab, "Pick a letter"))
  expect tab.is_visible("R grows into…") and found(tab) == []
  for control in ["Word finder", "Next order"] { tab.click(control) }
  expect tab.is_visible("C grows into…") and found(tab) == []
}

test "the finder opens at the letter that's picked, and looking at another there leaves that" {
  set_time_limit(120s)
  tab = open_tab("/")
  for control in ["Greenhouse", "Letter T", "Word finder"] { tab.click(control) }
  expect tab.is_visible("27 words hold T after the first letter")
  tab.click("Words that hold V")
  expect tab.is_visible("7 words hold V after the first letter")
  tab.click("Pick a letter")
  expect tab.is_visible("T grows into…")
  tab.click("Word finder")
  expect tab.is_visible("27 words hold T after the first letter")
}

test "a new seed leaves the finder where it is, and picks the last word's letter behind it" {
  set_time_limit(120s)
  tab = open_tab("/")
  for control in ["Greenhouse", "Letter T", "Word finder", "Words that hold V"] {
    tab.click(control)
  }

  tab.type("Seed", "OAK")
  tab.press("enter")
  expect tab.is_visible("7 words hold V after the first letter")
  expect caption(tab) == "After 8 unfurlings: 1,835 leaves and 2,122 buds"
  tab.click("Pick a letter")
  expect tab.is_visible("E grows into…")
}

// Orders 84 and 85 both grow from QUINOA.
test "turning to an order with the same seed closes the finder, and keeps the letter" {
  tab = open_order(84)
  for control in ["Letter N", "Word finder", "Words that hold V", "Word finder"] {
    tab.click(control)
  }

  expect tab.is_visible("7 words hold V after the first letter")
  tab.click("Next order")
  expect tab.is_visible("N grows into…") and found(tab) == []
}

test "the picker starts afresh in each room, and another tab's order is nothing to the greenhouse" {
  set_time_limit(120s)
  tab = open_order(1)
  for control in ["Letter N", "Word finder", "Greenhouse"] { tab.click(control) }
  expect tab.is_visible("E grows into…")
  for control in ["Word finder", "Words that hold V"] { tab.click(control) }
  open_tab("/").click("Next order")
  expect tab.is_visible("7 words hold V after the first letter")
  tab.click("Orders")
  expect tab.is_visible("C grows into…")
}

test "a wish's letter opens the finder, where a word can be chosen to fill the order" {
  tab = open_tab("/")
  tab.click(css(".wishes button", text: "L"))
  listed = found(tab)
  expect listed.size == 50 and listed[..5] == ["DELL", "RILL", "EEL", "ELDER", "ELM"]
  expect listed[11..14] == ["REEL", "AZOLLA", "GULL"] and tab.count(css(".near .choice")) == 12
  expect listed.has("LILY") and not listed.has("LEAF") and tab.is_disabled("DELL")
  expect tab.is_focused(css("#finds"))
  tab.click("REEL")
  expect chosen(tab) == ["E → EEL", "R → REEL"]
  tab.click("Press this fern")
  expect label_lines(tab)[3..] == ["Grown unaided"]
}

test "each letter that a wish names can be picked" {
  tab = open_order(40, unfurls: true)
  expect tab.texts(css(".wishes button")) == ["O", "B", "V", "M", "E"]
  for letter in ["M", "E"] {
    tab.click(css(".wishes button", text: letter))
    expect tab.has_text(css("#finds"), "words hold {letter} after")
  }
}

test "in any window, a wish's letter brings the finder's first word into view" {
  set_time_limit(120s)
  tab = open_tab("/")
  tab.set_reduced_motion(true)
  for (width, height) in [(320, 560), (640, 400), (1000, 480), (1280, 600)] {
    tab.resize(width, height)
    for wishes in if width < 1280 { [".wishes", ".reminder"] } else { [".wishes", ".wishes"] } {
      tab.focus("Count")
      tab.click(css("{wishes} button", text: "L"))
      first = tab.bounding_box("DELL")
      bottom = if width < 1280 { tab.bounding_box(css(".reminder")).y } else { F64(height) }
      expect first.y >= 0.0 and first.y + first.height <= bottom
      expect not tab.overflows_horizontally(css("html"))
    }
  }
}

// Whether the first box has the second inside it, with room to spare at each side.
fn holds(outer: BoundingBox, inner: BoundingBox, room: F64) -> Bool {
  outer.x + room <= inner.x
    and inner.x + inner.width <= outer.x + outer.width - room
    and outer.y <= inner.y
    and inner.y + inner.height <= outer.y + outer.height
}

fn expect_whole(tab: BrowserTab, slips: Str) {
  panel = tab.bounding_box(css(".words"))
  boxes = tab.bounding_boxes(css(slips))
  spellings = tab.bounding_boxes(css("{slips} > .letters:last-of-type"))
  expect boxes.size > 0 and spellings.size == boxes.size
  for i, box in boxes {
    expect panel.x + 10.0 <= box.x and box.x + box.width <= panel.x + panel.width - 10.0
    expect holds(box, spellings[i], 4.0)
  }

  expect not tab.overflows_horizontally(css(".chosen"))
}

test "the longest words are whole in Your words, among a letter's choices and in the finder" {
  set_time_limit(120s)
  tab = open_greenhouse("BRACKEN-1-CROZIER-BRACKEN-RACHIS-AZOLLA-MEADOW-PINNA-SORUS")
  tab.resize(each(320, 360, 1280), 800)
  expect_whole(tab, ".chosen li:not(.vacant)")
  for control in ["Letter B", "Letter C", "Word finder", "Words that hold R"] {
    tab.click(control)
    expect_whole(tab, ".choice")
  }
}

// The page measures in rems, so larger text lays it out as a narrower window does. At 213 pixels
// it's as it is at 320, with a default size of 24. test/large_text.py sets the size itself.
test "however narrow the window is beside the text, nothing runs out of a panel or shrinks" {
  set_time_limit(120s)
  longest = "BRACKEN-1-CROZIER-BRACKEN-MEADOW-WILLOW-DAMSON-QUINOA-UPLAND"
  tab = open_with(Saved { greenhouse: longest, drafts: [(1, "FERN-4-CROZIER-BRACKEN")] })
  tab.set_reduced_motion(true)
  for control in each(
    ["Greenhouse", "Letter B"],
    ["Greenhouse", "Word finder", "Words that hold R"],
    ["Orders", "Letter C"],
  ) {
    tab.click(control)
  }

  usual = tab.bounding_boxes(css(".words .letters")).map(box => box.width.round())
  for width in [213, 224, 240, 256, 272, 288, 304, 319, 320, 353, 704, 705] {
    tab.resize(width, 700)
    for slips in [".chosen li:not(.vacant)", ".tile", ".choice"] { expect_whole(tab, slips) }
    for part in ["html", ".panel", ".chosen li", ".ways [role=tablist]", ".ways [role=tab]"] {
      expect not tab.overflows_horizontally(css(part))
    }

    expect tab.bounding_boxes(css(".words .letters")).map(box => box.width.round()) == usual
  }
}
