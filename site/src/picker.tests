import test_tabs { BrowserTab, css, open_tab, role }

import ./helpers { open_with_notebook }

with test_tabs

fn chosen(tab: BrowserTab) -> List<Text> { tab.texts(css(".chosen li:not(.vacant)")) }
fn found(tab: BrowserTab) -> List<Text> { tab.texts(css(".finds .choice")) }

test "in the greenhouse, a word from the finder replaces another, and Go back restores that" {
  tab = open_with_notebook(`{"greenhouse": "FERN-4-EEL-REED"}`)
  for control in ["Greenhouse", "Word finder", "Words that hold V"] { tab.click(control) }
  expect found(tab) == ["RIVER", "CLOVER", "HIVE", "IVY", "OLIVE", "QUIVER", "VELVET"]
  expect tab.texts(css(".near .choice")) == ["RIVER"]
  tab.click("RIVER")
  expect chosen(tab) == ["E → EEL", "R → RIVER"] and tab.is_focused("RIVER")
  expect tab.texts(css(".near .choice")) == ["IVY", "RIVER", "VELVET"]
  tab.click("Go back")
  expect chosen(tab) == ["E → EEL", "R → REED"]
  tab.click("Words that hold Q")
  expect found(tab) == [] and tab.is_visible("No words hold Q after the first letter")
}

test "the finder keeps to the allowance, and choosing a word again takes it back" {
  tab = open_tab("/")
  for control in ["Word finder", "Words that hold L"] { tab.click(control) }
  expect tab.is_disabled("DELL") and tab.is_disabled("GULL")
  expect tab.is_visible("No words to spare. Swap one, or take one back.")
  tab.click("EEL")
  expect chosen(tab) == ["R → REED"] and tab.count(css(".finds :disabled, .finds .aside")) == 0
  tab.click("GULL")
  expect chosen(tab) == ["R → REED", "G → GULL"] and tab.is_disabled("EEL")
}

test "a letter's six words come back when they're asked for, or the order turns" {
  tab = open_tab("/")
  for control in ["Word finder", "Words that hold L"] { tab.click(control) }
  tab.click(role(:tab, "Pick a letter"))
  expect tab.is_visible("R grows into…") and found(tab) == []
  for control in ["Word finder", "Next order"] { tab.click(control) }
  expect tab.is_visible("C grows into…") and found(tab) == []
}
