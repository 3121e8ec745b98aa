import test_tabs { BrowserTab, css, open_tab }

import ./helpers { caption, chosen, label_lines, leaf_counts, open_planted, tally }

with test_tabs

test "the tally follows the words" {
  tab = open_tab("/")
  expect chosen(tab) == ["E → EEL", "R → REED"]
  expect tally(tab) == ["L", "86.0%", "37", "D", "9.3%", "4", "F", "2.3%", "1", "N", "2.3%", "1"]
  tab.click("RILL")
  expect chosen(tab) == ["E → EEL", "R → RILL"]
  expect tally(tab) == ["L", "79.3%", "23", "I", "13.7%", "4", "F", "3.4%", "1", "N", "3.4%", "1"]
}

test "a third word has to wait until one is taken back" {
  tab = open_tab("/")
  tab.click("Letter N")
  expect tab.is_disabled("NUT") and tab.is_visible("No words to spare. Take one back first.")
  tab.click("Take back REED")
  tab.click("NUT")
  expect chosen(tab) == ["E → EEL", "N → NUT"]
}

test "pressing a chosen word again takes it back" {
  tab = open_tab("/")
  tab.click("REED")
  tab.click("Take back EEL")
  expect chosen(tab) == []
  expect tab.texts(css(".tile:not(.absent)")) == ["E", "F", "N", "R"]
}

test "a word is marked as unused once its letter has gone" {
  tab = open_tab("/")
  tab.click("Take back REED")
  tab.click("Letter L")
  tab.click("LILY")
  expect tab.count(css(".idle")) == 0
  tab.click("Take back EEL")
  expect tab.texts(css(".idle")) == ["L → LILY"]
  expect tab.is_visible("There’s no L in this fern yet.")
}

test "in an order, RACHIS replaces REED, and BRACKEN has to wait for a spare word" {
  tab = open_tab("/")
  tab.click("RACHIS")
  expect chosen(tab) == ["E → EEL", "R → RACHIS"]
  expect tab.has_text(css(".caption"), ": 37 leaves") and tally(tab)[..3] == ["L", "40.5%", "15"]
  expect not tally(tab).has("D") and tab.is_disabled("Press this fern")
  tab.click("Letter B")
  expect tab.is_disabled("BRACKEN")
}

test "the tally can be sorted by letter, and stays so when the words change" {
  tab = open_tab("/")
  tab.click("Leaf")
  expect leaf_counts(tab) == "4 D, 1 F, 37 L, 1 N"
  tab.click("RILL")
  expect leaf_counts(tab) == "1 F, 4 I, 23 L, 1 N"
}

test "an earlier unfurling is only a view, which lasts until the words change" {
  tab = open_tab("/")
  for control in ["REEL", "Show 1 unfurling"] { tab.click(control) }
  expect caption(tab) == "After 1 unfurling: 4 leaves and 5 buds"
  expect leaf_counts(tab) == "41 L, 1 F, 1 N"
  tab.click("Press this fern")
  expect label_lines(tab)[1] == "43 leaves after 4 unfurlings"
  tab.click("Close")
  expect caption(tab) == "After 1 unfurling: 4 leaves and 5 buds"
  tab.click("RILL")
  expect caption(tab) == "After 4 unfurlings: 29 leaves and 17 buds"
}

test "a fern with eight words takes no ninth, but a word can be swapped in its place" {
  tab = open_planted("FERN-2-ASH-BEE-DEW-EEL-FIR-IVY-JAY-NUT")
  expect caption(tab) == "After 2 unfurlings: 12 leaves and 8 buds"
  tab.click("Letter R")
  expect tab.count(css(".choice")) == 7 and tab.count(css(".choice:disabled")) == 7
  expect tab.is_visible("No words to spare. Take one back first.")
  for control in ["Letter E", "ELM"] { tab.click(control) }
  expect chosen(tab)
    == ["A → ASH", "B → BEE", "D → DEW", "E → ELM", "F → FIR", "I → IVY", "J → JAY", "N → NUT"]
  expect caption(tab) == "After 2 unfurlings: 13 leaves and 5 buds"
}
