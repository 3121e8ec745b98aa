import test_tabs { BrowserTab, css, open_tab, role }

import ./helpers {
  caption, chosen, label_lines, leaf_counts, open_greenhouse, saved_text, specimen_link, tally,
}

with test_tabs

fn spelled(tab: BrowserTab) -> Text { tab.texts(css(".spelled")).join("") }

test "a new greenhouse has a fern growing, with nothing saved and nothing to go back to" {
  set_time_limit(120s)
  tab = open_tab("/")
  tab.click("Greenhouse")
  expect tab.value("Seed") == "FROND" and chosen(tab) == ["R → ROOT", "O → OTTER", "E → EEL"]
  expect caption(tab) == "After 8 unfurlings: 4,278 leaves and 4,973 buds"
  expect tab.is_visible("E grows into…")
  expect leaf_counts(tab) == "2,664 T, 1,611 L, 1 D, 1 F, 1 N"
  expect tab.texts(css(".tally .share"))[2..] == ["under 0.1%", "under 0.1%", "under 0.1%"]
  expect tab.is_disabled("Go back") and saved_text(tab) is none
}

test "billions of tips are counted exactly, however small they're drawn" {
  set_time_limit(120s)
  tab = open_greenhouse("ACACIA-1-ACACIA-CACTUS-ICICLE-LAUREL-SORREL-UNFURL-RIVER-EIDER")
  tab.type("Unfurlings", "12")
  expect caption(tab) == "After 12 unfurlings: 358,554,352 leaves and 2,010,653,966 buds"
  expect tally(tab)[..3] == ["T", "26.8%", "96,377,206"]
}

test "a seed is picked from the list, and anything else that's typed is dropped" {
  set_time_limit(120s)
  tab = open_greenhouse("FERN-1-EEL")
  tab.type("Seed", "tre")
  tab.press("enter")
  expect tab.texts(css(".spelled")) == ["TREELEEL"]
  tab.type("Seed", "triffid")
  tab.press("enter")
  tab.press("tab")
  expect tab.value("Seed") == "TREE" and tab.texts(css(".spelled")) == ["TREELEEL"]
  tab.type("Seed", "m")
  tab.click(role(:option, "MOSS"))
  expect tab.value("Seed") == "MOSS" and tab.texts(css(".spelled")) == ["MOSS"]
}

test "Enter in the Seed field changes nothing until a word is chosen" {
  set_time_limit(120s)
  tab = open_greenhouse("OAK-1-OTTER")
  tab.visit("/?fern=FROND-4-REED")
  for control in ["Plant it in my greenhouse", "Seed"] { tab.click(control) }
  tab.press("enter")
  expect tab.value("Seed") == "FROND"
  tab.click("Go back")
  expect spelled(tab) == "OTTERAK" and tab.is_disabled("Go back")
  tab.type("Seed", "tre")
  tab.press("enter")
  expect tab.value("Seed") == "TREE"
}

// What can be done in the Seed field that leaves no word chosen.
type Fiddle =
  | click
  | enter
  | escape
  | move_caret
  | erase
  | type_space
  | type_and_erase
  | type_and_leave
  | browse_and_leave
  | browse_and_escape

fn fiddle(tab: BrowserTab, how: Fiddle) {
  match how {
    :click => tab.click("Seed")
    :enter => tab.press("enter")
    :escape => tab.press("escape")
    :move_caret => for key in ["home", "right", "end"] { tab.press(key) }
    :erase => tab.type("Seed", "")
    :type_space => tab.type("Seed", " ")
    :type_and_erase => {
      tab.type("Seed", "m")
      tab.press("backspace")
    }
    :type_and_leave => {
      tab.type("Seed", "m")
      for key in ["tab", "shift+tab"] { tab.press(key) }
    }
    :browse_and_leave => for key in ["down", "down", "tab", "shift+tab"] { tab.press(key) }
    :browse_and_escape => for key in ["down", "down", "escape"] { tab.press(key) }
  }
}

test "whatever is done in the Seed field short of choosing a word, Enter saves no change" {
  set_time_limit(120s)
  tab = open_greenhouse("FROND-0-REED")
  before = saved_text(tab)
  tab.focus("Seed")
  for first in Fiddle.all {
    for second in [Fiddle.click, Fiddle.enter] {
      for how in [first, second, :enter] { fiddle(tab, how) }
      expect saved_text(tab) == before and spelled(tab) == "FROND"
    }
  }
}

test "the arrow keys or a click pick a seed, and Enter then leaves it" {
  set_time_limit(120s)
  tab = open_greenhouse("FROND-0")
  tab.click("Seed")
  for key in ["down", "down", "enter"] { tab.press(key) }
  expect spelled(tab) == "ARUM"
  for how in [Fiddle.click, :enter] { fiddle(tab, how) }
  expect spelled(tab) == "ARUM"
  for control in ["Seed", role(:option, "ALDER")] { tab.click(control) }
  for how in [Fiddle.click, :enter] { fiddle(tab, how) }
  expect spelled(tab) == "ALDER"
  tab.type("Seed", "m")
  for key in ["down", "enter"] { tab.press(key) }
  expect spelled(tab) == "MOON"
  for how in [Fiddle.click, :enter] { fiddle(tab, how) }
  expect spelled(tab) == "MOON"
}

test "a surprise and a clearing can both be taken back" {
  tab = open_greenhouse("FERN-2-EEL")
  expect tab.is_disabled("Go back")
  tab.click("Surprise me")
  expect tab.is_visible("Your words 4 of 8")
  tab.click("Clear words")
  expect tab.is_visible("Your words 0 of 8")
  for _ in 0..2 { tab.click("Go back") }
  expect tab.texts(css(".spelled")) == ["FEELEELLRN"] and tab.is_disabled("Go back")
}

test "planting a fern from a link can be taken back" {
  tab = open_greenhouse("OAK-1-OTTER")
  tab.visit("/?fern=FERN-1-EEL")
  tab.click("Plant it in my greenhouse")
  expect spelled(tab) == "FEELRN" and tab.is_enabled("Go back")
  tab.click("Go back")
  expect spelled(tab) == "OTTERAK"
}

test "a surprise can still be taken back after a look at the herbarium" {
  tab = open_greenhouse("OAK-1-OTTER")
  tab.click("Surprise me")
  tab.click("Herbarium")
  tab.click("Greenhouse")
  expect tab.is_enabled("Go back")
  tab.click("Go back")
  expect spelled(tab) == "OTTERAK"
}

test "going back takes back one change, and not all that another tab has done since" {
  set_time_limit(120s)
  first = open_greenhouse("OAK-1-OTTER")
  first.click("OWL")
  second = open_tab("/")
  second.click("Greenhouse")
  for control in ["Letter A", "ASH", "Letter K", "KELP"] { second.click(control) }
  first.click("Go back")
  expect spelled(first) == "OWLASHK" and spelled(second) == "OWLASHK"
}

test "a fern that's all buds says so" {
  tab = open_greenhouse("NOON-2-NOON-ONION-IBIS")
  tab.type("Unfurlings", "1")
  expect caption(tab) == "After 1 unfurling: 0 leaves and 18 buds"
  expect tab.is_visible("There are no leaves, only buds.")
}

test "a fern that's pressed here fills no order, and can be discarded and brought back" {
  set_time_limit(120s)
  tab = open_greenhouse("FERN-4-EEL-REEL")
  for _ in 0..2 {
    tab.click("Press this fern")
    tab.click("Close")
  }

  tab.click("Herbarium")
  expect tab.texts(css(".summary")) == ["1 specimen, and 0 of 100 orders filled"]
  tab.click("Fernopteris eelifolia var. reelata")
  tab.click("Discard")
  expect tab.count(css(".herbarium li")) == 0
  tab.click("Undo")
  expect tab.count(css(".herbarium li")) == 1
}

fn words_for(tab: BrowserTab, letter: Str) -> Text {
  tab.click("Letter {letter}")
  tab.texts(css(".choice")).join(" ")
}

test "the fern lover's words take their places among their letters' words" {
  set_time_limit(120s)
  tab = open_tab("/")
  tab.click("Greenhouse")
  expect words_for(tab, "P") == "PEAT PINE POOL PETAL PINNA POPPY PEPPER"
  expect words_for(tab, "S") == "SEED STEM SEDGE SISAL SORUS SPORE SORREL"
  expect words_for(tab, "B") == "BEE BUD BULB BIRCH BRIAR BAOBAB BRACKEN"
  expect words_for(tab, "E") == "EEL ELM EARTH EGRET EIDER ELDER"
}

// Its seed and its words are all among those that no order was derived from.
const bracken = "BRACKEN-4-CROZIER-RACHIS-AZOLLA"

fn expect_bracken_counted(tab: BrowserTab) {
  expect caption(tab) == "After 4 unfurlings: 320 leaves and 137 buds"
  expect leaf_counts(tab) == "76 L, 58 O, 58 Z, 48 I, 28 H, 28 S, 21 E, 1 B, 1 K, 1 N"
}

test "BRACKEN is offered as a seed" {
  tab = open_greenhouse("")
  tab.type("Seed", "BR")
  expect tab.texts(role(:option)) == ["BRIAR", "BRACKEN"]
  tab.click(role(:option, "BRACKEN"))
  expect tab.value("Seed") == "BRACKEN"
}

test "a fern of BRACKEN is counted like any other" {
  expect_bracken_counted(open_greenhouse(bracken))
}

test "a fern of BRACKEN that's grown by hand is kept over a reload" {
  set_time_limit(120s)
  tab = open_greenhouse("")
  tab.type("Seed", "BR")
  for control in [role(:option, "BRACKEN"), "Clear words"] { tab.click(control) }
  tab.type("Unfurlings", "4")
  for control in ["Letter C", "CROZIER", "Letter R", "RACHIS", "Letter A", "AZOLLA"] {
    tab.click(control)
  }

  expect_bracken_counted(tab)
  tab.reload()
  tab.click("Greenhouse")
  expect_bracken_counted(tab)
  expect chosen(tab) == ["C → CROZIER", "R → RACHIS", "A → AZOLLA"]
}

test "the finder lists AZOLLA and CROZIER among the words that hold Z" {
  tab = open_greenhouse(bracken)
  for control in ["Word finder", "Words that hold Z"] { tab.click(control) }
  expect tab.texts(css(".near .choice")) == ["AZALEA", "AZOLLA", "CROZIER", "HAZEL"]
  expect tab.texts(css(".far .choice")) == ["QUARTZ"]
}

fn expect_bracken_labeled(tab: BrowserTab) {
  expect tab.texts(css("dialog h2")) == ["Brackenopteris crozierifolia var. rachisata"]
  expect label_lines(tab)[..2]
    == ["BRACKEN, with CROZIER, RACHIS and AZOLLA", "320 leaves after 4 unfurlings"]
}

test "a fern of BRACKEN is pressed like any other" {
  tab = open_greenhouse(bracken)
  tab.click("Press this fern")
  expect_bracken_labeled(tab)
}

test "a link to a fern of BRACKEN shows a friend the same specimen" {
  set_time_limit(120s)
  tab = open_greenhouse(bracken)
  tab.click("Press this fern")
  expect_bracken_labeled(open_tab(specimen_link(tab), browser: "friend"))
}

test "Surprise me draws on words that no order was derived from" {
  set_time_limit(120s)
  tab = open_greenhouse("FERN-0")
  var drawn = ""
  for _ in 0..20 {
    tab.click("Surprise me")
    drawn.add("{tab.value("Seed")} {tab.texts(css(".chosen li")).join(" ")} ")
  }

  expect ["AZOLLA", "BRACKEN", "CROZIER", "PINNA", "RACHIS", "SORUS"].any(it => drawn.contains(it))
}
