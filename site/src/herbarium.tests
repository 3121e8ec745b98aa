import test_tabs { BrowserTab, css, open_tab }

with test_tabs

fn names(tab: BrowserTab) -> List<Text> { tab.texts(css(".herbarium li")) }

test "a specimen is kept once, however often it's pressed, and outlasts a reload" {
  tab = open_tab("/")
  tab.click("Herbarium")
  expect tab.has_text(css(".summary"), "Nothing has been pressed yet.")
  tab.click("Orders")
  tab.click("REEL")
  for _ in 0..2 {
    tab.click("Press this fern")
    tab.click("Close")
  }

  tab.reload()
  tab.click("Herbarium")
  expect tab.texts(css(".summary")) == ["1 specimen, and 1 of 100 orders filled"]
  tab.click("Fernopteris eelifolia var. reelata")
  expect tab.texts(css("dialog tbody td"))
    == ["L", "95.3%", "41", "F", "2.3%", "1", "N", "2.3%", "1"]
}

test "changing a draft leaves its specimen as it was pressed" {
  tab = open_tab("/")
  tab.click("REEL")
  tab.click("Press this fern")
  tab.press("escape")
  tab.click("ROOT")
  tab.click("Herbarium")
  expect names(tab) == ["Fernopteris eelifolia var. reelata"]
}
