import test_tabs { css, open_tab, wait }

with test_tabs

test "the page opens on FERN, which can be seen at each unfurling" {
  tab = open_tab("/")
  expect tab.texts(css(".caption")) == ["After 4 unfurlings: 43 leaves and 47 buds"]
  tab.click("Show 1 unfurling")
  expect tab.texts(css(".caption")) == ["After 1 unfurling: 4 leaves and 5 buds"]
  expect tab.texts(css(".spelled")) == ["FEELREEDN"]
  tab.click("Unfurl again")
  expect tab.texts(css(".caption")) == ["After 4 unfurlings: 43 leaves and 47 buds"]
}
