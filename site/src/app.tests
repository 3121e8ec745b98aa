import test_tabs { css, open_blank_tab, open_tab }

import ./helpers { caption, open_with_text, saved_text }
import ./notebook

with test_tabs

test "the page opens on FERN, which can be seen at each unfurling" {
  tab = open_tab("/")
  expect caption(tab) == "After 4 unfurlings: 43 leaves and 47 buds"
  tab.click("Show 1 unfurling")
  expect caption(tab) == "After 1 unfurling: 4 leaves and 5 buds"
  expect tab.texts(css(".spelled")) == ["FEELREEDN"]
  tab.click("Unfurl again")
  expect caption(tab) == "After 4 unfurlings: 43 leaves and 47 buds"
}

test "two tabs share one notebook, and neither loses the other's work" {
  set_time_limit(120s)
  (first, second) = (open_tab("/"), open_tab("/"))
  second.click("Greenhouse")
  first.click("REEL")
  second.click("Press this fern")
  first.click("Press this fern")
  second.click("Close")
  second.click("Herbarium")
  expect second.texts(css(".summary")) == ["2 specimens, and 1 of 100 orders filled"]
}

test "a notebook that can't be read is started afresh" {
  tab = open_with_text(`{"open_order": 900}`)
  expect tab.is_visible("Order 1 of 100")
}

test "one bad field doesn't cost the herbarium" {
  damaged = `{"open_order":101,"pressed":[{"recipe":"OAK-2","day":"2027-01-08"}]}`
  tab = open_with_text(damaged)
  expect tab.is_visible("Order 1 of 100")
  tab.click("RILL")
  tab.reload()
  tab.click("Herbarium")
  expect tab.texts(css(".herbarium li")) == ["Oakopteris simplex"]
  expect tab.stored(:unsent, "notebook.replaced") == damaged
}

test "text that's no notebook at all is set aside before it's written over" {
  tab = open_with_text(`{"pressed":[{"recipe":"OAK-2",`)
  tab.click("RILL")
  expect tab.stored(:unsent, "notebook.unread") == `{"pressed":[{"recipe":"OAK-2",`
}

// A test can't kill the browser. Of the areas for text, only `:unsent` outlasts that.
test "a pressed fern is saved where it outlasts a crash" {
  tab = open_tab("/")
  tab.click("REEL")
  tab.click("Press this fern")
  expect notebook.read(saved_text(tab) else "")?.has_filled(1) == true
}

test "a notebook from an earlier release is carried on, and its own text is left alone" {
  earlier = `{"open_order":2,"pressed":[{"recipe":"OAK-2","day":"2027-01-08"}]}`
  tab = open_blank_tab()
  tab.store(:local, "notebook", earlier)
  tab.visit("/")
  tab.click("Next order")
  tab.reload()
  expect tab.is_visible("Order 3 of 100")
  for control in ["Herbarium", "Oakopteris simplex", "Discard"] { tab.click(control) }
  tab.reload()
  tab.click("Herbarium")
  expect tab.count(css(".herbarium li")) == 0 and tab.stored(:local, "notebook") == earlier
}

test "the game can still be played when nothing can be saved" {
  tab = open_tab("/")
  tab.set_storage_full(true)
  tab.click("REEL")
  tab.click("Press this fern")
  expect tab.is_visible("On to order 2")
}

test "clicking at random breaks nothing" {
  set_time_limit(120s)
  tab = open_blank_tab()
  tab.set_reduced_motion(true)
  tab.visit("/")
  tab.run_random_steps(40)
}
