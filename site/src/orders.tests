import test_tabs { BrowserTab, css, open_tab, role, wait }

import ./helpers { caption, chosen, label_lines, open_order }

with test_tabs

test "each wish says how the fern stands, and is ticked once it's met" {
  tab = open_tab("/")
  expect tab.texts(css(".terms"))
    == ["Grow FERN with up to 2 words. After 4 unfurlings it must have:"]
  expect tab.texts(css(".wishes b")) == ["At least 90% L leaves", "No D leaves"]
  expect tab.texts(css(".wishes small")) == ["Yours has 86.0%", "Yours has 4"]
  expect tab.count(css(".met")) == 0
  tab.click("RILL")
  expect tab.texts(css(".met b")) == ["No D leaves"]
  tab.click("REEL")
  expect tab.texts(css(".met small")) == ["Yours has 95.3%", "Yours has 0"]
}

test "looking at an earlier unfurling doesn't change how the fern is judged" {
  tab = open_tab("/")
  tab.click("Show 0 unfurlings")
  expect tab.texts(css(".wishes small")) == ["Yours has 86.0%", "Yours has 4"]
}

test "each order keeps its own words, even after a reload" {
  tab = open_tab("/")
  expect tab.is_disabled("Previous order")
  tab.click("ROOT")
  tab.click("Next order")
  expect chosen(tab) == [] and tab.is_visible("C grows into…")
  tab.click("CEDAR")
  tab.reload()
  expect tab.is_visible("Order 2 of 100") and chosen(tab) == ["C → CEDAR"]
  tab.click("Previous order")
  expect chosen(tab) == ["E → EEL", "R → ROOT"]
}

test "a saved draft can't change an order's terms" {
  tab = open_order(1, draft: "OAK-9-EEL-REEL-NUT", unfurls: true)
  expect chosen(tab) == ["E → EEL", "R → REEL"]
  expect caption(tab) == "After 4 unfurlings: 43 leaves and 47 buds"
}

test "a fern can be pressed once it fills the order, and that leads on to the next" {
  tab = open_tab("/")
  expect tab.is_disabled("Press this fern") and tab.count(css(".stamp")) == 0
  tab.click("REEL")
  tab.click("Press this fern")
  expect tab.texts(css("dialog h2")) == ["Fernopteris eelifolia var. reelata"]
  label = label_lines(tab)
  expect label[..2] == ["FERN, with EEL and REEL", "43 leaves after 4 unfurlings"]
  expect label[2].starts_with("Grown for Lady Lavinia Loam, ")
  tab.click("On to order 2")
  expect tab.is_visible("Order 2 of 100") and tab.count(css("dialog")) == 0
  tab.click("Previous order")
  expect tab.count(css(".stamp")) == 1
}

test "following the hints fills a hard order" {
  set_time_limit(120s)
  tab = open_order(100, unfurls: true)
  expect tab.is_disabled("Next order")

  // It was derived from four words, but three will do.
  for _ in 0..3 {
    for _ in 0..3 { tab.click("Ask for a hint") }
    wait(100ms)
    [_, letter, _, _, word] =
      tab.texts(css(".told p"))[2].words().list() else panic("that doesn't give a word")
    tab.click("Letter {letter}")
    tab.click(word.replace(".", ""))
  }

  tab.click("Press this fern")
  expect tab.is_visible("On to order 1")
}

test "on a phone, the page fits and the wish that's missed stays in view" {
  tab = open_tab("/")
  tab.resize(360, 740)
  expect not tab.overflows_horizontally(css("html"))
  expect tab.texts(css(".reminder b")) == ["At least 90% L leaves"] and tab.is_visible("0 of 2 met")
  tab.click("RILL")
  expect tab.texts(css(".reminder i")) == ["Yours has 79.3%"] and tab.is_visible("1 of 2 met")
  tab.click("REEL")
  tab.click("Press it")
  expect not tab.overflows_horizontally(css("dialog"))
  tab.click("On to order 2")
  expect tab.is_focused(css("#order-title")) and tab.bounding_box(css("#order-title")).y >= 0.0
}

fn is_focus_behind_reminder(tab: BrowserTab) -> Bool {
  tab.bounding_box(css(":focus")).overlaps(tab.bounding_box(css(".reminder")))
}

test "in a small window, tabbing to a control brings it out from behind the reminder" {
  tab = open_tab("/")
  tab.set_reduced_motion(true)
  tab.resize(640, 400)
  for _ in 0..12 {
    if not tab.is_focused(role(:button, "Unfurl again")) { tab.press("tab") }
  }

  expect tab.is_focused(role(:button, "Unfurl again"))
  expect not is_focus_behind_reminder(tab)
}

test "in any window that has the reminder, no control is behind it when it gets the focus" {
  set_time_limit(120s)
  (width, height, askings) = each((320, 560, 0), (640, 400, 0), (1000, 480, 0), (320, 560, 3))
  tab = open_tab("/")
  tab.set_reduced_motion(true)
  tab.resize(width, height)
  for _ in 0..askings { tab.click("Ask for a hint") }
  wait(100ms)
  tab.focus("Next order")
  while not tab.is_focused("Count") {
    tab.press("tab")

    // The drawing may be taller than the window, so it's enough that some of it shows.
    expect tab.is_focused(css(".drawing canvas")) or not is_focus_behind_reminder(tab)
  }
}
