import test_tabs { css, open_tab }

import ./helpers { on_largest_d_leaf }

test "a pressed fern has its own leaves, fully grown" with test_tabs {
  spot = on_largest_d_leaf(bed)
  for (word, is_rust) in [("REED", true), ("REEL", false)] {
    tab = open_tab("/?fern=FERN-4-EEL-{word}")
    scale = tab.bounding_box(css("dialog canvas")).width / frame.width()
    color = tab.color_at(css("dialog canvas"), spot.x * scale, spot.y * scale)
    expect (color.r > color.g + 40) == is_rust
  }
}

test "a list of words that's too wide for the label takes two lines" with test_tabs {
  set_time_limit(120s)
  (more, is_broken) = each(("", false), ("-BRACKEN-PINNA-SORUS-MEADOW-WILLOW", true))
  tab = open_tab("/?fern=BRACKEN-1-CROZIER-RACHIS-AZOLLA{more}")
  scale = tab.bounding_box(css("dialog canvas")).width / frame.width()

  // The first of four lines is at this height, which a label of three leaves blank.
  var has_ink = false
  for step in 0..30 {
    (x, y) = (label.frame.middle().x + F64(step), label.frame.top + 40.0)
    if tab.color_at(css("dialog canvas"), x * scale, y * scale).r < 160 { has_ink = true }
  }

  expect has_ink == is_broken
}
