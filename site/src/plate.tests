import test_tabs { css, open_tab }

import ./helpers { fern_of }

test "a pressed fern has its own leaves, fully grown" with test_tabs {
  reedy = fern_of("FERN EEL REED")
  drawn = sketch.of(reedy, 4.0, sketch.fit(reedy, bed), Lens { window: frame, detail: 0.0 })
  leaves = drawn.marks.filter(it => it.letter == :d)
  leaf = leaves.max_by(it => it.length.to_int_clamped()) else panic("there's no D leaf")
  spot = leaf.pose.turned(0.1).ahead(leaf.length * 0.6)

  for (word, is_rust) in [("REED", true), ("REEL", false)] {
    tab = open_tab("/?fern=FERN-4-EEL-{word}")
    scale = tab.bounding_box(css("dialog canvas")).width / frame.width()
    color = tab.color_at(css("dialog canvas"), spot.x * scale, spot.y * scale)
    expect (color.r > color.g + 40) == is_rust
  }
}
