import test_tabs { becomes_true, css, open_tab, wait }

import ./helpers { Pressed, Saved, chosen, label_lines, open_with, saved_text, specimen_link }

with test_tabs

test "a link shows a friend the same specimen, which they can plant" {
  tab = open_tab("/")
  tab.click("REEL")
  tab.click("Press this fern")
  link = specimen_link(tab)
  expect link == "/?fern=FERN-4-EEL-REEL"

  friend = open_tab(link, browser: "friend")
  expect label_lines(friend)
    == ["FERN, with EEL and REEL", "43 leaves after 4 unfurlings", "Grown for pleasure"]
  expect saved_text(friend) is none
  friend.click("Plant it in my greenhouse")
  friend.reload()
  friend.click("Greenhouse")
  expect chosen(friend) == ["E → EEL", "R → REEL"]
}

test "closing a link's specimen takes it out of the address, and changes nothing else" {
  tab = open_tab("/?fern=FERN-4-EEL-REEL")
  tab.click("Close")
  expect tab.address() == "/" and tab.count(css("dialog")) == 0
  expect tab.is_visible("Order 1 of 100") and chosen(tab) == ["E → EEL", "R → REED"]
  expect saved_text(tab) is none
}

test "a damaged link is explained, and the game goes on" {
  sent = each("FERN-4-EEL-ELM", "FERN-4-BRACKET", "fern-4-eel", "FERN-04-EEL", "FERN-4-EEL-")
  tab = open_tab("/?fern={sent}")
  expect tab.is_visible("That link doesn’t describe a fern that can be grown.")
  expect tab.count(css("dialog")) == 0 and tab.is_visible("Order 1 of 100")
}

test "a specimen's leaf counts show on a phone that's held sideways" {
  tab = open_tab("/?fern=FERN-4-EEL-REEL")
  tab.resize(844, 320)
  expect tab.bounding_box(css("dialog .tally")).height >= 60.0
}

test "at any size of window, every part of a specimen's notes has room for its first row" {
  set_time_limit(120s)
  tab = open_tab("/?fern=QUARTZ-6-QUIVER-ZEPHYR-UPLAND-ACORN-INDIGO-YEAST-EGRET-NEWT")
  for width in [320, 736, 737, 1280] {
    for height in [280, 400, 620, 1000] {
      tab.resize(width, height)
      for part in ["header", "ul", ".tally", ".actions"] {
        room = tab.bounding_box(css("dialog .notes > {part}"))
        first =
          tab.bounding_boxes(css("dialog .notes > {part} :is(h2, li, td, button:not(th *))"))[0]
        expect first.y + first.height <= room.y + room.height + 1.0
      }
    }
  }
}

test "a specimen is saved as a picture" {
  tab = open_tab("/?fern=OAK-3-OTTER")
  tab.click("Save picture")
  expect becomes_true(10s, () => tab.downloads().size == 1)
  picture = tab.downloads()[0]
  expect picture.name == "oak-3-otter.png"

  // A PNG gives its width and height at these offsets.
  expect picture.body.be32(16) == 2400 and picture.body.be32(20) == 3040
}

fn picture_with(hints: Int) -> List<u8> {
  tab = open_with(Saved {
    pressed: [Pressed { recipe: "FERN-4-EEL-REEL", order_number: 1, hints }],
  })

  earlier = tab.downloads().size
  for control in ["Herbarium", "Fernopteris eelifolia var. reelata", "Save picture"] {
    tab.click(control)
  }

  // A picture takes real time to make, and with no frames to run, any wait here is over at once.
  while tab.downloads().size == earlier { wait(100ms) }
  picture = copy tab.downloads()[earlier].body
  tab.close()
  picture
}

test "a specimen's picture depends on its count of hints" {
  set_time_limit(120s)
  pictures = [3, 3, 4].map(hints => picture_with(hints))
  expect pictures[0] == pictures[1] and pictures[0] != pictures[2]
}

test "on a narrow phone, a label has its longest words whole" {
  tab = open_tab("/?fern=BRACKEN-4-CROZIER-RACHIS-AZOLLA")
  tab.resize(320, 560)
  for part in ["dialog", "dialog h2", "dialog ul"] {
    expect not tab.overflows_horizontally(css(part))
  }

  for part in ["dialog canvas", "dialog h2", "dialog ul"] {
    box = tab.bounding_box(css(part))
    expect box.x >= 0.0 and box.x + box.width <= 320.0
  }
}
