// What several files of tests share.
import json { Json }
import test_tabs { BrowserTab, css, open_tab }

import ./fern { Allowance, Fern, Unfurlings }
import ./geometry { Point, Rect }
import ./sketch { Lens }
import ./wording { Piece }
import ./words

pub const largest = "ACACIA ACACIA CACTUS ICICLE LAUREL SORREL UNFURL RIVER EIDER"
pub const largest_with_crozier = "ACACIA ACACIA CROZIER ICICLE RACHIS ZAMIA LAUREL HAZEL EARTH"

// Few enough unfurlings for a test to go through every tip.
pub type Shallow = Int where 0 <= it <= 4

// The first word is the seed, so "FERN EEL REED" is FERN with E → EEL and R → REED.
pub fn fern_of(spellings: Str, unfurlings: Unfurlings = 4, allowance: Allowance = 8) -> Fern {
  listed = spellings.words().list().map(spelling => words.named(spelling))
  Fern(listed[0], unfurlings, allowance).with_words(listed[1..])
}

// Makes a fern from generated numbers. Each word is for a letter that the fern really has.
pub fn fern_from(seed: u8, picks: [u8], unfurlings: Unfurlings) -> Fern {
  var fern = Fern(words.all[Int(seed) % words.all.size], unfurlings, 8)
  for pick in picks {
    present = fern.seed.letters + fern.words.flat_map(word => word.letters)
    usable = words.all.filter(word => present.has(word.initial()))
    fern.assign(usable[Int(pick) % usable.size])
  }

  fern
}

// A fern's words, such as "EEL REED", whichever was chosen first.
pub fn sorted_words(fern: Fern) -> Text {
  fern.words.map(word => word.spelling()).sorted().join(" ")
}

// A wish or a line of a hint, as it reads on the page.
pub fn joined(line: [Piece]) -> Text {
  line
    .map(piece => match piece {
      :text(text) => text
      :letter(letter) => letter.capital()
    })
    .join("")
}

// A place on the largest D leaf of the first order's starting fern, when that's fitted to a bed.
// It's clear of the leaf's letter.
pub fn on_largest_d_leaf(bed: Rect) -> Point {
  first = fern_of("FERN EEL REED")
  drawn = sketch.of(first, 4.0, sketch.fit(first, bed), Lens { window: bed, detail: 0.0 })
  leaf = drawn.marks.filter(it => it.letter == :d).max_by(it => it.length.to_int_clamped())
    else panic("there's no D leaf")
  leaf.pose.turned(0.1).ahead(leaf.length * 0.6)
}

// A notebook as a browser has it saved, with whatever is none left out. These aren't the game's own
// types, so the tests would notice if those stopped reading what players have.
pub data Saved is Json {
  open_order: Int? = none,
  drafts: List<(Int, Text)>? = none,
  greenhouse: Text? = none,
  pressed: List<Pressed>? = none,
}

pub data Pressed is Json {
  recipe: Text,
  order_number: Int? = none,
  day: Text? = none,
  hints: Int? = none,
}

// Opens the page in a browser that has this text saved as its notebook. It's for text that's
// damaged, or that has to be just as some release wrote it.
pub fn open_with_text(notebook: Str) -> BrowserTab {
  tab = open_tab("/")
  tab.store(:unsent, "notebook", notebook)
  tab.reload()
  tab
}

pub fn open_with(notebook: Saved) -> BrowserTab { open_with_text(json.encode(notebook)) }

// Here and in the greenhouse, a fern is shown fully grown at once, unless it `unfurls`.
pub fn open_order(number: Int, draft: Str? = none, unfurls: Bool = false) -> BrowserTab {
  tab = open_with(Saved { open_order: number, drafts: draft.map(recipe => [(number, "{recipe}")]) })
  if not unfurls { tab.set_reduced_motion(true) }
  tab
}

pub fn open_greenhouse(recipe: Str, unfurls: Bool = false) -> BrowserTab {
  tab = open_with(Saved { greenhouse: recipe })
  if not unfurls { tab.set_reduced_motion(true) }
  tab.click("Greenhouse")
  tab
}

// Opens the greenhouse by way of a link, in a new notebook.
pub fn open_planted(recipe: Str) -> BrowserTab {
  tab = open_tab("/?fern={recipe}")
  tab.set_reduced_motion(true)
  tab.click("Plant it in my greenhouse")
  tab
}

pub fn saved_text(tab: BrowserTab) -> Text? { tab.stored(:unsent, "notebook") }

// Your words, each as in "E → EEL".
pub fn chosen(tab: BrowserTab) -> List<Text> { tab.texts(css(".chosen li:not(.vacant)")) }

pub fn caption(tab: BrowserTab) -> Text { tab.texts(css(".caption")).join("") }

// The cells of the Leaves table, with a letter, a share and a count for each row.
pub fn tally(tab: BrowserTab) -> List<Text> { tab.texts(css(".tally tbody td")) }

// The same table's counts, as in "37 L, 4 D".
pub fn leaf_counts(tab: BrowserTab) -> Text {
  tally(tab).chunks(3).map(row => "{row[2]} {row[0]}").join(", ")
}

// The lines under the name of the specimen that's open.
pub fn label_lines(tab: BrowserTab) -> List<Text> { tab.texts(css("dialog li")) }

// Copies the open specimen's link, and returns its address within the site.
pub fn specimen_link(tab: BrowserTab) -> Text {
  tab.click("Copy link")
  (_, query) = (tab.copied() else panic("nothing was copied")).cut('?')
  "/?{query else panic("the link has no fern")}"
}
