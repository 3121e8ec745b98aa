import test_tabs { BrowserTab, open_tab }

import ./fern { Allowance, Fern, Unfurlings }
import ./words

// The first word is the seed, so "FERN EEL REED" is FERN with E → EEL and R → REED.
pub fn fern_of(spellings: Str, unfurlings: Unfurlings = 4, allowance: Allowance = 8) -> Fern {
  listed = spellings.words().list().map(spelling => words.named(spelling))
  Fern(listed[0], unfurlings, allowance).with_words(listed[1..])
}

// Makes a fern from generated numbers. Each word is for a letter that the fern really has.
pub fn fern_from(seed: u8, picks: [u8], unfurlings: Unfurlings) -> Fern {
  var fern = Fern(words.all[Int(seed) % words.all.size], unfurlings, 8)
  for pick in picks {
    present = fern.seed.letters + fern.words.flat_map(word => word.letters)
    usable = words.all.filter(word => present.has(word.initial()))
    fern.assign(usable[Int(pick) % usable.size])
  }

  fern
}

// Opens the page in a browser that has this text saved as its notebook.
pub fn open_with_notebook(text: Str) -> BrowserTab {
  tab = open_tab("/")
  tab.store(:unsent, "notebook", text)
  tab.reload()
  tab
}

pub const largest = "ACACIA ACACIA CACTUS ICICLE LAUREL SORREL UNFURL RIVER EIDER"
pub const largest_with_crozier = "ACACIA ACACIA CROZIER ICICLE RACHIS ZAMIA LAUREL HAZEL EARTH"
