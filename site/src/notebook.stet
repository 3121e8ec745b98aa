// Everything that's kept between visits. Ferns are kept as recipes, and checked as they're read.
// This file has what's saved, and the rules that every change keeps. Its parts have the changes.
import json { Json }
import time { Date }

import ./fern { Fern, most_words }
import ./postbag { OrderNumber, order_numbered }
import ./recipe
import ./specimen { Specimen }
import ./spelling { leaves_of }
import ./words

part notebook/reading, notebook/drafts, notebook/hints, notebook/steps, notebook/specimens

// Each asking reveals one more of a hint's lines.
const lines_in_a_hint = 3

pub type HintLines = Int where 0 <= it <= lines_in_a_hint

// How often a hint has ever been asked for an order.
pub type HintCount = Int where it >= 0

// How much of a hint has been revealed, and for which draft. What it said isn't saved, but worked
// out again, so nothing that's saved can make it untrue.
data OpenHint { recipe: Text, lines_revealed: HintLines }
OpenHint is Json { lines_revealed as "askings" }

pub data Entry { recipe: Text, order_number: OrderNumber?, day: Date?, hints: HintCount? = none }
pub Entry is Json

// Other files can't write these fields, so every change goes through a method here.
pub type Notebook {
  pub readonly open_order: OrderNumber = 1,
  drafts: Map<Int, Text> = Map(),
  greenhouse: Text = "",
  uprooted: List<Text> = [],  // What the greenhouse held before, with the latest last.
  pressed: List<Entry> = [],
  hint_counts: Map<Int, HintCount> = Map(),
  open_hints: Map<Int, OpenHint> = Map(),
}
  // Only asking changes an order's count of hints, and that never takes it down.
  claim every method except [ask_for_hint] { @hint_counts == old @hint_counts }
  claim every method {
    every number, count in old @hint_counts {
      @hint_counts.get(number) is some(now) and now >= count
    }
  }
  // Whatever replaces the greenhouse's fern, that fern is kept to go back to.
  claim every method except [go_back] {
    if @greenhouse == old @greenhouse {
      @uprooted == old @uprooted
    } else {
      @uprooted.last() == old @greenhouse
    }
  }
  // Once an order is filled, it stays filled.
  claim every method {
    every entry in old @pressed {
      if entry.specimen()?.order_number is some(filled) {
        any kept in @pressed { kept.specimen()?.order_number == filled }
      }
    }
  }
  // A fern that has been pressed stays in the herbarium until the player discards it.
  claim every method except [discard] {
    every entry in old @pressed {
      any kept in @pressed { kept.recipe == entry.recipe }
    }
  }

// Here and in OpenHint, a field is saved under the name that players' notebooks already have.
pub Notebook is Json { open_hints as "told" }

pub fn Notebook.new() -> Notebook { Notebook {} }

pub fn Notebook.turn_to(edit self, number: OrderNumber) {
  claim identical(self, Notebook { ..old self, open_order: number })

  @open_order = number
}
