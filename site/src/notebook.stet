// Everything that's kept between visits. Ferns are kept as recipes, and checked as they're read.
import json { Json }
import time { Date }

import ./fern { Fern, most_words }
import ./order { Order }
import ./postbag { OrderNumber }
import ./recipe
import ./specimen { Specimen }
import ./words

pub data Entry { recipe: Text, order_number: OrderNumber?, day: Date }
pub Entry is Json

pub data Notebook {
  open_order: OrderNumber = 1,
  drafts: Map<Int, Text> = Map(),
  greenhouse: Text = "",
  pressed: List<Entry> = [],
}

pub Notebook is Json

// The player's attempt at an order. Whatever was saved, it's grown on the order's own terms.
pub fn Notebook.draft(self, number: OrderNumber, sent: Order) -> Fern {
  claim result.seed == sent.source.seed and result.unfurlings == sent.source.unfurlings
  claim result.words.size <= sent.source.allowance

  saved = recipe.read(@drafts.get(number) else "")
  sent.source.with_words(saved?.words else postbag.starting_words(number))
}

pub fn Notebook.greenhouse_fern(self) -> Fern {
  recipe.read(@greenhouse) else Fern(words.named("FROND"), 8, most_words)
    .with_words(["ROOT", "OTTER", "EEL"].map(spelling => words.named(spelling)))
}

pub fn Notebook.has_filled(self, number: OrderNumber) -> Bool {
  @pressed.any(entry => entry.order_number == number)
}

// Presses a fern for a collector, in place of any that was pressed for the same order before.
pub fn Notebook.fill(edit self, number: OrderNumber, sent: Order, fern: Fern, day: Date) -> Bool {
  claim result == sent.is_filled_by(fern)
  claim if result { @has_filled(number) } else { identical(self, old self) }
  claim every entry in old @pressed { entry.order_number == number or @pressed.has(entry) }

  if not sent.is_filled_by(fern) { return false }
  @pressed.retain(entry => entry.order_number != number)
  @pressed.push(Entry { recipe: recipe.write(fern), order_number: number, day })
  true
}

// Presses a fern that wasn't grown to order. The same fern is only kept once.
pub fn Notebook.keep(edit self, fern: Fern, day: Date) {
  @discard(fern)
  @pressed.push(Entry { recipe: recipe.write(fern), order_number: none, day })
}

pub fn Notebook.discard(edit self, fern: Fern) {
  // A filled order stays filled, even if the same fern was also pressed for pleasure.
  claim every entry in old @pressed { entry.order_number is none or @pressed.has(entry) }

  written = recipe.write(fern)
  @pressed.retain(entry => entry.order_number is not none or entry.recipe != written)
}

// The first order after this one that's still unfilled, going round to the start if need be.
pub fn Notebook.next_unfilled(self, after: OrderNumber) -> OrderNumber? {
  for step in 0..postbag.last_number {
    number: OrderNumber = (after + step) % postbag.last_number + 1
    if not @has_filled(number) { return number }
  }

  none
}

// The herbarium, newest first.
pub fn Notebook.specimens(self) -> List<Specimen> {
  @pressed.reversed().filter_map(entry => Specimen {
    fern: try recipe.read(entry.recipe),
    order_number: entry.order_number,
    day: entry.day,
  })
}
