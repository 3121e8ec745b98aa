// Everything that's kept between visits. Ferns are kept as recipes, and checked as they're read.
import json { Json }

import ./fern { Fern }
import ./order { Order }
import ./postbag { OrderNumber }
import ./recipe

pub data Notebook { open_order: OrderNumber = 1, drafts: Map<Int, Text> = Map() }
pub Notebook is Json

// The player's attempt at an order. Whatever was saved, it's grown on the order's own terms.
pub fn Notebook.draft(self, number: OrderNumber, sent: Order) -> Fern {
  claim result.seed == sent.source.seed and result.unfurlings == sent.source.unfurlings
  claim result.words.size <= sent.source.allowance

  saved = recipe.read(@drafts.get(number) else "")
  sent.source.with_words(saved?.words else postbag.starting_words(number))
}
