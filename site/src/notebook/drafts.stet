// The fern that the player is growing for each order.
part of notebook

pub fn Notebook.keep_draft(edit self, number: OrderNumber, fern: Fern) {
  claim @drafts.get(number) is some(text) and recipe.describes(text, fern)
  claim every other: Int {
    other == number or @drafts.get(other) == (old @drafts).get(other)
  }

  // This draft's hint stays open just if its words do, and no other order's is touched.
  claim @open_hints.get(number)
    == if (old @open_hints).get(number)?.recipe == @drafts.get(number) {
      (old @open_hints).get(number)
    } else {
      none
    }

  claim every other: Int {
    other == number or @open_hints.get(other) == (old @open_hints).get(other)
  }

  claim identical(self, Notebook { ..old self, drafts: @drafts, open_hints: @open_hints })

  written = recipe.write(fern)
  if @open_hints.get(number)?.recipe != written { _ = @open_hints.swap_remove(number) }
  @drafts[number] = written
}

// The player's attempt at an order. Whatever was saved, it's grown on the order's own terms.
pub fn Notebook.draft(self, number: OrderNumber) -> Fern {
  spec source = order_numbered(number).source
  claim result.seed == source.seed and result.unfurlings == source.unfurlings
  claim result.allowance == source.allowance and result.words.size <= source.allowance

  // The words that were kept come back, unless there were more than the order allows.
  claim every fern: Fern {
    if @drafts.get(number) is some(text) and recipe.describes(text, fern) {
      fern.words.size > source.allowance or result.words == fern.words
    }
  }

  saved = recipe.read(@drafts.get(number) else "")
  order_numbered(number).source.with_words(saved?.words else postbag.starting_words(number))
}
