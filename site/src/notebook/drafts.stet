// The fern that the player is growing for each order.
part of notebook

pub fn Notebook.keep_draft(edit self, number: OrderNumber, fern: Fern) {
  claim @drafts.get(number) is some(text) and recipe.describes(text, fern)
  claim every other: Int {
    other == number or @drafts.get(other) == (old @drafts).get(other)
  }

  // What was told about this draft stays just if its words do, and no other order's is touched.
  claim @told.get(number)
    == if (old @told).get(number)?.recipe == @drafts.get(number) {
      (old @told).get(number)
    } else {
      none
    }

  claim every other: Int {
    other == number or @told.get(other) == (old @told).get(other)
  }

  claim identical(self, Notebook { ..old self, drafts: @drafts, told: @told })

  written = recipe.write(fern)
  if @told.get(number)?.recipe != written { _ = @told.swap_remove(number) }
  @drafts[number] = written
}

// The player's attempt at an order. Whatever was saved, it's grown on the order's own terms.
pub fn Notebook.draft(self, number: OrderNumber) -> Fern {
  spec source = order_numbered(number).source
  claim result.seed == source.seed and result.unfurlings == source.unfurlings
  claim result.allowance == source.allowance and result.words.size <= source.allowance

  // The words that were kept come back, unless there were more than the order allows.
  claim every fern: Fern {
    if @drafts.get(number) is some(text) and recipe.describes(text, fern) {
      fern.words.size > source.allowance or result.words == fern.words
    }
  }

  saved = recipe.read(@drafts.get(number) else "")
  order_numbered(number).source.with_words(saved?.words else postbag.starting_words(number))
}
