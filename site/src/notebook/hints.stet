// Asking for hints, and counting them.
part of notebook

// How many hints have ever been asked for an order.
pub fn Notebook.hints_asked(self, number: OrderNumber) -> HintCount {
  @hint_counts.get(number) else 0
}

// How many of those were about the words that its draft has now.
pub fn Notebook.askings(self, number: OrderNumber) -> Askings {
  told = @told.get(number) else return 0
  if told.recipe == recipe.write(@draft(number)) { told.askings } else { 0 }
}

pub fn Notebook.offers_hint(self, number: OrderNumber) -> Bool {
  claim result == (@askings(number) < 3 and not order_numbered(number).asks_for(@draft(number)))

  @askings(number) < most_askings and not order_numbered(number).is_filled_by(@draft(number))
}

pub fn Notebook.ask_for_hint(edit self, number: OrderNumber) {
  claim if old @offers_hint(number) {
    @askings(number) == old @askings(number) + 1
      and @hints_asked(number) == min(old @hints_asked(number) + 1, Int.max_value())
  } else {
    identical(self, old self)
  }

  claim every other: Int {
    other == number
      or (@hint_counts.get(other) == (old @hint_counts).get(other)
        and @told.get(other) == (old @told).get(other))
  }

  // A hint never changes a draft, the greenhouse or a specimen.
  claim identical(self, Notebook { ..old self, hint_counts: @hint_counts, told: @told })

  if not @offers_hint(number) { return }
  told = Told { recipe: recipe.write(@draft(number)), askings: @askings(number) + 1 }

  // Only a damaged count can be too large to add to, and it mustn't cost the player their hints.
  if @hints_asked(number).checked_add(1) is some(count) { @hint_counts[number] = count }
  @told[number] = told
}
