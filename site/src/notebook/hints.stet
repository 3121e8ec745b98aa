// Asking for hints, and counting them.
part of notebook

pub fn Notebook.hint_count(self, number: OrderNumber) -> HintCount {
  @hint_counts.get(number) else 0
}

// How much of the hint for an order's present words has been revealed. It's 0 again once they
// change.
pub fn Notebook.lines_revealed(self, number: OrderNumber) -> HintLines {
  open = @open_hints.get(number) else return 0
  if open.recipe == recipe.write(@draft(number)) { open.lines_revealed } else { 0 }
}

pub fn Notebook.offers_hint(self, number: OrderNumber) -> Bool {
  claim result
    == (@lines_revealed(number) < 3 and not order_numbered(number).asks_for(@draft(number)))

  @lines_revealed(number) < lines_in_a_hint
    and not order_numbered(number).is_filled_by(@draft(number))
}

pub fn Notebook.ask_for_hint(edit self, number: OrderNumber) {
  claim if old @offers_hint(number) {
    @lines_revealed(number) == old @lines_revealed(number) + 1
      and @hint_count(number) == min(old @hint_count(number) + 1, Int.max_value())
  } else {
    identical(self, old self)
  }

  claim every other: Int {
    other == number
      or (@hint_counts.get(other) == (old @hint_counts).get(other)
        and @open_hints.get(other) == (old @open_hints).get(other))
  }

  // A hint never changes a draft, the greenhouse or a specimen.
  claim identical(self, Notebook { ..old self, hint_counts: @hint_counts, open_hints: @open_hints })

  if not @offers_hint(number) { return }
  open = OpenHint {
    recipe: recipe.write(@draft(number)),
    lines_revealed: @lines_revealed(number) + 1,
  }

  // Only a damaged count can be too large to add to, and it mustn't cost the player their hints.
  if @hint_count(number).checked_add(1) is some(count) { @hint_counts[number] = count }
  @open_hints[number] = open
}
