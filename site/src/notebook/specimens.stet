// The pressed ferns, and the orders that they fill.
part of notebook

// An entry's order number isn't taken on trust. If its fern doesn't fill that order, it's a
// specimen like those from the greenhouse.
fn Entry.specimen(self) -> Specimen? {
  claim result?.fern == recipe.read(@recipe)
  claim if result is some(shown) {
    shown.day == @day and every number: OrderNumber {
      (shown.order_number == number)
        == (@order_number == number and order_numbered(number).asks_for(shown.fern))
    }
  }

  claim if result is some(shown) {
    shown.hints == if shown.order_number is none { none } else { @hints }
  }

  fern = try recipe.read(@recipe)
  is_earned = @order_number is some(number) and order_numbered(number).is_filled_by(fern)
  if not is_earned { return Specimen { fern, day: @day } }
  Specimen { fern, order_number: @order_number, day: @day, hints: @hints }
}

fn Entry.fills(self, number: OrderNumber) -> Bool {
  claim result == (@specimen()?.order_number == number)

  @order_number == number and @specimen()?.order_number == number
}

// The same entry once another has taken its place for this order.
fn Entry.released_from(self, number: OrderNumber) -> Entry {
  claim result.recipe == @recipe and result.day == @day
  claim if @fills(number) { result.order_number is none } else { result == self }

  if @fills(number) { Entry { ..self, order_number: none } } else { self }
}

// Whether an entry has this fern, and fills no order.
spec fn Entry.is_spare(self, fern: Fern) -> Bool {
  recipe.describes(@recipe, fern) and @specimen()?.order_number is none
}

// The same test as `is_spare`, for a fern whose recipe has been written out.
fn Entry.is_spare_of(self, written: Str) -> Bool {
  @recipe == written and @specimen()?.order_number is none
}

// A specimen that was thrown out, and how many of the remaining entries were before it.
pub type Discarded { entry: Entry, place: Size }

pub fn Notebook.has_filled(self, number: OrderNumber) -> Bool {
  claim result == any entry in @pressed { entry.specimen()?.order_number == number }

  // Whatever was saved, an order is only stamped for a fern that has all that it asks for.
  claim if result {
    any entry in @pressed {
      recipe.read(entry.recipe) is some(fern) and order_numbered(number).asks_for(fern)
    }
  }

  @pressed.any(entry => entry.fills(number))
}

// Presses a fern for a collector, and returns its specimen, or none if it doesn't fill the order.
// If another fern had filled it, that stays as a plain specimen.
pub fn Notebook.fill(edit self, number: OrderNumber, fern: Fern, day: Date) -> Specimen? {
  claim (result is not none) == order_numbered(number).asks_for(fern)
  claim if result is none { identical(self, old self) } else { @has_filled(number) }
  claim if result is some(shown) {
    @pressed.last()?.specimen() == shown
      and shown.is_like(Specimen {
        fern,
        order_number: number,
        day,
        hints: old @hint_count(number),
      })
      and @pressed[..@pressed.size - 1]
        == (old @pressed)
          .filter(entry => not (entry.fills(number) and entry.recipe == recipe.write(fern)))
          .map(entry => entry.released_from(number))
  }

  claim every entry in old @pressed { entry.fills(number) or @pressed.has(entry) }
  claim identical(self, Notebook { ..old self, pressed: @pressed })

  // The fern is judged as it will be read back.
  entry = Entry {
    recipe: recipe.write(fern),
    order_number: number,
    day,
    hints: @hint_count(number),
  }

  prove if recipe.read(entry.recipe) is some(grown) { leaves_of(grown) == leaves_of(fern) } by {
    if recipe.read(entry.recipe) is some(grown) { spelling.have_same_leaves(grown, fern) }
  }

  filling = try entry.specimen()
  if filling.order_number != number { return none }
  @pressed.retain(other => not (other.fills(number) and other.recipe == entry.recipe))
  @pressed = @pressed.map(other => other.released_from(number))
  @pressed.push(entry)
  filling
}

// Presses a fern that wasn't grown to order, and returns its specimen. The same fern is only kept
// once.
pub fn Notebook.keep(edit self, fern: Fern, day: Date) -> ignorable Specimen? {
  claim result is some(shown) and shown.is_like(Specimen { fern, day })
  claim @pressed.size > 0 and @pressed[@pressed.size - 1].specimen() == result
  claim @pressed[..@pressed.size - 1] == (old @pressed).filter(entry => not entry.is_spare(fern))
  claim identical(self, Notebook { ..old self, pressed: @pressed })

  @discard(fern)
  entry = Entry { recipe: recipe.write(fern), order_number: none, day }
  @pressed.push(entry)
  entry.specimen()
}

// Returns what `put_back` needs, or none if there was no such specimen.
pub fn Notebook.discard(edit self, fern: Fern) -> ignorable Discarded? {
  claim result?.entry == (old @pressed).last_where(entry => entry.is_spare(fern))
  claim @pressed == (old @pressed).filter(entry => not entry.is_spare(fern))
  claim identical(self, Notebook { ..old self, pressed: @pressed })

  // A filled order stays filled, even if the same fern was also pressed for pleasure.
  claim every entry in old @pressed {
    entry.specimen()?.order_number is none or @pressed.has(entry)
  }

  // No other fern is ever thrown out with it.
  claim every entry in old @pressed {
    if entry.specimen() is some(shown) and not shown.fern.is_like(fern) { @pressed.has(entry) }
  }

  written = recipe.write(fern)
  prove every entry in @pressed {
    (entry.recipe == written) == recipe.describes(entry.recipe, fern)
  } by {
    if recipe.describes(entry.recipe, fern) {
      recipe.are_one_to_one(entry.recipe, fern, written, fern)
    }
  }

  newest = try @pressed.find_last_where(entry => entry.is_spare_of(written))
  place = @pressed[..newest].count(entry => not entry.is_spare_of(written))
  discarded = Discarded { entry: @pressed[newest], place }
  @pressed.retain(entry => not entry.is_spare_of(written))
  discarded
}

// Undoes a discard. If the same fern has been pressed again since, that pressing stands.
pub fn Notebook.put_back(edit self, discarded: Discarded) {
  claim @pressed.any(entry => entry == discarded.entry or entry.is_spare_of(discarded.entry.recipe))
  claim @pressed == old @pressed or any place in 0..@pressed.size {
    @pressed == (old @pressed)[..place] + [discarded.entry] + (old @pressed)[place..]
  }

  claim identical(self, Notebook { ..old self, pressed: @pressed })

  if @pressed.any(entry => entry.is_spare_of(discarded.entry.recipe)) { return }
  @pressed.insert(min(discarded.place, @pressed.size), discarded.entry)
}

// The first order after this one that's still unfilled, going round to the start if need be.
pub fn Notebook.next_unfilled(self, after: OrderNumber) -> OrderNumber? {
  claim if result is some(number) { not @has_filled(number) }
  claim if result is none {
    every number: OrderNumber { @has_filled(number) }
  }

  for step in 0..postbag.last_number {
    invariant every passed: OrderNumber {
      if after < passed <= after + step or passed <= after + step - postbag.last_number {
        @has_filled(passed)
      }
    }

    number: OrderNumber = (after + step) % postbag.last_number + 1
    if not @has_filled(number) { return number }
  }

  none
}

// The herbarium, newest first. If two entries were saved for one place in it, the newer is shown.
pub fn Notebook.specimens(self) -> List<Specimen> {
  claim every shown in result {
    any entry in @pressed { entry.specimen() == shown }
  }

  claim every entry in @pressed {
    if entry.specimen() is some(kept) { result.any(shown => shown.shares_place_with(kept)) }
  }

  claim if @pressed.last()?.specimen() is some(newest) { result.first() == newest }
  claim every later in 0..result.size {
    every earlier in 0..later { not result[earlier].shares_place_with(result[later]) }
  }

  var found = List<Specimen>()
  for entry in reverse @pressed {
    kept = entry.specimen() else continue
    if not found.any(shown => shown.shares_place_with(kept)) { found.push(kept) }
  }

  found
}
