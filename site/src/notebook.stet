// Everything that's kept between visits. Ferns are kept as recipes, and checked as they're read.
import json { Json }
import time { Date }

import ./fern { Fern, most_words }
import ./postbag { OrderNumber, order_numbered }
import ./recipe
import ./specimen { Specimen }
import ./spelling { leaves_of }
import ./words

const most_steps_back = 1000
const most_askings = 3

pub type HintCount = Int where it >= 0
pub type Askings = Int where 0 <= it <= most_askings

// How often a hint has been asked for since a draft last changed. What it said isn't saved, but
// worked out again, so nothing that's saved can make it untrue.
data Told { recipe: Text, askings: Askings }
Told is Json

pub data Entry { recipe: Text, order_number: OrderNumber?, day: Date?, hints: HintCount? = none }
pub Entry is Json

// An entry's order number isn't taken on trust. If its fern doesn't fill that order, it's a
// specimen like those from the greenhouse.
fn Entry.specimen(self) -> Specimen? {
  claim result?.fern == recipe.read(@recipe)
  claim if result is some(shown) {
    shown.day == @day and every number: OrderNumber {
      (shown.order_number == number)
        == (@order_number == number and order_numbered(number).asks_for(shown.fern))
    }
  }

  claim if result is some(shown) {
    shown.hints == if shown.order_number is none { none } else { @hints }
  }

  fern = try recipe.read(@recipe)
  is_earned = @order_number is some(number) and order_numbered(number).is_filled_by(fern)
  if not is_earned { return Specimen { fern, day: @day } }
  Specimen { fern, order_number: @order_number, day: @day, hints: @hints }
}

fn Entry.fills(self, number: OrderNumber) -> Bool {
  claim result == (@specimen()?.order_number == number)

  @order_number == number and @specimen()?.order_number == number
}

// The same entry once another has taken its place for this order.
fn Entry.released_from(self, number: OrderNumber) -> Entry {
  claim result.recipe == @recipe and result.day == @day
  claim if @fills(number) { result.order_number is none } else { result == self }

  if @fills(number) { Entry { ..self, order_number: none } } else { self }
}

// Whether an entry has this fern, and fills no order.
spec fn Entry.is_spare(self, fern: Fern) -> Bool {
  recipe.describes(@recipe, fern) and @specimen()?.order_number is none
}

// The same test as `is_spare`, for a fern whose recipe has been written out.
fn Entry.is_spare_of(self, written: Str) -> Bool {
  @recipe == written and @specimen()?.order_number is none
}

// A specimen that was thrown out, and how many of the remaining entries were before it.
pub type Discarded { entry: Entry, place: Size }

// Other files can't write these fields, so every change goes through a method here.
pub type Notebook {
  pub readonly open_order: OrderNumber = 1,
  drafts: Map<Int, Text> = Map(),
  greenhouse: Text = "",
  uprooted: List<Text> = [],  // What the greenhouse held before, with the latest last.
  pressed: List<Entry> = [],
  hint_counts: Map<Int, HintCount> = Map(),
  told: Map<Int, Told> = Map(),
}
  // Only asking changes an order's count of hints, and that never takes it down.
  claim every method except [ask_for_hint] { @hint_counts == old @hint_counts }
  claim every method {
    every number, count in old @hint_counts {
      @hint_counts.get(number) is some(now) and now >= count
    }
  }
  // Whatever replaces the greenhouse's fern, that fern is kept to go back to.
  claim every method except [go_back] {
    if @greenhouse == old @greenhouse {
      @uprooted == old @uprooted
    } else {
      @uprooted.last() == old @greenhouse
    }
  }
  // Once an order is filled, it stays filled.
  claim every method {
    every entry in old @pressed {
      if entry.specimen()?.order_number is some(filled) {
        any kept in @pressed { kept.specimen()?.order_number == filled }
      }
    }
  }
  // A fern that has been pressed stays in the herbarium until the player discards it.
  claim every method except [discard] {
    every entry in old @pressed {
      any kept in @pressed { kept.recipe == entry.recipe }
    }
  }

pub Notebook is Json

pub fn Notebook.new() -> Notebook { Notebook {} }

// Reads a saved notebook. A bad field costs only itself, since the next save writes over whatever
// isn't read here. Returns none if the text isn't even a JSON object.
pub fn read(text: Str) -> Notebook? {
  claim if json.try_decode<Notebook>(text) is some(whole) { result == whole }

  json.try_decode<Notebook>(text) else salvage(text)
}

pub proof fn reads_back(book: Notebook) { claim read(json.encode(book)) == book }

fn salvage(text: Str) -> Notebook? {
  lenient = json.Options { allow_duplicates: true, keep_deeper_raw: true }
  doc = json.parse_with(text, lenient) catch _ { return none }
  if doc.root().value() is not :object(_) { return none }

  var book = Notebook {
    open_order: order_number_at(doc.at("open_order")) else 1,
    greenhouse: doc.at("greenhouse").as_text() else "",
  }

  for pair in doc.at("drafts").as_list() else json.no_items {
    number = order_number_at(pair.item(0)) else continue
    book.drafts[number] = pair.item(1).as_text() else continue
  }

  for step in doc.at("uprooted").as_list() else json.no_items {
    book.uprooted.push(step.as_text() else continue)
  }

  for entry in doc.at("pressed").as_list() else json.no_items {
    book.pressed.push(Entry {
      recipe: entry.at("recipe").as_text() else continue,
      order_number: order_number_at(entry.at("order_number")),
      day: Date.parse(entry.at("day").as_text() else ""),
      hints: hint_count_at(entry.at("hints")),
    })
  }

  for pair in doc.at("told").as_list() else json.no_items {
    number = order_number_at(pair.item(0)) else continue
    book.told[number] = Told {
      recipe: pair.item(1).at("recipe").as_text() else continue,
      askings: Askings.of(pair.item(1).at("askings").as_int() else continue) else continue,
    }
  }

  // If a count is lost, it starts again from the hints that are known to have been given.
  for number, told in book.told { book.hint_counts[number] = told.askings }
  for entry in book.pressed {
    number = entry.order_number else continue
    book.hint_counts[number] = max(entry.hints else continue, book.hint_counts.get(number) else 0)
  }

  for pair in doc.at("hint_counts").as_list() else json.no_items {
    number = order_number_at(pair.item(0)) else continue
    book.hint_counts[number] = hint_count_at(pair.item(1)) else continue
  }

  book
}

fn hint_count_at(node: json.Node) -> HintCount? { HintCount.of(try node.as_int()) }

fn order_number_at(node: json.Node) -> OrderNumber? { OrderNumber.of(try node.as_int()) }

pub fn Notebook.turn_to(edit self, number: OrderNumber) {
  claim identical(self, Notebook { ..old self, open_order: number })

  @open_order = number
}

pub fn Notebook.keep_draft(edit self, number: OrderNumber, fern: Fern) {
  claim @drafts.get(number) is some(text) and recipe.describes(text, fern)
  claim every other: Int {
    other == number or @drafts.get(other) == (old @drafts).get(other)
  }

  // What was told about this draft stays just if its words do, and no other order's is touched.
  claim @told.get(number)
    == if (old @told).get(number)?.recipe == @drafts.get(number) {
      (old @told).get(number)
    } else {
      none
    }

  claim every other: Int {
    other == number or @told.get(other) == (old @told).get(other)
  }

  claim identical(self, Notebook { ..old self, drafts: @drafts, told: @told })

  written = recipe.write(fern)
  if @told.get(number)?.recipe != written { _ = @told.swap_remove(number) }
  @drafts[number] = written
}

// The player's attempt at an order. Whatever was saved, it's grown on the order's own terms.
pub fn Notebook.draft(self, number: OrderNumber) -> Fern {
  spec source = order_numbered(number).source
  claim result.seed == source.seed and result.unfurlings == source.unfurlings
  claim result.allowance == source.allowance and result.words.size <= source.allowance

  // The words that were kept come back, unless there were more than the order allows.
  claim every fern: Fern {
    if @drafts.get(number) is some(text) and recipe.describes(text, fern) {
      fern.words.size > source.allowance or result.words == fern.words
    }
  }

  saved = recipe.read(@drafts.get(number) else "")
  order_numbered(number).source.with_words(saved?.words else postbag.starting_words(number))
}

// How many hints have ever been asked for an order.
pub fn Notebook.hints_asked(self, number: OrderNumber) -> HintCount {
  @hint_counts.get(number) else 0
}

// How many of those were about the words that its draft has now.
pub fn Notebook.askings(self, number: OrderNumber) -> Askings {
  told = @told.get(number) else return 0
  if told.recipe == recipe.write(@draft(number)) { told.askings } else { 0 }
}

pub fn Notebook.offers_hint(self, number: OrderNumber) -> Bool {
  claim result == (@askings(number) < 3 and not order_numbered(number).asks_for(@draft(number)))

  @askings(number) < most_askings and not order_numbered(number).is_filled_by(@draft(number))
}

pub fn Notebook.ask_for_hint(edit self, number: OrderNumber) {
  claim if old @offers_hint(number) {
    @askings(number) == old @askings(number) + 1
      and @hints_asked(number) == min(old @hints_asked(number) + 1, Int.max_value())
  } else {
    identical(self, old self)
  }

  claim every other: Int {
    other == number
      or (@hint_counts.get(other) == (old @hint_counts).get(other)
        and @told.get(other) == (old @told).get(other))
  }

  // A hint never changes a draft, the greenhouse or a specimen.
  claim identical(self, Notebook { ..old self, hint_counts: @hint_counts, told: @told })

  if not @offers_hint(number) { return }
  told = Told { recipe: recipe.write(@draft(number)), askings: @askings(number) + 1 }

  // Only a damaged count can be too large to add to, and it mustn't cost the player their hints.
  if @hints_asked(number).checked_add(1) is some(count) { @hint_counts[number] = count }
  @told[number] = told
}

pub fn Notebook.plant(edit self, fern: Fern) {
  claim recipe.describes(@greenhouse, fern)
  claim identical(self, Notebook { ..old self, greenhouse: @greenhouse, uprooted: @uprooted })

  // Only the oldest step is ever forgotten, and only once there are a thousand.
  claim if @greenhouse != old @greenhouse {
    @uprooted
      == (old @uprooted)[if (old @uprooted).size < 1000 { 0 } else { 1 }..] + [old @greenhouse]
  }

  written = recipe.write(fern)
  if written == @greenhouse { return }
  if @uprooted.size >= most_steps_back { _ = @uprooted.remove(0) }
  @uprooted.push(replace(edit @greenhouse, written))
}

pub fn Notebook.can_go_back(self) -> Bool { not @uprooted.is_empty() }

// Takes back the latest change to the greenhouse, whichever tab or visit made it.
pub fn Notebook.go_back(edit self) {
  claim if old @can_go_back() {
    @uprooted + [@greenhouse] == old @uprooted
  } else {
    identical(self, old self)
  }

  claim identical(self, Notebook { ..old self, greenhouse: @greenhouse, uprooted: @uprooted })

  @greenhouse = @uprooted.pop() else return
}

pub fn Notebook.greenhouse_fern(self) -> Fern {
  claim result.allowance == most_words
  claim every fern: Fern {
    if recipe.describes(@greenhouse, fern) { result.is_like(fern) }
  }

  recipe.read(@greenhouse) else Fern(words.named("FROND"), 8, most_words)
    .with_words(["ROOT", "OTTER", "EEL"].map(spelling => words.named(spelling)))
}

pub fn Notebook.has_filled(self, number: OrderNumber) -> Bool {
  claim result == any entry in @pressed { entry.specimen()?.order_number == number }

  // Whatever was saved, an order is only stamped for a fern that has all that it asks for.
  claim if result {
    any entry in @pressed {
      recipe.read(entry.recipe) is some(fern) and order_numbered(number).asks_for(fern)
    }
  }

  @pressed.any(entry => entry.fills(number))
}

// Presses a fern for a collector. If another fern had filled the order, it stays as a plain
// specimen.
pub fn Notebook.fill(edit self, number: OrderNumber, fern: Fern, day: Date) -> Bool {
  claim result == order_numbered(number).asks_for(fern)
  claim if result { @has_filled(number) } else { identical(self, old self) }
  claim if result {
    @pressed.last()?.specimen() is some(shown)
      and shown.is_like(Specimen {
        fern,
        order_number: number,
        day,
        hints: old @hints_asked(number),
      })
      and @pressed[..@pressed.size - 1]
        == (old @pressed)
          .filter(entry => not (entry.fills(number) and entry.recipe == recipe.write(fern)))
          .map(entry => entry.released_from(number))
  }

  claim every entry in old @pressed { entry.fills(number) or @pressed.has(entry) }
  claim identical(self, Notebook { ..old self, pressed: @pressed })

  // The fern is judged as it will be read back.
  entry = Entry {
    recipe: recipe.write(fern),
    order_number: number,
    day,
    hints: @hints_asked(number),
  }

  prove if recipe.read(entry.recipe) is some(grown) { leaves_of(grown) == leaves_of(fern) } by {
    if recipe.read(entry.recipe) is some(grown) {
      spelling.like_ferns_have_same_leaves(grown, fern)
    }
  }

  if not entry.fills(number) { return false }
  @pressed.retain(other => not (other.fills(number) and other.recipe == entry.recipe))
  @pressed = @pressed.map(other => other.released_from(number))
  @pressed.push(entry)
  true
}

// Presses a fern that wasn't grown to order. The same fern is only kept once.
pub fn Notebook.keep(edit self, fern: Fern, day: Date) {
  claim @pressed.size > 0
  claim if @pressed[@pressed.size - 1].specimen() returns found {
    found is some(shown) and shown.is_like(Specimen { fern, day })
  }

  claim @pressed[..@pressed.size - 1] == (old @pressed).filter(entry => not entry.is_spare(fern))
  claim identical(self, Notebook { ..old self, pressed: @pressed })

  @discard(fern)
  @pressed.push(Entry { recipe: recipe.write(fern), order_number: none, day })
}

// Returns what `put_back` needs, or none if there was no such specimen.
pub fn Notebook.discard(edit self, fern: Fern) -> ignorable Discarded? {
  claim result?.entry == (old @pressed).last_where(entry => entry.is_spare(fern))
  claim @pressed == (old @pressed).filter(entry => not entry.is_spare(fern))
  claim identical(self, Notebook { ..old self, pressed: @pressed })

  // A filled order stays filled, even if the same fern was also pressed for pleasure.
  claim every entry in old @pressed {
    entry.specimen()?.order_number is none or @pressed.has(entry)
  }

  // No other fern is ever thrown out with it.
  claim every entry in old @pressed {
    if entry.specimen() is some(shown) and not shown.fern.is_like(fern) { @pressed.has(entry) }
  }

  written = recipe.write(fern)
  prove every entry in @pressed {
    (entry.recipe == written) == recipe.describes(entry.recipe, fern)
  } by {
    if recipe.describes(entry.recipe, fern) {
      recipe.are_one_to_one(entry.recipe, fern, written, fern)
    }
  }

  newest = try @pressed.find_last_where(entry => entry.is_spare_of(written))
  place = @pressed[..newest].count(entry => not entry.is_spare_of(written))
  discarded = Discarded { entry: @pressed[newest], place }
  @pressed.retain(entry => not entry.is_spare_of(written))
  discarded
}

// Undoes a discard. If the same fern has been pressed again since, that pressing stands.
pub fn Notebook.put_back(edit self, discarded: Discarded) {
  claim @pressed.any(entry => entry == discarded.entry or entry.is_spare_of(discarded.entry.recipe))
  claim @pressed == old @pressed or any place in 0..@pressed.size {
    @pressed == (old @pressed)[..place] + [discarded.entry] + (old @pressed)[place..]
  }

  claim identical(self, Notebook { ..old self, pressed: @pressed })

  if @pressed.any(entry => entry.is_spare_of(discarded.entry.recipe)) { return }
  @pressed.insert(min(discarded.place, @pressed.size), discarded.entry)
}

// The first order after this one that's still unfilled, going round to the start if need be.
pub fn Notebook.next_unfilled(self, after: OrderNumber) -> OrderNumber? {
  claim if result is some(number) { not @has_filled(number) }
  claim if result is none {
    every number: OrderNumber { @has_filled(number) }
  }

  for step in 0..postbag.last_number {
    invariant every passed: OrderNumber {
      if after < passed <= after + step or passed <= after + step - postbag.last_number {
        @has_filled(passed)
      }
    }

    number: OrderNumber = (after + step) % postbag.last_number + 1
    if not @has_filled(number) { return number }
  }

  none
}

// The herbarium, newest first. If two entries were saved for one place in it, the newer is shown.
pub fn Notebook.specimens(self) -> List<Specimen> {
  claim every shown in result {
    any entry in @pressed { entry.specimen() == shown }
  }

  claim every entry in @pressed {
    if entry.specimen() is some(kept) { result.any(shown => shown.shares_place_with(kept)) }
  }

  claim if @pressed.last()?.specimen() is some(newest) { result.first() == newest }
  claim every later in 0..result.size {
    every earlier in 0..later { not result[earlier].shares_place_with(result[later]) }
  }

  var found = List<Specimen>()
  for entry in reverse @pressed {
    kept = entry.specimen() else continue
    if not found.any(shown => shown.shares_place_with(kept)) { found.push(kept) }
  }

  found
}
