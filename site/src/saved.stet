// The notebook that this browser keeps, and the ways in which it changes.
import storage
import time { Date }

import ./fern { Fern }
import ./notebook { Discarded, Notebook }
import ./postbag { OrderNumber }
import ./specimen { Specimen }

// Earlier releases kept the notebook in `:local`, where a crash can take the last minute's work.
// That one stands in until something is saved, and is never written.
live earlier = storage.slot("notebook", Notebook(), from_text: notebook.read)
live slot = storage.slot("notebook", @earlier.value, from_text: notebook.read, area: :unsent)
pub live book: Notebook = @slot.value

pub fn open_order(number: OrderNumber) { @slot.change(it => it.turn_to(number)) }

pub fn keep_draft(number: OrderNumber, fern: Fern) {
  @slot.change(it => it.keep_draft(number, fern))
}

pub fn ask_for_hint(number: OrderNumber) { @slot.change(it => it.ask_for_hint(number)) }

pub fn plant_in_greenhouse(fern: Fern) { @slot.change(it => it.plant(fern)) }

pub fn go_back_in_greenhouse() { @slot.change(it => it.go_back()) }

// Returns none if the fern doesn't fill the order.
pub fn fill(number: OrderNumber, fern: Fern) -> Specimen? {
  day = today()
  @slot.change(it => it.fill(number, fern, day))
}

pub fn keep(fern: Fern) -> Specimen? {
  day = today()
  @slot.change(it => it.keep(fern, day))
}

pub fn discard(fern: Fern) -> Discarded? { @slot.change(it => it.discard(fern)) }

pub fn put_back(discarded: Discarded) { @slot.change(it => it.put_back(discarded)) }

fn today() -> Date { time.date(Clock.now() + 1m * Window.utc_offset_minutes()) }
