// The notebook that this browser keeps, and the ways in which it changes.
import storage

import ./fern { Fern }
import ./notebook { Notebook }
import ./postbag { OrderNumber }
import ./recipe

live slot = storage.slot("notebook", Notebook {})
pub live book: Notebook = @slot.value

pub fn open_order(number: OrderNumber) { @slot.change(it => it.open_order = number) }

pub fn keep_draft(number: OrderNumber, fern: Fern) {
  @slot.change(it => it.drafts[number] = recipe.write(fern))
}
