// The hints for the order that's open.
import worker

import ./fern { Fern }
import ./hint { Hint }
import ./phrase { Phrase }
import ./postbag { OrderNumber }
import ./saved
import ./wording { Piece }
import ./words { Letter }

data Solved { draft: Fern, found: Hint? }

// Each order's latest hint, so that it's there at once after a look at another order or room.
var solved = Map<Int, Solved>()

live number: OrderNumber = saved.book.open_order
live draft = saved.book.draft(@number)
live lines_revealed = saved.book.lines_revealed(@number)
live is_waiting = @lines_revealed > 0 and @solved.get(@number)?.draft != @draft

// What the player has been told, a line at a time.
pub live told: List<List<Piece>> = if @is_waiting {
  [[:text("Looking for the nearest fern…")]]
} else if @solved.get(@number)?.found is some(found) {
  wording.telling(found)[..@lines_revealed]
} else {
  []
}

task solve {
  run while @is_waiting
  restart on @number, @draft

  (asked, grown) = (@number, @draft)
  sent = postbag.order_numbered(asked)

  // The asking has been counted, so if no worker can be loaded, the page does the work itself.
  @solved[asked] = await worker.run(() => Solved { draft: grown, found: hint.find(sent, grown) })
    else Solved { draft: grown, found: hint.find(sent, grown) }
}

// This takes the focus when its button goes.
pub view Advice(on.pick: Letter) {
  var presses = 0

  fn ask() {
    saved.ask_for_hint(@number)
    @presses += 1
  }

  // A handler can't scroll once its button has gone.
  task keep_in_view {
    run while @presses > 0
    restart on @presses

    Window.scroll_into_view("hints")
  }

  <div id="hints" class="hints" role="group" aria-label="Hints" tabindex="-1">
    <p class="asking">
      if saved.book.offers_hint(@number) {
        <button class="link" on.click={ask()}>"Ask for a hint"</button>
      }
      <small>"Hints asked: {saved.book.hint_count(@number).with_commas()}"</small>
    </p>
    <div class="told" role="status" aria-atomic="false" style.min-height="{@lines_revealed}lh">
      for i, line in @told key i { <p><Line pieces={line} on.pick={on.pick(value)}/></p> }
    </div>
  </div>
}

pub view Line(pieces: [Piece], on.pick: Letter) {
  <Phrase pieces={pieces} tip="Show the words for" on.pick={on.pick(value)}/>
}
