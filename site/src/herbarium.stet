// The screen where pressed specimens are kept.
import browser
import widgets/toasts

import ./plate
import ./postbag
import ./recipe
import ./saved
import ./showcase { Showcase }
import ./specimen { Specimen }

const thumbnail_density = 0.8

pub view Herbarium() {
  live specimens = saved.book.specimens()
  live filled = @specimens.count(it => it.order_number is not none)
  var opened: Specimen? = none

  <section class="herbarium">
    <p class="summary">
      if @specimens.is_empty() {
        "Nothing has been pressed yet. Fill an order, and its specimen will be kept here."
      } else {
        "{@specimens.size.with_noun("specimen")}, and {@filled} of {postbag.last_number} orders filled"
      }
    </p>
    <ul tabindex="-1">
      for pressed in @specimens key key_of(pressed) {
        <li>
          <button class="plain" on.click={@opened = pressed}>
            <Thumbnail specimen={pressed}/>
            <i>{pressed.name()}</i>
          </button>
        </li>
      }
    </ul>
  </section>
  if @opened is some(shown) {
    <Showcase specimen={shown} on.close={@opened = none}>
      if shown.order_number is none {
        <button
          class="ghost"
          on.click={
            @opened = none
            discard(shown)
          }
        >
          "Discard"
        </button>
      }
    </Showcase>
  }
}

action discard(pressed: Specimen) {
  overlap if running

  discarded = saved.discard(pressed.fern) else return
  if await toasts.show_with_button("The specimen was discarded.", "Undo") {
    saved.put_back(discarded)
  }
}

// A thumbnail is only drawn once, so one that another tab presses again with more hints is
// replaced.
fn key_of(pressed: Specimen) -> Text {
  "{pressed.order_number else 0} {pressed.hints else -1} {recipe.write(pressed.fern)}"
}

// Drawing a whole herbarium at once would hold the page up for seconds.
view Thumbnail(specimen: Specimen) {
  var is_drawn = false

  fn draw_when_seen(canvas: HTMLCanvasElement) {
    watcher = IntersectionObserver(sightings => {
      if @is_drawn or not sightings.any(it => it.is_intersecting) { return }
      @is_drawn = true
      plate.draw(canvas, specimen, thumbnail_density)
    })

    watcher.observe(canvas)
  }

  <canvas aria-hidden="true" on.mount={draw_when_seen(element)}></canvas>
}
