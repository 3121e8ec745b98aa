import browser
import icons { Icon }
import widgets/dialog
import widgets/toasts

import ./plate
import ./recipe
import ./specimen { Specimen }
import ./tally { Tally }

const screen_density = 2.0
const print_density = 4.0

// A specimen at full size. The children are what can be done with it next.
pub view Showcase(specimen: Specimen, children: view(), on.close) {
  // On a narrow screen, it leaves this much room for the notices, however many there are.
  var notices_height = 0

  fn measure_notices() {
    notices = document.element("div.toasts")
    ResizeObserver(_ => @notices_height = notices.offset_height).observe(notices)
  }

  <dialog.Dialog
    class="showcase"
    aria-label="Pressed specimen"
    style.--notices-height="{@notices_height}px"
    on.close={on.close()}
  >
    <canvas
      role="img"
      tabindex="-1"
      autofocus
      aria-label="{specimen.name()}, pressed"
      on.mount={plate.draw(element, specimen, screen_density)}
    ></canvas>
    <div class="notes" on.mount={measure_notices()}>
      <header>
        <h2>{specimen.name()}</h2>
        <button class="icon ghost small" aria-label="Close" on.click={on.close()}>
          <Icon name={icons.x}/>
        </button>
      </header>
      <ul>
        for line in specimen.particulars() { <li>{line}</li> }
      </ul>
      <Tally fern={specimen.fern}/>
      <div class="actions">
        <div class="pair">
          <button on.click={await save_picture(specimen)}>
            <Icon name={icons.download}/>"Save picture"
          </button>
          <button on.click={await copy_link(specimen)}><Icon name={icons.link}/>"Copy link"</button>
        </div>
        children()
      </div>
    </div>
  </dialog.Dialog>
}

fn save_picture(specimen: Specimen) {
  canvas = document.create_element("canvas")
  plate.draw(canvas, specimen, print_density)
  if await canvas.blob("image/png") is some(picture) {
    Files.download(
      File([picture], "{recipe.write(specimen.fern).lower_ascii()}.png", type: "image/png")
    )
  } else {
    toasts.show("This browser couldn’t make the picture.", kind: :error)
  }
}

fn copy_link(specimen: Specimen) {
  link = "{window.location.origin}{window.location.pathname}?fern={recipe.write(specimen.fern)}"
  if await Clipboard.write(link) {
    toasts.show("The link is copied.", kind: :success)
  } else {
    toasts.show("This browser wouldn’t copy the link. It is {link}", kind: :warning, duration: 0s)
  }
}
