import browser
import icons { Icon }
import widgets/dialog

import ./plate
import ./specimen { Specimen }
import ./tally { Tally }

// Twice the sheet's own size is sharp on a dense screen.
const density = 2.0

// A specimen at full size. The children are what can be done with it next.
pub view Showcase(specimen: Specimen, children: view(), on.close) {
  <dialog.Dialog class="showcase" aria-label="Pressed specimen" on.close={on.close()}>
    <canvas
      role="img"
      aria-label="{specimen.name()}, pressed"
      on.mount={plate.draw(element, specimen, density)}
    ></canvas>
    <div class="notes">
      <header>
        <h2>{specimen.name()}</h2>
        <button class="icon ghost small" aria-label="Close" on.click={on.close()}>
          <Icon name={icons.x}/>
        </button>
      </header>
      <ul>
        for line in plate.particulars(specimen) { <li>{line}</li> }
      </ul>
      <Tally fern={specimen.fern}/>
      <div class="actions">children()</div>
    </div>
  </dialog.Dialog>
}
