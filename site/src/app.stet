import router
import site
import widgets/tabs
import widgets/toasts
import widgets/tooltips

import ./greenhouse { Greenhouse }
import ./herbarium { Herbarium }
import ./orders { Orders }
import ./recipe
import ./saved
import ./showcase { Showcase }
import ./specimen { Specimen }

// The page works from any folder of a site.
const config = site.Config { base: "./" }

table Room   | title: Str {
  orders     | "Orders"
  greenhouse | "Greenhouse"
  herbarium  | "Herbarium"
}

var room = Room.orders

view Page() {
  <div class="desk light">
    <header class="masthead">
      <h1>"A Fern of Acrostics"</h1>
      <tabs.Tabs
        id="rooms"
        aria-label="Rooms"
        items={Room.all}
        selected={@room}
        on.select={@room = value}
      >
        view label(it) { {it.title} }
      </tabs.Tabs>
    </header>
    <main>
      <tabs.Panel id="rooms">
        match @room {
          :orders => <Orders/>
          :greenhouse => <Greenhouse/>
          :herbarium => <Herbarium/>
        }
      </tabs.Panel>
    </main>
    if router.query("fern") is some(sent) { <Gift text={sent}/> }
    <toasts.ToastList/>
    <tooltips.Tooltips/>
  </div>
}

// A specimen that came in a link. It changes nothing that's saved unless the player asks.
view Gift(text: Str) {
  fn close() { router.replace("?") }

  task report_damage {
    if recipe.read(text) is none {
      toasts.show("That link doesn’t describe a fern that can be grown.", kind: :warning)
      close()
    }
  }

  if recipe.read(text) is some(fern) {
    <Showcase specimen={Specimen { fern }} on.close={close()}>
      <button
        class="primary"
        on.click={
          saved.plant_in_greenhouse(fern)
          @room = :greenhouse
          close()
        }
      >
        "Plant it in my greenhouse"
      </button>
    </Showcase>
  }
}
