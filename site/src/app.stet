import widgets/tabs
import widgets/toasts
import widgets/tooltips

import ./greenhouse { Greenhouse }
import ./herbarium { Herbarium }
import ./orders { Orders }

table Room   | title: Str {
  orders     | "Orders"
  greenhouse | "Greenhouse"
  herbarium  | "Herbarium"
}

var room = Room.orders

view Page() {
  <div class="desk light">
    <header class="masthead">
      <h1>"A Fern of Acrostics"</h1>
      <tabs.Tabs
        id="rooms"
        aria-label="Rooms"
        items={Room.all}
        selected={@room}
        on.select={@room = value}
      >
        view label(it) { {it.title} }
      </tabs.Tabs>
    </header>
    <main>
      <tabs.Panel id="rooms">
        match @room {
          :orders => <Orders/>
          :greenhouse => <Greenhouse/>
          :herbarium => <Herbarium/>
        }
      </tabs.Panel>
    </main>
    <toasts.ToastList/>
    <tooltips.Tooltips/>
  </div>
}
