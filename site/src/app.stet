import widgets/tooltips

import ./postbag
import ./bench { Bench }

var growing = postbag.order_numbered(1).source.with_words(postbag.starting_words(1))

view Page() {
  <div class="desk light">
    <header class="masthead">
      <h1>"A Fern of Acrostics"</h1>
    </header>
    <main><Bench fern={@growing} on.change={@growing = value}></Bench></main>
    <tooltips.Tooltips/>
  </div>
}
