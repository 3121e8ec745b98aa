import widgets/tooltips

import ./postbag
import ./sheet { Sheet }

view Page() {
  <div class="desk light">
    <header class="masthead">
      <h1>"A Fern of Acrostics"</h1>
    </header>
    <main class="bench">
      <Sheet fern={postbag.order_numbered(1).source.with_words(postbag.starting_words(1))}/>
    </main>
    <tooltips.Tooltips/>
  </div>
}
