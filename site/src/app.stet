import widgets/tooltips

import ./orders { Orders }

view Page() {
  <div class="desk light">
    <header class="masthead">
      <h1>"A Fern of Acrostics"</h1>
    </header>
    <main><Orders/></main>
    <tooltips.Tooltips/>
  </div>
}
