import widgets/tooltips

import ./stage { Stage }
import ./toolbar { Toolbar }

view Page() {
  <main class="toy light">
    <div class="stage">
      <Stage/>
      <header><h1>"A Handful of Ants"</h1></header>
    </div>
    <Toolbar/>
    <tooltips.Tooltips/>
  </main>
}
