import widgets/tooltips

import ./caption { Caption }
import ./stage { Stage }
import ./toolbar { Toolbar }

view Page() {
  <main class="toy light">
    <div class="stage">
      <Stage/>
      <Caption/>
    </div>
    <Toolbar/>
    <tooltips.Tooltips/>
  </main>
}
