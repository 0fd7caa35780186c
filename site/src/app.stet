import widgets/tooltips

import ./caption { Caption }
import ./stage { Stage }
import ./toolbar { Toolbar }
import ./toy

view Page() {
  <main class="toy light">
    <div class="stage" class.shows-strain={toy.shows_strain}>
      <Stage/>
      <Caption/>
    </div>
    <Toolbar/>
    <tooltips.Tooltips/>
  </main>
}
