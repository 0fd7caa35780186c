import widgets/tooltips

import ./caption { Caption }
import ./hands
import ./stage { Stage }
import ./toolbar { Toolbar }
import ./toy

view Page() {
  <main class="toy light" on.contextmenu={hands.make_way_for_menu()}>
    <div class="stage" class.shows-strain={toy.shows_strain}>
      <Stage/>
      <div class="sky"><Caption/></div>
    </div>
    <Toolbar/>
    <tooltips.Tooltips/>
  </main>
}
