import widgets/tooltips

import ./best { Best }
import ./caption { Caption }
import ./hands
import ./stage { Stage }
import ./toolbar { Toolbar }
import ./toy
import ./world { World }

// A best never falls, so it can only be lost by making a new one. Only the slider does that, and a
// new world, to which starting over carries the old best.
claim never uses Best.new except [toy.set_gap, World.new]

view Page() {
  <main class="toy light" on.contextmenu={hands.make_way_for_menu()}>
    <div class="stage" class.shows-strain={toy.shows_strain}>
      <Stage/>
      <div class="sky"><Caption/></div>
    </div>
    <Toolbar/>
    <tooltips.Tooltips/>
  </main>
}
