// The controls under the puddle.
import icons { Icon }

import ./about { About }
import ./hands
import ./layouts { Layout }
import ./pebble { Kind }
import ./toy

// The pointer left the picture on its way to the button, so the glass would start at the edge.
fn toggle_magnifier() {
  toy.toggle_magnifier()
  hands.find_ants()
}

pub view Toolbar() {
  var shows_about = false

  <footer class="toolbar dark">
    <div class="layouts" role="group" aria-label="Start over">
      <span class="wide-only muted">"Start over"</span>
      for layout in Layout.all {
        <button data-tip={layout.description} on.click={toy.start_over(layout)}>
          {layout.label}
        </button>
      }
    </div>
    <label class="gap">
      <span class="muted">"Gap"</span>
      <input
        type="range"
        aria-label="Gap between the twigs"
        min={toy.narrowest_gap_mm}
        max={toy.widest_gap_mm}
        value={toy.gap_mm}
        on.input={toy.set_gap(value)}
      />
      <span class="number">"{toy.gap_mm} mm"</span>
    </label>
    <div class="pebbles" role="group" aria-label="Pebbles">
      for kind in Kind.all { <PebbleButton kind={kind}/> }
    </div>
    <div class="switches">
      <button
        class="ghost"
        aria-pressed={toy.shows_strain}
        data-tip="See each grip, and where the free ants are heading"
        on.click={toy.toggle_strain()}
      >
        <Icon name={icons.waypoints}/><span>"Strain"</span>
      </button>
      <button
        class="ghost"
        aria-pressed={toy.is_magnifying}
        data-tip="Look closely at the ants under the pointer"
        on.click={toggle_magnifier()}
      >
        <Icon name={icons.search}/><span>"Magnifier"</span>
      </button>
      <button
        class="ghost"
        aria-pressed={toy.is_holding_tight}
        data-tip="Stop the ants trading grips, so that they spring back and don't flow"
        on.click={toy.toggle_holding_tight()}
      >
        <Icon name={icons.lock}/><span>"Hold tight"</span>
      </button>
      <button class="ghost" on.click={toy.toggle_pause()}>
        if toy.is_paused {
          <Icon name={icons.play}/><span>"Play"</span>
        } else {
          <Icon name={icons.pause}/><span>"Pause"</span>
        }
      </button>
      <button class="ghost" on.click={@shows_about = true}>
        <Icon name={icons.info}/><span>"About"</span>
      </button>
    </div>
  </footer>
  if @shows_about { <About on.close={@shows_about = false}/> }
}

view PebbleButton(kind: Kind) {
  live left = toy.world.colony.spares(kind).size

  <button
    class="pebble-{kind.name}"
    aria-label="{kind.label} pebble, {kind.weight} ants, {@left} left"
    data-tip="Set down a {kind.name} pebble, as heavy as {kind.weight} ants"
    disabled={@left == 0 or toy.is_paused}
    on.click={toy.set_down(kind)}
  >
    <span class="stone"></span>
    <span class="weight">{kind.weight}<span class="unit">" ants"</span></span>
    <span class="left">"{@left} left"</span>
  </button>
}
