// The words and the figures over the picture.
import ./colony { ant_count }
import ./toy

pub view Caption() {
  <header>
    <hgroup>
      <h1>"A Handful of Ants"</h1>
      <p class="caption">
        if toy.is_paused {
          <strong>"Paused."</strong>
          " Press Play to handle the ants again."
        } else {
          <strong>{toy.census.sight.title}</strong>
          if toy.is_holding_tight {
            " They're holding tight, so they spring back and don't flow."
          } else {
            " {toy.census.sight.hint}"
          }
        }
      </p>
    </hgroup>
    <div class="figures">
      <dl class="census" aria-label="The {ant_count} ants">
        <div class="coat holding"><dt>"holding"</dt><dd>{toy.census.holding}</dd></div>
        <div class="coat straining"><dt>"straining"</dt><dd>{toy.census.straining}</dd></div>
        <div class="coat free"><dt>"free"</dt><dd>{toy.census.free}</dd></div>
        <div class="coat linking"><dt>"linking"</dt><dd>{toy.census.linking}</dd></div>
        <div class="grips"><dt>"grips"</dt><dd>{toy.census.grips.with_commas()}</dd></div>
      </dl>
      if toy.shows_load {
        <dl class="weights" aria-label="What they carry, in ants' weights">
          <div><dt>"load"</dt><dd>{toy.load}</dd></div>
          <div><dt>"best"</dt><dd>{toy.best}</dd></div>
        </dl>
      }
    </div>
  </header>
}
