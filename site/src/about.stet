import widgets/dialog

import ./colony { ant_count }

pub view About(on.close) {
  <dialog.Dialog class="about light" aria-labelledby="about-title" on.close={on.close()}>
    <h2 id="about-title" tabindex="-1" autofocus>"A material made of ants"</h2>
    <p>
      "Fire ants link their bodies into something that's both a solid and a liquid. Tap it, and their "
      "legs spring back. Pull it slowly, and they trade old grips for new ones, so it flows."
    </p>
    <ul>
      <li>"Each ant has at most six grips, and holds only what its legs reach."</li>
      <li>"It lets go of a hold that's overloaded."</li>
      <li>"Free ants, in gold, head for the most strained place that they can sense nearby."</li>
      <li>
        "Linking ants, in violet, have arrived or given up the search. They step to the nearest "
        "room, and take hold there."
      </li>
      <li>"There are always {ant_count} of them, and none is hurt."</li>
    </ul>
    <h3>"Handling them"</h3>
    <p>
      "Drag to pinch and pull, or click to tap. A quick yank tears off a handful. On a touch screen, "
      "each finger has a pinch of its own."
    </p>
    <p>
      "With a keyboard, " <kbd>"Tab"</kbd> " to the picture and move with the arrows. "
      <kbd>"Space"</kbd> " pinches and lets go, and " <kbd>"Enter"</kbd> " taps."
    </p>
    <h3>"Taffy or rubber"</h3>
    <p>
      <strong>"Hold tight"</strong>
      " stops the trading. Each ant keeps its grips, and none leaves to go crawling. So a strand "
      "doesn't thicken, a dropped ball doesn't spread, and what you pull slowly springs back. Pull "
      "too far and it tears, since they still let go of an overloaded hold. Turn it off, and they "
      "flow again."
    </p>
    <h3>"Pebbles and the load"</h3>
    <p>
      "Set a pebble down with its button, and drag it or pinch it with the keys to move it. One that "
      "sinks comes back to its button."
    </p>
    <p>
      <strong>"Load"</strong>
      " is the weight of the pebbles that the ants are holding up, from a twig "
      "or afloat, counted in ants. A pebble doesn't count while it's pinched, touching a twig, "
      "directly above one or under water."
    </p>
    <p>
      <strong>"Best"</strong>
      " is the most that they've carried for five seconds, with nothing pinched. "
      "Only changing the gap with the slider clears it. Starting over keeps it, and so does "
      "turning your phone or resizing the window."
    </p>
    <button class="primary" on.click={on.close()}>"Back to the ants"</button>
  </dialog.Dialog>
}
