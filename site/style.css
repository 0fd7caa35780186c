@import "stet/look";

@palette { color: #a8480f; gray: warm }

:root { --font-heading: "Iowan Old Style", "Palatino Linotype", Palatino, Georgia, serif; }

body { margin: 0; }

.toy { display: grid; grid-template: minmax(14rem, 1fr) auto / minmax(0, 1fr); height: 100dvh; }

.stage { position: relative; overflow: hidden; color: #33290f; background: #e6e8b4; --soft-ink: #554a24; --accent-ink: #7c2a0c; }
.stage canvas { position: absolute; inset: 0; width: 100%; height: 100%; }
#ants { cursor: grab; touch-action: none; user-select: none; -webkit-user-select: none; -webkit-tap-highlight-color: transparent; }
#ants:focus-visible { outline: 3px solid #17607a; outline-offset: -3px; }
#ants:active { cursor: grabbing; }

/* This ends just above a fresh strand's heaps. They're 525 units up, in a picture that's at least
   670 high and 600 wide. The words go by its size, since the window's includes the toolbar. */
.sky {
  position: absolute;
  inset: 0 0 auto;
  height: calc(100% - 525 * min(100% / 670, 100vw / 600));
  container-type: size;
  pointer-events: none;
}
.stage header {
  position: absolute;
  inset: 1.1rem 1.5rem auto;
  display: flex;
  gap: 0.5rem 2rem;
  align-items: start;
  justify-content: space-between;
}
.stage h1 { margin: 0; font-size: clamp(1.5rem, 3vw, 2.25rem); font-weight: 600; }
.stage .caption { max-width: 24rem; margin: 0.25rem 0 0; font-size: 0.95rem; color: var(--soft-ink); }
.caption strong { color: var(--accent-ink); }

.census { display: flex; gap: clamp(0.7rem, 1.6vw, 1.25rem); margin: 0.2rem 0 0; }
.census div { display: flex; flex-direction: column-reverse; align-items: end; min-width: 3.5rem; }
.figures dd { margin: 0; font-size: 1.3rem; font-weight: 600; line-height: 1.2; font-variant-numeric: tabular-nums; }
.figures dt { font-size: 0.8rem; color: var(--soft-ink); white-space: nowrap; }

/* Each count of ants has a dot in the color of their coats, so they double as a key. */
.census .coat dt::before {
  content: "";
  display: inline-block;
  width: 0.6rem;
  height: 0.6rem;
  margin-inline-end: 0.3rem;
  background: var(--coat);
  border-radius: 50%;
}
.census .holding { --coat: #62240f; }
.census .straining { --coat: #d63c10; }
.census .free { --coat: #e8991c; }
.census .linking { --coat: #8f4be0; }

/* The weights come and go, so they go under the counts, except in the one-line layout below. */
.figures { display: grid; justify-items: end; }
.weights { display: flex; gap: 1rem; margin: 0.3rem 0 0; }
.weights div { display: flex; gap: 0.35rem; align-items: baseline; }
.weights dd { color: var(--accent-ink); }

/* The rules above are for a roomy sky. Any other takes just one of these layouts. In rem:

     width          under 31.25   31.25 to 40   40 to 46   46 to 50   50 or more
     10 or higher   stacked       stacked       roomy      roomy      roomy
     7 to 10        one-line      close         close      low        roomy
     under 7        one-line      close         close      low        low */

/* Stacked: the figures go under the caption. */
@container (width <= 40rem) and (height >= 10rem) {
  .stage header { inset: 0.75rem 1rem auto; flex-direction: column; }
  .stage .caption { min-height: 3em; font-size: 0.875rem; }
  .figures { justify-items: start; width: min(100%, 25rem); }
  .figures dd { font-size: 1.05rem; }
  .census { gap: 0; width: 100%; margin: 0; }
  .census div { align-items: start; min-width: 0; }
  .census .coat { flex: auto; }
  .census .grips { flex: 0 0 2.9rem; }
}

/* The other three share smaller words, and then each places them in its own way. */
@container (height < 7rem) or ((width < 50rem) and (height < 10rem)) {
  .stage h1 { font-size: 1.15rem; }
  .stage .caption { margin: 0; font-size: 0.8rem; line-height: 1.2; }
  .figures dd { font-size: 1rem; line-height: 1.15; }
  .figures dt { font-size: 0.75rem; line-height: 1.15; }
  .census, .weights { margin: 0; }

  /* Low: the figures are beside the caption. */
  @container (width > 46rem) {
    .stage header { inset: 0.25rem 1.5rem auto; gap: 0.15rem 1rem; }
    .census div { min-width: 2.9rem; }
  }

  /* Close: they're still beside it, but close up. */
  @container (31.25rem <= width <= 46rem) {
    .stage header { inset: 0.25rem 0.5rem auto; gap: 0.15rem 0.5rem; }
    .census { gap: 0.35rem; }
    .census .coat { min-width: 0; }
    .census .grips { min-width: 2.9rem; }
  }

  /* One-line: all seven share a line under the caption, which keeps a place for the weights. */
  @container (width < 31.25rem) {
    .stage header { inset: 0.25rem 0.5rem auto; flex-direction: column; gap: 0.15rem 0.5rem; }
    .stage .caption { min-height: 2.4em; }
    .figures { grid-template-columns: 1fr 4rem; justify-items: start; width: min(100%, 25rem); }
    .census { gap: 0; width: 100%; }
    .census div { align-items: start; min-width: 0; }
    .census .coat { flex: auto; }
    .census .coat dt::before { width: 0.5rem; height: 0.5rem; margin-inline-end: 0.15rem; }
    .census .grips { flex: 0 0 2.6rem; }
    .weights { gap: 0; width: 100%; }
    .weights div { flex: 1; flex-direction: column-reverse; gap: 0; align-items: end; }
  }
}

/* In the smallest skies the title gives way, though a screen reader still gets it. */
@container (width <= 40rem) and (height < 6rem) {
  .stage h1 { position: absolute; width: 1px; height: 1px; overflow: hidden; clip-path: inset(50%); }
}

/* The diagram's colors need a dark ground. */
.shows-strain { color: #eef5f2; background: #0d1c23; --soft-ink: #b9cdd0; --accent-ink: #ffd84d; }
.shows-strain #backdrop { opacity: 0.09; }
.shows-strain .holding { --coat: #45b4cf; }
.shows-strain .straining { --coat: #ff6347; }
.shows-strain .free { --coat: #ffd84d; }
.shows-strain .linking { --coat: #c77dff; }

/* The toolbar is the color of the puddle's depths, so the water seems to run on under it.

   Each of its parts is followed by its own queries, and none of those undoes another. They aim at
   one row above 46rem, where most sideways phones are, two above 32rem, and otherwise three. */
.toolbar {
  --background: #173f45;
  --muted-foreground: #b3cfca;
  display: flex;
  flex-wrap: wrap;
  gap: 0.5rem 1rem;
  align-items: center;
  justify-content: space-between;
  height: auto;
  min-height: 3.5rem;
  padding: 0.25rem 1.5rem 0.75rem;
  color: #f1f6ee;
  background: #173f45;
}
.toolbar > * { display: flex; gap: 0.4rem; align-items: center; }
.toolbar button { color: inherit; background: rgb(255 255 255 / 0.12); border-color: transparent; box-shadow: none; }
.toolbar button.ghost { background: none; }
.toolbar button:enabled:not([aria-pressed="true"]):hover { background: rgb(255 255 255 / 0.22); }
.toolbar button[aria-pressed="true"] { color: #2b1d05; background: #f2c260; }
.toolbar .muted { margin-inline-end: 0.25rem; font-weight: normal; }

@media (58rem < width <= 82rem), (23rem < width <= 46rem) {
  .toolbar { gap: 0.4rem 0.75rem; padding-inline: 0.75rem; }
}
@media (46rem < width <= 58rem) {
  .toolbar { gap: 0.4rem 0.5rem; padding-inline: 0.75rem; }
}
@media (width <= 23rem) {
  .toolbar { gap: 0.4rem 0.25rem; padding-inline: 0.5rem; }
}

/* The starts lose their label where it would crowd the row. A touch screen's words are bigger. */
@media (46rem < width <= 58rem),
    (pointer: coarse) and ((58rem < width <= 64rem) or (75rem < width <= 82rem)) {
  .layouts .wide-only { display: none; }
}
@media (23rem < width <= 40rem) {
  .layouts { gap: 0.3rem; }
  .layouts button { padding-inline: 0.6rem; }
}
@media (width <= 23rem) {
  .layouts { gap: 0.3rem; }
  .layouts button { padding-inline: 0.4rem; }
}

.gap { flex: 1 1 8rem; max-width: 20rem; }
.gap input { flex: 1; min-width: 0; accent-color: #f2b544; }
.gap .number { width: 3.9rem; white-space: nowrap; }

.pebbles button { display: grid; gap: 0 0.4rem; place-content: center; justify-items: start; padding: 0 0.5rem; font-size: 0.75rem; line-height: 1.15; }
.pebbles .stone {
  grid-row: span 2;
  align-self: center;
  width: var(--width);
  aspect-ratio: 1.08;
  background: radial-gradient(circle at 32% 26%, white 3%, #b5c0c5 16%, #75828a 60%, #49545a);
  border-radius: 52% 48% 46% 54%;
}
.pebbles .weight { grid-column: 2; font-weight: 600; }
.pebbles .left { grid-column: 2; font-weight: normal; color: #cfe3df; }
.pebble-small { --width: 0.55rem; }
.pebble-medium { --width: 0.85rem; }
.pebble-large { --width: 1.2rem; }

/* The pebbles close up to stay in a single row. Narrower than that, they and the gap share a row
   above the rest, and on an upright phone they get a row each. */
@media (46rem < width <= 58rem) {
  .pebbles { gap: 0.25rem; }
  .pebbles button { gap: 0 0.25rem; padding-inline: 0.35rem; }
  .pebbles .unit { display: none; }
}
@media (32rem < width <= 46rem) {
  .gap { flex-basis: calc(100% - 20rem); order: -1; max-width: none; }
  .pebbles { flex: 0 0 18rem; order: -1; }
  .pebbles button { flex: 1; }
}
@media (width <= 32rem) {
  .gap { flex-basis: 100%; order: -1; max-width: none; }
  .pebbles { flex: 0 0 100%; order: -1; }
  .pebbles button { flex: 1; }
}

.switches { gap: 0.1rem; }
.switches button { padding-inline: 0.55rem; }

/* Smaller switches keep only their icons, though a screen reader still gets the words. */
@media (width <= 75rem) {
  .switches span { position: absolute; width: 1px; overflow: hidden; clip-path: inset(50%); }
}

/* They close up wherever they'd crowd the slider. */
@media (75rem < width <= 82rem), (46rem < width <= 64rem) {
  .switches button { padding-inline: 0.4rem; }
}

/* On an upright phone, they share out what the starts leave of the last row. */
@media (width <= 32rem) {
  .switches { flex: 1 1 7.5rem; gap: 0; max-width: 11rem; }
  .switches button { flex: 1; padding-inline: 0; }
}

.about { max-width: min(34rem, 100vw - 2rem); }
.about > * { margin-block: 0 0.8rem; }
.about > :last-child { margin-block: 0.4rem 0; }
.about h2:focus { outline: none; }
