@import "stet/look";

@palette { color: #a8480f; gray: warm }

:root { --font-heading: "Iowan Old Style", "Palatino Linotype", Palatino, Georgia, serif; }

body { margin: 0; }

.toy { display: grid; grid-template: minmax(16rem, 1fr) auto / minmax(0, 1fr); height: 100dvh; }

.stage { position: relative; overflow: hidden; color: #33290f; background: #e6e8b4; }
.stage canvas { position: absolute; inset: 0; width: 100%; height: 100%; }
#ants { cursor: grab; touch-action: none; user-select: none; -webkit-user-select: none; -webkit-tap-highlight-color: transparent; }
#ants:active { cursor: grabbing; }
.stage header { position: absolute; inset: 1.25rem 1.5rem auto; pointer-events: none; }
.stage h1 { margin: 0; font-size: clamp(1.5rem, 3vw, 2.25rem); font-weight: 600; }

/* The toolbar is the color of the puddle's depths, so the water seems to run on under it. */
.toolbar {
  --background: #173f45;
  --muted-foreground: #b3cfca;
  display: flex;
  flex-wrap: wrap;
  gap: 0.5rem 1.5rem;
  align-items: center;
  justify-content: space-between;
  height: auto;
  min-height: 3.5rem;
  padding: 0.25rem 1.5rem 0.75rem;
  color: #f1f6ee;
  background: #173f45;
}
.toolbar > * { display: flex; gap: 0.4rem; align-items: center; }
.toolbar button { color: inherit; background: rgb(255 255 255 / 0.12); border-color: transparent; box-shadow: none; }
.toolbar button.ghost { background: none; }
.toolbar button:hover { background: rgb(255 255 255 / 0.22); }
.toolbar .muted { margin-inline-end: 0.25rem; font-weight: normal; }

.gap { flex: 0 1 20rem; }
.gap input { flex: 1; min-width: 0; accent-color: #f2b544; }
.gap .number { width: 3.9rem; white-space: nowrap; }
