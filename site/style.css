@import "stet/look";

@palette { color: #a8480f; gray: warm }

:root { --font-heading: "Iowan Old Style", "Palatino Linotype", Palatino, Georgia, serif; }

body { margin: 0; }

.toy { display: grid; grid-template: minmax(16rem, 1fr) auto / minmax(0, 1fr); height: 100dvh; }

.stage { position: relative; overflow: hidden; color: #33290f; background: #e6e8b4; }
.stage canvas { position: absolute; inset: 0; width: 100%; height: 100%; }
#ants { cursor: grab; touch-action: none; user-select: none; -webkit-user-select: none; -webkit-tap-highlight-color: transparent; }
#ants:active { cursor: grabbing; }
.stage header { position: absolute; inset: 1.25rem 1.5rem auto; pointer-events: none; }
.stage h1 { margin: 0; font-size: clamp(1.5rem, 3vw, 2.25rem); font-weight: 600; }
