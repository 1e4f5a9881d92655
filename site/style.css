@import "stet/look";

@palette { color: #f7bf9c; gray: cool }

:root {
  --font-heading: "Iowan Old Style", "Palatino Linotype", Palatino, Georgia, serif;
  --night: #13152a;
  --shelf: #1e2140;
  --peach: #f7bf9c;
}

body { background: var(--night) }

/* The page is as wide as it can be while the picture and its controls still fit the window. */
main {
  --controls-height: 12.75rem;
  display: grid;
  grid-template-columns: minmax(0, 1fr);
  gap: 0.5rem;
  width: min(100% - 1.5rem, max((100dvh - var(--controls-height)) * 16 / 9, 34rem));
  min-height: 100dvh;
  align-content: center;
  margin-inline: auto;
  padding-block: 0.625rem;
  background: none;
}

.masthead { display: flex; flex-wrap: wrap; align-items: center; gap: 0.25rem }
.masthead h1 { margin: 0 auto 0 0; font-size: 1.375rem; font-weight: 400 }

.stage {
  position: relative;
  aspect-ratio: 16 / 9;
  border-radius: 0.75rem;
  box-shadow: 0 1rem 3rem #0006;
}

.stage canvas, .surface {
  position: absolute;
  inset: 0;
  width: 100%;
  height: 100%;
  border-radius: inherit;
}

.surface { cursor: crosshair; touch-action: none; -webkit-user-select: none; user-select: none }
.surface * { pointer-events: none }
.cursor { fill: #13152a22; stroke: white; stroke-width: 1.5 }

.arrows { transition: opacity 0.3s }
.arrows.faint { opacity: 0.6 }

.arrow {
  fill: none;
  stroke: white;
  stroke-linecap: round;
  stroke-linejoin: round;
  filter: drop-shadow(0 0 1px var(--night)) drop-shadow(0 1px 1px var(--night));
}

.arrow circle { fill: white }

.arrow text {
  fill: var(--night);
  stroke: none;
  font-size: 14px;
  font-weight: 700;
  text-anchor: middle;
  dominant-baseline: central;
}

.toolbox { display: flex; flex-wrap: wrap; align-items: center; gap: 0.5rem }
.tools { display: flex; flex-grow: 1; gap: 0.125rem; padding: 0.25rem; border-radius: 0.75rem; background: var(--shelf) }

.tools button {
  flex: 1 0 auto;
  flex-direction: column;
  gap: 0.25rem;
  min-width: 4.25rem;
  height: 3.625rem;
  padding: 0 0.5rem;
  font-size: 0.75rem;
}

.tools button svg { width: 1.375rem; height: 1.375rem }
.tools button[aria-pressed="true"] { background: var(--peach); color: var(--night) }

.setting { flex: 999 1 17rem; padding-inline-start: 0.5rem }
.setting label { display: grid; grid-template-columns: 4rem 1fr 1.5rem; align-items: center }
.hint { min-height: 2lh; margin: 0.125rem 0 0; font-size: 0.8125rem; line-height: 1.3 }

@media (max-width: 40rem) {
  main { align-content: start }
}
