@import "stet/look";

@palette { color: #f7bf9c; gray: cool }

:root {
  --font-heading: "Iowan Old Style", "Palatino Linotype", Palatino, Georgia, serif;
  --night: #13152a;
  --shelf: #1e2140;
  --peach: #f7bf9c;
  --gold: #ffd23f;
}

body { background: var(--night) }

/* The page is as wide as it can be while the picture and its controls still fit the window. */
main {
  --card: var(--shelf);
  --popover: var(--shelf);
  --secondary: #32365e;
  --accent: #32365e;
  --muted: #32365e;
  --border: #32365e;
  --controls-height: 11.5rem;
  display: grid;
  grid-template-columns: minmax(0, 1fr);
  gap: 0.5rem;
  width: min(100% - 1.5rem, max((100dvh - var(--controls-height)) * 16 / 9, 34rem));
  min-height: 100dvh;
  align-content: center;
  margin-inline: auto;
  padding-block: 0.625rem;
  background: none;
}

.masthead { display: flex; flex-wrap: wrap; align-items: center; gap: 0.25rem }
.masthead h1 { margin: 0 auto 0 0; font-size: 1.375rem; font-weight: 400 }

.stage {
  position: relative;
  aspect-ratio: 16 / 9;
  border-radius: 0.75rem;
}

.stage canvas, .surface {
  position: absolute;
  inset: 0;
  width: 100%;
  height: 100%;
  border-radius: inherit;
}

.stage:fullscreen { border-radius: 0; background: black; cursor: none }
.stage:fullscreen canvas { object-fit: contain }
.stage:fullscreen canvas.cropped { object-fit: cover }
.stage:fullscreen :is(.surface, .advice) { display: none }

.surface { cursor: crosshair; touch-action: none; -webkit-user-select: none; user-select: none }
.surface * { pointer-events: none }
.cursor { fill: #13152a22; stroke: white; stroke-width: 1.5 }

.arrows { transition: opacity 0.3s }
.arrows.faint { opacity: 0.6 }

.arrow {
  fill: none;
  stroke: white;
  stroke-linecap: round;
  stroke-linejoin: round;
  filter: drop-shadow(0 0 1px var(--night)) drop-shadow(0 1px 1px var(--night));
}

.arrow circle { fill: white }

.arrow text {
  fill: var(--night);
  stroke: none;
  font-size: 14px;
  font-weight: 700;
  text-anchor: middle;
  dominant-baseline: central;
}

.chosen.arrow { stroke: var(--gold); filter: drop-shadow(0 0 1px var(--night)) drop-shadow(0 0 5px var(--gold)) }
.chosen.arrow circle { fill: var(--gold) }
.chosen.rock { fill: #ffd23f22; stroke: var(--gold); stroke-width: 2; stroke-linejoin: round }
.chosen.rock path { vector-effect: non-scaling-stroke }
.chosen.rock .shadow { fill: none; stroke: var(--night); stroke-width: 4 }

.advice { position: absolute; inset: 0.75rem 0.75rem auto; display: grid; justify-content: center; pointer-events: none }
.advice p { margin: 0; padding: 0.375rem 1rem; border-radius: 1rem; background: #13152abb; font-size: 0.8125rem }

.transport { display: flex; flex-wrap: wrap; align-items: center; gap: 0.25rem 1rem }
.timeline { display: flex; flex: 999 1 18rem; align-items: center; gap: 0.5rem }
.timeline input { flex: 1; min-width: 0 }
.counter { min-width: 15ch; font-size: 0.8125rem; text-align: start; white-space: nowrap }

.lights { display: flex; flex-grow: 1; gap: 0.5rem; padding-inline: 0.25rem }
.lights button { width: 1.5rem; height: 1.5rem; min-height: 0; border-radius: 50%; box-shadow: 0 0 0 1px #fff4 }
.lights button[aria-pressed="true"] { box-shadow: 0 0 0 2px var(--night), 0 0 0 4px white }
.swatch-dawn { background: linear-gradient(#41609b, #c79cb4, #f7bf9c) }
.swatch-noon { background: linear-gradient(#2268b8, #bcdcee) }
.swatch-dusk { background: linear-gradient(#2a1d54, #a3436d, #f58a50) }
.swatch-moonlight { background: linear-gradient(#050a1e, #2f5085) }
.swatch-ink { background: linear-gradient(#e2d8c2 40%, #565b5a) }

.toolbox { display: flex; flex-wrap: wrap; align-items: center; gap: 0.5rem }
.tools { display: flex; flex-grow: 1; gap: 0.125rem; padding: 0.25rem; border-radius: 0.75rem; background: var(--shelf) }

.tools button {
  flex: 1 0 auto;
  flex-direction: column;
  gap: 0.25rem;
  min-width: 3rem;
  height: 3.625rem;
  padding: 0 0.5rem;
  font-size: 0.75rem;
}

.tools button svg { width: 1.375rem; height: 1.375rem }
.tools button[aria-pressed="true"] { background: var(--peach); color: var(--night) }

.setting { flex: 999 1 17rem; padding-inline-start: 0.5rem }
.setting label { display: flex; align-items: center; gap: 0.75rem }
.setting input { flex: 1; min-width: 0 }
.setting .number { min-width: 2ch }
.hint { min-height: 2lh; margin: 0; font-size: 0.8125rem; line-height: 1.25 }

/* Its height is fixed, or choosing a piece would shift the picture under the pointer. */
.setting.arranging { display: grid; grid-template-rows: 1.5rem 2.03125rem; align-items: center }
.changes { display: contents }
.changes p { margin: 0 }
.changes .row { flex-wrap: nowrap; --gap: 0.25rem }
.changes button { padding-inline: 0.5rem }

@media (pointer: coarse) {
  .setting.arranging { grid-template-rows: 2rem 2.75rem }
}

.help { width: 44rem; max-width: calc(100vw - 2rem); --column-width: 15rem }
.length { width: 22rem }
.length .outcome { min-height: 3lh }
.length .outcome p { margin: 0 }
.recording { width: 20rem }
.recording progress { width: 100% }

@media (max-width: 40rem) {
  main { align-content: start; gap: 0.75rem }
  .masthead { justify-content: space-between }
  .masthead h1 { flex-basis: 100%; margin-block: 0.375rem }
  .arrow :is(polyline, path), .cursor { vector-effect: non-scaling-stroke }
  .arrow circle { r: 24px }
  .arrow text { font-size: 34px }
}
