@import "stet/look";
@palette { color: #38b6ff }

:root {
  --font-size: 14px;
  --panel-width: 23.5rem;
  --tall-stage-height: min(87.5vw, 60vh);
  --circulating: #6cc4ff;
  --delivered: #52e39a;
  --lost: #ff8a45;
  --past: #e9c891;
}

/* The controls take on the blue of the hall. */
.dark { --secondary: #18233d; --muted: #131c33; --accent: #223155; --input: #5d6f96; --background: #0a1020; --popover: var(--muted); }

/* The stage fills whatever the panel leaves. In a tall window the panel goes underneath. */
main { position: fixed; inset: 0; display: grid; grid-template-columns: minmax(0, 1fr) var(--panel-width); background: #070b17; }
.stage { position: relative; min-height: 0; }
.stage canvas { position: absolute; inset: 0; width: 100%; height: 100%; touch-action: none; }
.stage canvas.pointing { cursor: pointer; }
.stage canvas.holding { cursor: grabbing; }
.stage svg { position: absolute; inset: 0; width: 100%; height: 100%; pointer-events: none; user-select: none; }
.stage text { font-size: var(--label-size, 0.42px); text-anchor: middle; text-rendering: geometricPrecision; fill: #93a5c9; }
.past .stage svg { box-shadow: inset 0 0 0 2px var(--past); }
.stage text.when { font-size: calc(var(--label-size, 0.42px) + 0.25px); font-weight: 600; fill: var(--past); }
.stage .alert { position: absolute; inset: 45% 2rem auto; pointer-events: none; }

/* The bottom buttons stay in view, and the rest of the panel scrolls above them if it has to. */
aside { --gutter: 1.25rem; display: grid; grid-template: minmax(0, 1fr) auto / minmax(0, 1fr); min-height: 0; background: var(--background); border-left: 1px solid #1c2742; }
.scroller { display: flex; flex-direction: column; gap: 0.7rem; padding: 0.8rem var(--gutter) 0.2rem; overflow-y: auto; }
aside h1 { flex: 1; font-size: 1.3rem; }
aside h2 { font-size: 1rem; }
aside h1, aside h2, aside p, aside dl { margin: 0; }
aside p { font-size: 0.875rem; line-height: 1.45; color: #aab7d1; }
aside section { display: grid; grid-template-columns: minmax(0, 1fr); gap: 0.5rem; }
aside .line { display: flex; align-items: center; gap: 0.5rem; }

/* A touch screen's larger buttons need more of the width, and so does a narrow window. */
@media (pointer: coarse), (max-width: 380px) {
  aside { --gutter: 0.625rem; }
}

@media (max-aspect-ratio: 1) {
  main { --label-size: 0.7px; grid-template: var(--tall-stage-height) minmax(0, 1fr) / minmax(0, 1fr); }
  aside { border-left: 0; border-top: 1px solid #1c2742; }
}

aside select { background-color: var(--muted); flex: 1; min-width: 0; font-weight: 600; text-overflow: ellipsis; }
.story .goal { color: var(--delivered); }

/* The lamp's words keep their height, so that a knob doesn't move while it's being turned. */
aside .lamp { --lamp: #52e39a; gap: 0.15rem; align-content: start; flex: none; min-height: 6.5rem; padding: 0.6rem 0.8rem; border-radius: var(--radius); background: color-mix(in srgb, var(--lamp) 8%, transparent); }
aside .lamp.amber { --lamp: #ffc145; }
aside .lamp.red { --lamp: #ff6a62; }
.lamp h2 { color: var(--lamp); }
.lamp h2::before { content: ""; display: inline-block; width: 0.6em; height: 0.6em; margin-right: 0.5em; border-radius: 50%; background: currentColor; box-shadow: 0 0 0.6em currentColor; }
.lamp .warning { color: #ffc145; }

/* Wipe is as tall as the counts, so that they scroll out of view together. Long ones shrink to fit beside it. */
aside .counts { align-items: stretch; }
.counts button { height: auto; }
.tally .circulating { color: var(--circulating); }
.tally .delivered { color: var(--delivered); }
.tally .lost { color: var(--lost); }
.tally .bar { display: flex; height: 0.5rem; border-radius: 1rem; overflow: hidden; background: var(--muted); }
.tally .bar span { background: currentColor; }
.tally dl { flex: 1; container-type: inline-size; display: grid; grid-template-columns: repeat(4, 1fr); gap: 0; text-align: center; }
.tally dl div { position: relative; display: block; }
.tally dl div + div::before { content: "+"; position: absolute; left: -0.3em; bottom: 0.15rem; color: #7484a5; }
.tally dl .injected::before { content: "="; }
.tally dt { font-size: min(0.75rem, 4.8cqi); color: #aab7d1; }
.tally dd { margin: 0; font-size: min(1.15rem, 25cqi / (0.52 * var(--figures) + 0.8)); line-height: 1.645rem; font-weight: 600; color: inherit; font-variant-numeric: tabular-nums; }
.speed { font-size: 0.8rem; color: #aab7d1; font-variant-numeric: tabular-nums; white-space: nowrap; }
.speed span:first-child { min-width: 3rem; }
.speed progress { flex: 1; min-width: 0; height: 0.3rem; }

.tools { display: grid; grid-template-columns: repeat(5, minmax(0, 1fr)); gap: 0.35rem; }
.tool { flex-direction: column; gap: 0.1rem; height: auto; padding: 0.4rem 0; font-size: 0.8rem; background: var(--muted); }
.tool[aria-pressed=true] { background: color-mix(in srgb, var(--part) 16%, var(--muted)); box-shadow: inset 0 0 0 1.5px var(--part); }
.tool svg { width: 1.6rem; height: 1.6rem; fill: var(--part); fill-opacity: 0.35; stroke: var(--part); stroke-width: 1.3; stroke-linejoin: round; }
.tool-bend { --part: #5c9dff; }
.tool-focus { --part: #3fe0b0; }
.tool-spread { --part: #bd8cff; }
.tool-twist { --part: #ff6fb0; }
.tool-push { --part: #ffd35e; }
aside .selection { gap: 0; margin-right: calc(-1 * min(0.75rem, var(--gutter))); min-height: 2.6rem; }
.selection p { flex: 1; }
.selection strong { color: white; }
.toolbox .hint, .slider { height: 1.75rem; align-content: center; }

.slider { display: grid; grid-template-columns: 4.4rem minmax(0, 1fr) 3.2rem; align-items: center; gap: 0.5rem; }
.slider > * { grid-area: auto; }
.slider output { text-align: right; color: #aab7d1; font-variant-numeric: tabular-nums; }

aside .dials { gap: 0.1rem; padding-top: 0.6rem; border-top: 1px solid #1c2742; }

aside .logbook { gap: 0.3rem; }
.chart { width: 100%; height: 5.6rem; background: var(--muted); }
.chart * { vector-effect: non-scaling-stroke; }
.chart .chosen { fill: var(--past); fill-opacity: 0.3; }
.chart .loss { fill: var(--lost); }
.chart .pooled { fill: none; stroke: var(--lost); }
.chart .flag { fill: white; stroke: white; }
.chart polyline { fill: none; stroke: var(--circulating); stroke-width: 2; }
.chart .previous { stroke: #aab7d1; stroke-opacity: 0.5; stroke-dasharray: 3 2; }
aside .legend, aside .settings { display: flex; flex-wrap: wrap; justify-content: space-between; column-gap: 0.3rem; font-size: 0.75rem; }
.legend .lost { color: var(--lost); }
.legend .circulating { color: var(--circulating); }
.past .story p { display: none; }
aside .events { flex: none; min-height: 2.55rem; color: var(--past); }

/* The logbook's slider stays in view however the panel is scrolled. */
.rewind { position: sticky; inset-block: -0.2rem; z-index: 1; background: var(--background); }
.rewind input { display: block; width: 100%; }
@media (max-aspect-ratio: 1) {
  .past .scroller > :is(.line, .story) { order: 1; }
}

aside .transport { gap: 0.3rem; }
.transport { padding: 0.5rem var(--gutter) 0.8rem; }
.transport > button { flex: auto; padding-inline: 0; }
.transport > button[aria-expanded=true] { color: #1a1206; background: var(--past); }
.transport .segmented button { padding-inline: 0.45rem; }
@media (max-width: 380px) {
  .transport { padding-inline: 0.5rem; }
  .transport > button { font-size: 0.875rem; }
}

/* A short window packs the panel closer, so that the last knob shows too. */
@media (max-height: 730px) and (min-aspect-ratio: 1) {
  .scroller { gap: 0.4rem; padding-top: 0.5rem; }
  .tool { padding: 0.2rem 0; }
  aside .dials { gap: 0; padding-top: 0.3rem; }
  .transport { padding-block: 0.3rem 0.5rem; }
}

.help { width: min(40rem, 100% - 2rem); background: #0f172b; }
.help h2 { flex: 1; font-size: 1.3rem; }
.help h3 { margin: 1rem 0 0.2rem; }

/* A message is a toast. It lies over the title, at the top of the panel, so it's clear of the ring and the bottom buttons.
   Only its × takes a press. Its blank button, and the key for that, are of no use (see messages.stet). It's hidden while
   the logbook is open, where it could cover the slider. */
.toasts { --toasts-inset: 0.25rem 3.5rem auto auto; width: calc(min(var(--panel-width), 100vw) - 4rem); pointer-events: none; }
.toast { margin: 0; min-height: 2.375rem; padding-block: 0.125rem; font-size: 0.875rem; line-height: 1.15; pointer-events: none; }
.toast button { pointer-events: auto; }
.toast :is(button:empty, kbd) { display: none; }
.past .toasts { visibility: hidden; }
@media (max-aspect-ratio: 1) {
  .toasts { --toasts-inset: calc(var(--tall-stage-height) + 0.9rem) auto auto 0.5rem; }
}

/* A tip takes no press. One that asks for the left side goes out on the stage (see out_on_stage in controls.stet).
   The widget marks the control with aria-describedby, and places the tip by inline styles. */
.tip { pointer-events: none; }
@media (max-aspect-ratio: 1) {
  main:has([data-tip-side=left][aria-describedby]) .tip { inset-block: auto calc(100% - var(--tall-stage-height) + 0.25rem) !important; }
}
@media not (max-aspect-ratio: 1) {
  main:has([data-tip-side=left][aria-describedby]) .tip { inset-inline: auto calc(var(--panel-width) + 0.25rem) !important; max-width: calc(100% - var(--panel-width) - 0.5rem) !important; }
}
