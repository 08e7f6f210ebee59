@import "stet/look";

@palette { color: #1f6f8b }

:root {
  --font-heading: "Iowan Old Style", "Palatino Linotype", Palatino, Georgia, "Liberation Serif", serif;
  --paper: light-dark(#f3efe4, #0f171c);
  --panel: light-dark(#fffdf7, #172229);
  --ink: light-dark(#1e2c33, #e9e6da);
  --faint: light-dark(#5d686c, #9caab0);
  --line: light-dark(#ddd6c4, #2c3b44);
  --track: light-dark(#eee8d8, #202e36);
  --brass: light-dark(#b9811c, #e3b04f);
  --needle: light-dark(#b3263c, #ff8c96);
  --tint: color-mix(in srgb, var(--brass) 26%, var(--panel));
  --selected-dry: light-dark(#7db72f, #54922b);
  --gone: light-dark(#b9b8b2, #59646a);
  --rain-1: light-dark(#86bcd8, #2f7096);
  --rain-2: light-dark(#3585b5, #55a9d6);
  --rain-3: light-dark(#144673, #bfe6fa);
  --heat-1: light-dark(#f3b87c, #9c5528);
  --heat-2: light-dark(#e2763a, #e5813f);
  --heat-3: light-dark(#a5321c, #ffd0a0);
}

html, body { background: var(--paper); color: var(--ink) }

main {
  display: grid;
  grid-template-columns: minmax(0, 1fr) minmax(0, 33rem);
  gap: 0.8rem 1.5rem;
  max-width: 80rem;
  margin-inline: auto;
  padding: 1.1rem 1.5rem 3rem;
}

main > * { grid-column: 1 / -1 }

h2 { margin: 0; font: 700 1.15rem var(--font-heading) }

.panel {
  padding: 1rem 1.25rem;
  border: 1px solid var(--line);
  border-radius: 14px;
  background: var(--panel);
}

.masthead { grid-column: 1; align-self: center }
.masthead h1 { font-size: 2rem; line-height: 1.1; letter-spacing: -0.01em }
.masthead p { margin-top: 0.15rem; color: var(--faint); overflow-wrap: anywhere }

/* Its height is fixed, so that the dials never move while they're being dragged. */
.verdict { grid-column: 2; height: 4rem; padding-left: 0.9rem; border-left: 3px solid var(--brass) }
.verdict p { margin: 0 }
.verdict p:first-child { font: 1.08rem/1.45 var(--font-heading) }

.drop-zone.dropping::after { content: ""; position: fixed; inset: 0.4rem; border: 3px dashed var(--brass); border-radius: 14px; pointer-events: none }
.log-bar { display: grid; grid-template-columns: minmax(0, 1fr); gap: 0.5rem }
.log-bar p { margin: 0; overflow-wrap: anywhere }
.log-buttons { display: flex; flex-wrap: wrap; gap: 0.25rem; align-items: center }
.log-buttons > .note { margin-left: auto }
#complaint { display: flex; gap: 0.5rem; align-items: center; justify-content: space-between }
.log-form { --popover-width: 34rem; font-size: 0.85rem }
.log-form dl { display: grid; grid-template-columns: auto 1fr; gap: 0.2rem 0.75rem; margin-block: 0.6rem }
.log-form :is(dt, dd) { margin: 0 }

.questions { display: flex; flex-wrap: wrap; gap: 0.4rem }
.questions button { flex: none; min-height: 1.9rem; height: auto; border-color: var(--line); border-radius: 1rem; background: var(--panel); font-weight: 400; box-shadow: none }
.questions button:hover { border-color: var(--brass) }
.questions [aria-pressed=true] { border-color: var(--ink); background: var(--ink); color: var(--panel) }

/* Each lens gives the petals' bands their colours. */

.lens-chance, .lens-rainfall { --band-1: var(--rain-1); --band-2: var(--rain-2); --band-3: var(--rain-3) }
.lens-heat { --band-1: var(--heat-1); --band-2: var(--heat-2); --band-3: var(--heat-3) }
.lens-shelter { --band-1: light-dark(#7aa874, #55905c) }
.lens-wind {
  --band-1: light-dark(#b3add9, #575094);
  --band-2: light-dark(#7a6fb8, #8e84d4);
  --band-3: light-dark(#43377e, #d3cdfa);
  --band-0: light-dark(#dcd8cb, #39464e);
}

.band-0 { fill: var(--band-0, transparent); background: var(--band-0) }
.band-1 { fill: var(--band-1); background: var(--band-1) }
.band-2 { fill: var(--band-2, var(--band-1)); background: var(--band-2) }
.band-3 { fill: var(--band-3, var(--band-1)); background: var(--band-3) }

.legend { display: flex; align-items: center; flex-wrap: wrap; gap: 0.25rem 1.5rem; justify-content: space-between; color: var(--faint); font-size: 0.82rem }
.legend p { margin: 0 }
.legend ul { display: flex; flex-wrap: wrap; gap: 0.25rem 1rem; margin: 0; padding: 0; list-style: none }
.legend li { display: flex; gap: 0.35rem; align-items: center; margin: 0 }
.legend i { width: 0.75rem; height: 0.75rem; border-radius: 3px }

/* The dials */

.instruments { position: relative; padding-block: 0.3rem 0.8rem }
.tools { position: absolute; top: 0.55rem; right: 1rem; display: flex }
.instruments [role=tabpanel] { padding: 0 }
.instruments .legend { padding-top: 0.7rem; border-top: 1px solid var(--line) }

.dials {
  display: grid;
  grid-template: "hour direction season" / 1fr 1.3fr 1fr;
  gap: 1.5rem;
  align-items: center;
  padding-block: 0.7rem;
}

.dial { min-width: 0; text-align: center; --dial-text: 14px }
.dial-direction { grid-area: direction; --dial-text: 12px }
.dial-hour { grid-area: hour }
.dial-season { grid-area: season }
/* A header has room for one line of a chip, and a second would fall on the dial's labels. */
.dial header { display: flex; flex-wrap: wrap; gap: 0 0.45rem; align-items: center; justify-content: center; min-height: 1.9rem; white-space: nowrap }

.choice { display: inline-flex; gap: 0.2rem; align-items: center; color: var(--faint); font-variant-numeric: tabular-nums }
.choice.chosen { padding: 0.1rem 0.3rem 0.1rem 0.65rem; border-radius: 1rem; background: var(--tint); color: var(--ink) }
.choice button { display: grid; place-items: center; width: 1.4rem; height: 1.4rem; border-radius: 50% }

.dial > svg {
  display: block;
  width: 100%;
  max-width: 25rem;
  margin-inline: auto;
  overflow: visible;
  border-radius: 50%;
  cursor: crosshair;
  touch-action: none;
  user-select: none;
}

.dial text { fill: var(--faint); font-size: var(--dial-text); text-anchor: middle; dominant-baseline: central }
.dial .label { font-weight: 600 }
.dial .scale { font-size: calc(var(--dial-text) * 0.86); paint-order: stroke; stroke: var(--panel); stroke-width: 3px; stroke-linejoin: round }
.rim { fill: none; stroke: var(--track); stroke-width: 16 }
.ticks { stroke: var(--faint); stroke-opacity: 0.4 }
.ring { fill: none; stroke: var(--line) }

.plan { opacity: 0.5; stroke-linejoin: round; pointer-events: none }
.lens-shelter .plan { opacity: 1 }
.plan text { fill: var(--ink); stroke: none; font-style: italic }
.house { fill: light-dark(#f0d9c8, #5a3a2e); stroke: light-dark(#c08a6c, #96654f) }
.house path { fill: none }
.oak { fill: light-dark(#dbe8c8, #2d4527); stroke: light-dark(#8aa866, #5f8550) }

.hub { cursor: pointer }
.hub circle { fill: var(--panel); stroke: var(--line) }
.hub:hover circle { stroke: var(--brass) }
.hub.chosen circle { stroke: var(--brass); stroke-width: 5 }
.dial-direction .hub-label { font-size: min(var(--dial-text), 13px) }
.hub .hub-value { fill: var(--ink); font-size: 15.5px; font-weight: 700 }

.petal { pointer-events: none }
.petal.left-out { opacity: 0.36 }
.petal.hovered { opacity: 1; stroke: var(--ink) }
.petal path { vector-effect: non-scaling-stroke }
.usual { fill: none; stroke: var(--ink); stroke-opacity: 0.6; stroke-dasharray: 3 3; stroke-linejoin: round; pointer-events: none }
.needle { fill: var(--needle); stroke: var(--needle); stroke-width: 1.5; pointer-events: none }
.unknown { fill: var(--panel); stroke: var(--faint) }
.legend .key-unknown { width: 0.45rem; height: 0.45rem; border: 1px solid var(--faint); border-radius: 50% }
.legend .key-needle { width: 1rem; height: 2px; background: var(--needle) }
.legend .key-usual { width: 1rem; height: 0; border-top: 1px dashed var(--ink); border-radius: 0 }
/* The rose's caption keeps room for a second line, and the others' hang beside it, so no dial moves. */
.caption { min-height: 3em; margin: 0.2rem 0 0; color: var(--faint); font-size: 0.88rem }
.dial:not(.dial-direction) .caption { min-height: 1.5em; height: 1.5em }
.caption b { color: var(--ink) }
.brush { cursor: grab }
.beam { fill: var(--brass); fill-opacity: 0.11 }
.arc { fill: none; stroke: var(--brass); stroke-width: 12 }
.handle { fill: var(--panel); stroke: var(--brass); stroke-width: 3.5; cursor: pointer }

.help { margin-top: 0.3rem; color: var(--faint); font-size: 0.82rem }

@media (prefers-reduced-motion: no-preference) {
  .petal path { transition: transform 0.22s ease-out, fill 0.22s }
}

/* The figures */

.figures { display: grid; grid-template-columns: repeat(6, 1fr); gap: 1rem 1.5rem; margin: 0 }
.figures dt, .note { color: var(--faint); font-size: 0.82rem }
.figures dd { margin: 0 }
.figures .note { min-height: 2.7em; line-height: 1.35 }
.figure { font: 700 1.65rem/1.3 var(--font-heading); font-variant-numeric: lining-nums tabular-nums; white-space: nowrap }

/* The timeline */

.rain-1 { fill: var(--rain-1) }
.rain-2 { fill: var(--rain-2); background: var(--rain-2) }
.rain-3 { fill: var(--rain-3) }
.suspect { fill: var(--heat-2); background: var(--heat-2) }
.outage { fill: var(--gone); background: var(--gone) }
.reset { fill: var(--needle) }
.legend .key-reset { height: 0.5rem; border-radius: 0; background: var(--needle); clip-path: polygon(0 0, 100% 0, 50% 100%) }

.timeline > header { display: flex; flex-wrap: wrap; gap: 0 1rem; align-items: baseline; margin-bottom: 0.6rem }
.timeline .note { margin: 0 }
.timeline .legend { justify-content: end; margin-top: 0.6rem }
.months { display: grid; grid-template-columns: repeat(12, 1fr); margin-left: 2.6rem; color: var(--faint); font-size: 0.78rem; text-align: center }
.year { display: grid; grid-template-columns: 2.6rem minmax(0, 1fr); align-items: center; margin-top: 0.65rem; color: var(--faint); font-size: 0.82rem }
.year svg { width: 100%; height: 72px; cursor: pointer; overflow: visible; shape-rendering: crispEdges }
.year .reset { shape-rendering: auto }
.marker { fill: none; stroke: var(--ink); stroke-width: 1.5; vector-effect: non-scaling-stroke }
.ground { fill: light-dark(#f6f1e3, #1c2931); shape-rendering: crispEdges }
.blank { fill: none; stroke: var(--line); vector-effect: non-scaling-stroke; border: 1px solid var(--line) }
/* Green is the hue that rain, heat and outages leave free. */
.selected-dry { fill: var(--selected-dry); background: var(--selected-dry) }
.veil { fill: light-dark(#fbf8ee, #162027); fill-opacity: 0.8 }

/* The logbook */

.details { display: grid; grid-template-columns: repeat(auto-fit, minmax(min(34rem, 100%), 1fr)); gap: 0.8rem }
.logbook { min-width: 0; padding-top: 0.3rem }
.logbook [role=tabpanel] { display: grid; grid-template-columns: minmax(0, 1fr); gap: 0.6rem; padding: 0.6rem 0 0 }
.logbook .note { margin: 0 }
.logbook nav { justify-content: center }
.logbook :is(th, td):first-child { text-align: start }
.logbook th:first-child button { flex-direction: row }
.logbook tr { --row-background: var(--panel) }
.logbook tr:has([aria-current]) { --row-background: color-mix(in srgb, var(--brass) 16%, var(--panel)) }

/* The close-up */

.close-up { display: flex; flex-direction: column; min-width: 0; padding-top: 0.7rem }
.close-up header { display: flex; align-items: center }
.close-up h2 { flex: 1 }
.close-up .note { min-height: 3em; margin: 0.1rem 0 0.2rem }
.close-up > svg { width: 100%; overflow: visible }
.close-up .legend { margin-top: auto; padding-top: 0.6rem }
.close-up text { fill: var(--faint); font-size: 11.5px }
.close-up .axis.long { font-size: 10.5px }
.close-up .row-title { fill: var(--ink); font-weight: 600 }
.close-up .grid { fill: none; stroke: var(--line) }
.close-up .in-focus { fill: var(--brass); fill-opacity: 0.1 }
.close-up rect.outage, .unknown-rain { fill: var(--gone); fill-opacity: 0.35 }
.close-up .recovered { fill: var(--rain-3); font-weight: 700; text-anchor: middle; dominant-baseline: central; paint-order: stroke; stroke: var(--panel); stroke-width: 2px; stroke-linejoin: round }
.close-up .outside { font-style: italic; text-anchor: middle; dominant-baseline: central }
.close-up rect.suspect { fill-opacity: 0.26 }
.close-up .cursor { fill: var(--ink); fill-opacity: 0.1 }
.arrow, .garden, .airfield, .counter { fill: none; stroke-linecap: round; stroke-linejoin: round }
.arrow { stroke: var(--ink); stroke-width: 1.2 }
.garden { stroke: var(--heat-2); stroke-width: 2 }
.airfield { stroke: var(--ink); stroke-dasharray: 2 3 }
.counter { stroke: var(--rain-2); stroke-width: 2 }
.legend .key-garden { width: 1rem; height: 2px; background: var(--heat-2) }

/* On narrower screens, the verdict goes below the dials, where it's free to grow. */

@media (max-width: 62rem) {
  main { grid-template-columns: minmax(0, 1fr) }
  .verdict { grid-area: 5 / 1; height: auto }
  .dials { align-items: start; gap: 0.75rem }
  .dial header { flex-flow: column; justify-content: start; height: 3.4rem }
  .dial:not(.dial-direction) .caption { height: auto }
  .dial { --dial-text: 17px }
  .dial-direction { --dial-text: 14px }
  .figures { grid-template-columns: repeat(3, 1fr) }
}

@media (max-width: 46rem) {
  main { padding: 0.9rem 0.6rem 2rem }
  .panel { padding-inline: 0.75rem }
  .masthead h1 { font-size: 1.6rem }
  .questions { flex-wrap: nowrap; overflow-x: auto; margin: -3px -0.6rem; padding: 3px 0.6rem; scrollbar-width: none }
  [role=tablist] { gap: 0 0.8rem; font-size: 0.85rem }
  .tools { position: static; justify-content: space-between; margin-top: 0.3rem }
  .dials { grid-template: "direction direction" "hour season" / 1fr 1fr; padding-top: 0 }
  .dial { --dial-text: 21px }
  .dial-direction { --dial-text: 15px }
  .dial-direction header { flex-flow: row; justify-content: center; height: 2rem }
  .dial-direction > svg { max-width: 18.5rem }
  .choice, .caption { font-size: 0.78rem }
  .choice.chosen { gap: 0; padding-inline: 0.5rem 0.1rem }
  .dial:not(.dial-direction) .caption { min-height: 3em }
  .dial:not(.dial-direction) .hub-label { display: none }
  .dial:not(.dial-direction) .hub-value { translate: 0 7px; font-size: 17px }
  .figures { grid-template-columns: 1fr 1fr }
  .months { font-size: 0.6rem }
  .year svg { height: 48px; shape-rendering: auto }
  .logbook table { font-size: 0.8rem }
  .logbook :is(th, td) { padding-inline: 0.2rem }
  .logbook th { white-space: normal }
  .logbook .row-link { min-width: 5.2rem }
  .logbook .badge { display: block; width: fit-content; margin-left: auto }
  .close-up text { font-size: 15px }
}

/* Five sorting arrows take a column's width, so on a phone they go over their headings. */
@media (max-width: 27rem) {
  .logbook th button { flex-direction: column-reverse; align-items: end; gap: 0; height: auto; margin-inline: 0; padding-inline: 0 }
  .logbook th:first-child button { flex-direction: column-reverse; align-items: start }
}

/* The five tabs share out what room there is, and take a second row sooner than be cut off. */
@media (max-width: 27rem) {
  #lens { flex-wrap: wrap; justify-content: space-between; column-gap: 0.4rem }
}

@media (hover: none) {
  .key-help { display: none }
}
