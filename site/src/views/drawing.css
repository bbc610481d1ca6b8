.figure {
  --fill: var(--heap-white);
  --text: var(--ink);
  --edge: var(--ink);
  outline: none;
  cursor: grab;
}

.figure[data-fill="gray"] { --fill: var(--heap-gray); --text: #101112 }
.figure[data-fill="black"] { --fill: var(--heap-black); --text: #fff; --edge: #000 }
.figure[data-fill="freed"] { --fill: transparent; --text: var(--faint-ink); --edge: #a89a74 }
.figure[data-fate="lost"] { --fill: #f9cdc0; --text: var(--alarm); --edge: var(--alarm) }
.figure.variable { --fill: var(--program); --text: #fff; --edge: #123a86 }

.body {
  fill: var(--fill);
  stroke: var(--edge);
  stroke-width: 2.5;
  filter: drop-shadow(0 4px 0 #5a481c2e);
  transition: fill 450ms, stroke 450ms;
}

[data-fill="freed"] .body { stroke-dasharray: 8 7; filter: none }

line { stroke: var(--text); stroke-width: 1.5; opacity: 0.25 }

text {
  fill: var(--text);
  font-family: var(--font-code);
  text-anchor: middle;
  dominant-baseline: central;
  transition: fill 450ms;
}

.name { font-size: 30px; font-weight: 700 }
.name.long, .variable .name { font-size: 24px }
.field { font-size: 21px }

/* The paper around the letters blots out any arrow that crosses them. */
.fate {
  fill: var(--faint-ink);
  stroke: var(--paper);
  stroke-width: 10;
  stroke-linejoin: round;
  paint-order: stroke;
  font: italic 20px var(--font-sans);
}

.fate:is([data-fate="hidden"], [data-fate="lost"]) {
  fill: var(--alarm);
  font: 700 23px var(--font-sans);
}

.later-card { --text: var(--faint-ink); font-size: 24px; pointer-events: none }
.later-card rect { fill: none; stroke: var(--faint-ink); stroke-width: 2; stroke-dasharray: 2 7; stroke-linecap: round }
.later-card .when { font: italic 20px var(--font-sans) }

.halo { fill: none; stroke: transparent; stroke-width: 5; transition: stroke 300ms }
.scanned .halo { stroke: var(--collector) }
.selected .halo, .figure:focus-visible .halo { stroke: var(--program) }
[data-fate="hidden"] .halo { stroke: var(--alarm); stroke-dasharray: 12 8 }

.arrow { --color: var(--ink); --width: 3; pointer-events: none }
.arrow[data-stroke="followed"] { --color: var(--collector); --width: 5 }
.arrow[data-stroke="written"] { --color: var(--program); --width: 5 }
.arrow:is([data-stroke="missed"], [data-stroke="dangling"]) { --color: var(--alarm); --width: 5 }
.arrow[data-stroke="severed"] { --color: #b5a780 }

/* The casing keeps an arrow visible where it crosses a black card or another arrow. */
.casing { fill: none; stroke: var(--paper); stroke-width: calc(var(--width) + 5) }
.line { fill: none; stroke: var(--color); stroke-width: var(--width); transition: stroke 300ms }
.head { fill: var(--color); transition: fill 300ms }
:is([data-stroke="dangling"], [data-stroke="severed"]) .line { stroke-dasharray: 10 8 }

@media (prefers-reduced-motion: no-preference) {
  :is([data-stroke="followed"], [data-stroke="written"]) .line { animation: flow 700ms linear }
  [data-fate="hidden"] .halo { animation: throb 500ms 6 alternate }
}

@keyframes flow {
  from { stroke-dasharray: 14 10; stroke-dashoffset: 96 }
  to { stroke-dasharray: 24 0; stroke-dashoffset: 0 }
}

@keyframes throb { to { opacity: 0.35 } }
