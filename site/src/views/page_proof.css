/* Paper is white and ink is black, in dark mode too. Lengths in the SVG are thousandths of an em. */
.page {
  width: calc(var(--width) * var(--scale));
  height: calc(var(--height) * var(--scale));
  overflow: visible;
  fill: #17140f;
  font-family: "Times New Roman", "Liberation Serif", Tinos, Times, serif;
  font-kerning: none;
  font-variant-ligatures: none;
  text-rendering: geometricPrecision;
  letter-spacing: 0;
}

/* A figure may be cut beside a space, as "12 (3)" is, and SVG would drop one at either end. */
.page text { white-space: pre }

/* A Hebrew or Arabic word would otherwise swap places with the units, and part them from the comma. */
.apart { unicode-bidi: isolate }

.paper { fill: #fffefb; filter: drop-shadow(0 250px 500px rgb(30 20 0 / 0.28)) }
.rule { stroke: #17140f }
.italic { font-style: italic }
.bold { font-weight: bold }
.value { cursor: pointer }
.heading { cursor: default }

.type-area { fill: none; stroke: #b9d2e6; stroke-width: 45; stroke-dasharray: 250 250 }
.excess { fill: #fbdfd8 }

.guides text { fill: #41698c; font: 500 1250px var(--font-sans) }
.guides path { fill: none; stroke: #41698c; stroke-width: 80 }
.over text { fill: #d43d20; font-weight: 700 }
.over path { stroke: #d43d20 }

/* A long table's later pages aren't laid out by the browser until they're near the screen. */
@media screen {
  .page:nth-of-type(n + 5) { content-visibility: auto; overflow-clip-margin: 1.5rem }
}

/* When the table is rearranged, each value can be seen to travel to its new cell. */
@media screen and (prefers-reduced-motion: no-preference) {
  .value { transition: transform 550ms cubic-bezier(0.3, 0, 0.1, 1) }
}

@media print {
  .page { display: block; width: var(--paper-width); height: var(--paper-height); overflow: hidden; break-inside: avoid }
  .page + .page { break-before: page }
  .paper, .guides, .folio { display: none }
}
