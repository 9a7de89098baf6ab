/* The panels beside the board. */
aside { display: grid; gap: 0.5rem; align-content: start; min-width: 0 }
aside header {
  display: flex;
  align-items: center;
  justify-content: space-between;
  min-height: 2.25rem;
  border-bottom: 2px solid;
}
aside h2 { font-size: 1rem; font-weight: 700; outline: none }
aside h2 span { font-weight: 400 }
aside ol { margin: 0; padding: 0; list-style: none }
aside li { margin: 0 }
aside li > button { width: 100%; text-align: start }
aside li > button:enabled:hover { background: var(--secondary) }

.story { min-height: 4.2em; margin: 0.6rem 0; line-height: 1.4 }

aside text {
  fill: var(--muted-foreground);
  font-size: 11px;
  paint-order: stroke;
  stroke: var(--background);
  stroke-width: 3px;
}

.map { width: 100%; max-width: 30rem; fill: var(--foreground); text-anchor: middle }
.main path { fill: none; stroke: var(--faint); stroke-width: 2.5 }
.main.traced path { stroke: var(--foreground) }
.main path.slug { stroke: var(--cold); stroke-width: 7 }
.station { cursor: pointer }
.station .halo { opacity: 0 }
.station:is(:hover, .van) .halo { opacity: 0.2 }
.station .dot { fill: var(--background); stroke: var(--foreground); stroke-width: 1.75 }
.station.silent .dot { stroke-dasharray: 2 1.93 }
.station.silent text { font-style: italic }
.station.traced text { fill: var(--foreground); font-weight: 700 }
.station.van :is(circle, text) { fill: var(--cold); font-weight: 700 }
.station.van .dot { stroke: var(--cold) }

.trace-chart { display: block; width: 100%; margin-bottom: 0.5rem; cursor: crosshair }
.trace-chart .grid, .temperatures line { stroke: var(--border) }
.trace-chart .tick { text-anchor: middle; font-size: 10px }
.temperatures text { text-anchor: end; dominant-baseline: central }
.trace-chart .expected { stroke: var(--faint); stroke-width: 6 }
.crossing { fill: var(--foreground); stroke: var(--foreground) }
.crossing line { stroke-dasharray: 3 3 }

.stops button {
  position: relative;
  display: grid;
  grid-template-columns: 4.4rem 1fr auto;
  align-items: baseline;
  padding: 0.15rem 0.25rem;
  opacity: 1;
}
.stops button::before, .stops button::after {
  content: "";
  position: absolute;
  left: 3.6rem;
  translate: -50% 0;
}
.stops button::before { inset-block: 0; width: 2px; background: var(--foreground) }
.stops button::after {
  top: calc(50% - 5px);
  width: 10px;
  height: 10px;
  border: 2px solid var(--foreground);
  border-radius: 50%;
  background: var(--background);
}
.stops li:first-child button::before { top: 50% }
.stops li:last-child button::before { bottom: 50% }
.stops li:is(:first-child, :last-child) button { font-weight: 700 }
.stops li:is(:first-child, :last-child) button::after { background: var(--foreground) }

/* There's room for a few spells, so that the fields hold still while a time is half typed. */
.complaint { min-height: min(28rem, var(--panel-height)) }
.complaint .fields { display: grid; grid-template-columns: 1fr 6.5rem; gap: 0.75rem; margin-top: 0.6rem }
.complaint :is(select, input) { width: 100%; min-width: 0 }
.complaint .footnote { padding-inline: 0.25rem }
.tally { margin-bottom: 0.6rem; font-weight: 700; line-height: 1.4 }
.spells { border-top: 1px solid var(--border) }
.spells li > * {
  display: grid;
  grid-template-columns: 5.4rem 1fr auto;
  gap: 0.35rem;
  align-items: baseline;
  padding: 0.35rem 0.25rem;
  outline-offset: -2px;
}

/* A link scrolls as far as the answer, and this brings in the line below it too. */
.complaint .story { scroll-margin-bottom: 5.5rem }

.diary li, .spells li { border-bottom: 1px solid var(--border) }
.diary button {
  display: grid;
  grid-template-columns: 3.1rem 1fr;
  align-items: baseline;
  padding: 0.35rem 0.25rem;
  outline-offset: -2px;
}
.diary .call span { font-weight: 700 }
.diary small { display: block; font-weight: 400 }
