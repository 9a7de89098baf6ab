.timeline { display: grid; grid-template-columns: 8.5rem 1fr; gap: 0.5rem; margin: 1.1rem 0 2rem }
.timeline dl { display: grid; padding-left: 0.5rem }
.timeline dt { font-size: 0.75rem; line-height: 1.2; color: var(--muted-foreground) }
.timeline .cold dt { color: inherit; font-weight: 700 }
.timeline dd { font-size: 1.15rem; font-weight: 700; line-height: 1.2 }
.timeline dd small { font-weight: 400 }

.scrubber {
  position: relative;
  height: 5rem;
  border-bottom: 1px solid var(--foreground);
  cursor: ew-resize;
  touch-action: pan-y;
  user-select: none;
}
.scrubber > * { pointer-events: none }
.scrubber :is(svg, input) { position: absolute; inset: 0; width: 100%; height: 100% }

/* The real slider lies unseen over the chart, for keys and screen readers. */
.scrubber input { margin: 0; padding: 0; border: 0; opacity: 0 }

.playhead {
  position: absolute;
  inset-block: 0;
  width: 2px;
  margin-left: -1px;
  background: var(--foreground);
}
.playhead::after {
  content: "";
  position: absolute;
  left: -6px;
  bottom: -7px;
  width: 14px;
  height: 14px;
  border-radius: 50%;
  background: inherit;
}
input:focus-visible ~ .playhead::after { outline: 2px solid var(--ring); outline-offset: 2px }

/* The dot hangs over the chart's edges, so this takes a press on it there, with a little to spare. */
.playhead::before {
  content: "";
  position: absolute;
  inset: auto -8px -9px;
  height: 18px;
  pointer-events: auto;
}

.hour-line {
  position: absolute;
  top: 0;
  padding: 5.3rem 0 0 0.25rem;
  border-left: 1px solid color-mix(in srgb, var(--foreground) 12%, transparent);
  font-size: 0.7rem;
  line-height: 1.2;
}

.unplayed {
  position: absolute;
  top: 50%;
  left: 76%;
  translate: -50% -50%;
  padding: 0.2rem;
  background: var(--background);
  white-space: nowrap;
}

.flow-area { fill: var(--foreground); opacity: 0.07 }
.trip-band { fill: var(--cold); opacity: 0.25 }
