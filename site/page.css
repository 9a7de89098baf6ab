/* What the whole page shares, and then its masthead, summary, help and columns. */
body { font-variant-numeric: tabular-nums }
main { max-width: 100rem; margin: 0 auto; padding: 1.25rem clamp(0.75rem, 2.2vw, 2rem) 2rem }
h1, h2, p, dl, dd { margin: 0 }
small { color: var(--muted-foreground); font-size: 0.78rem }
.cold { color: var(--cold) }

/* A line on the timeline's chart or a trace's. */
.curve {
  fill: none;
  stroke: var(--foreground);
  stroke-width: 1.5;
  stroke-linejoin: round;
  vector-effect: non-scaling-stroke;
}

.masthead { display: flex; align-items: center; justify-content: space-between; gap: 0.75rem 2rem }
.masthead h1 {
  font-size: clamp(1.5rem, 5vw, 2.1rem);
  font-weight: 700;
  letter-spacing: -0.03em;
  line-height: 1.1;
}
.clock {
  font-size: clamp(2.5rem, 9vw, 3.75rem);
  font-weight: 700;
  letter-spacing: -0.03em;
  line-height: 1;
}

.actions { display: flex; gap: 0.4rem 1.25rem; margin-left: auto }
.controls { display: flex; gap: 0.4rem }
.controls .play { width: 6.25rem }
.controls select { width: auto }

/* There's room for the longest advice, so the board doesn't jump as it changes. */
.advice { min-height: 4.75rem; padding-left: 0.5rem }
.advice h2 { font-size: clamp(1.1rem, 4vw, 1.35rem); font-weight: 700; letter-spacing: -0.015em }
.advice p { color: var(--muted-foreground); font-size: 0.875rem; line-height: 1.4 }

dialog.help { width: min(38rem, 100% - 1.5rem); max-width: none }
.help h2 { outline: none }
.help p { margin-block: 0.75rem; color: var(--foreground) }

.desk {
  display: grid;
  grid-template-columns: minmax(0, 1fr) clamp(21rem, 28%, 27rem);
  gap: 1.5rem 2.25rem;
}
.footnote { padding: 0.6rem 0.5rem 0; color: var(--muted-foreground); font-size: 0.8rem }
.footnote b { color: var(--foreground) }
