@import "stet/look";
@import "./board.css";
@import "./timeline.css";
@import "./side.css";

/* The page is ink on paper. Its one color, blue, is kept for water that's colder than it should be. */
@palette { color: #1447e6; gray: warm; buttons: ink }

:root {
  --font-sans: "Helvetica Neue", Helvetica, Arial, "Liberation Sans", sans-serif;
  --font-heading: var(--font-sans);
  --radius: 2px;
  --cold: light-dark(#1447e6, #86b0ff);
  --cold-wash: color-mix(in srgb, var(--cold) 12%, transparent);
  --faint: color-mix(in srgb, var(--foreground) 22%, var(--background));
}

body { font-variant-numeric: tabular-nums }
main { max-width: 100rem; margin: 0 auto; padding: 1.25rem clamp(0.75rem, 2.2vw, 2rem) 2rem }
h1, h2, h3, p, dl, dd, figure { margin: 0 }
small { color: var(--muted-foreground); font-size: 0.78rem }
.cold { color: var(--cold) }

.masthead { display: flex; align-items: center; justify-content: space-between; gap: 0.75rem 2rem }
.masthead h1 {
  font-size: clamp(1.5rem, 5vw, 2.1rem);
  font-weight: 700;
  letter-spacing: -0.03em;
  line-height: 1.1;
}
.clock {
  font-size: clamp(2.5rem, 9vw, 3.75rem);
  font-weight: 700;
  letter-spacing: -0.03em;
  line-height: 1;
}

.actions { display: flex; gap: 0.4rem 1.25rem; margin-left: auto }
.controls { display: flex; gap: 0.4rem }
.controls .play { width: 6.25rem }
.controls select { width: auto }

/* There's room for the longest advice, so the board doesn't jump as it changes. */
.advice { min-height: 4.75rem; padding-left: 0.5rem }
.advice h2 { font-size: clamp(1.1rem, 4vw, 1.35rem); font-weight: 700; letter-spacing: -0.015em }
.advice p { color: var(--muted-foreground); font-size: 0.875rem; line-height: 1.4 }

dialog.help { width: min(38rem, 100% - 1.5rem); max-width: none }
.help h2 { outline: none }
.help p { margin-block: 0.75rem; color: var(--foreground) }

.desk {
  display: grid;
  grid-template-columns: minmax(0, 1fr) clamp(21rem, 28%, 27rem);
  gap: 1.5rem 2.25rem;
}
.footnote { padding: 0.6rem 0.5rem 0; color: var(--muted-foreground); font-size: 0.8rem }
.footnote b { color: var(--foreground) }

@media (max-width: 78.5rem) {
  .desk { grid-template-columns: minmax(0, 1fr) }
}

@media (max-width: 72rem) {
  .actions { flex-direction: column; align-items: end }
}

@media (max-width: 52rem) {
  .advice { min-height: 7rem; padding: 0 }
  .masthead { display: grid; grid-template-columns: 1fr auto; column-gap: 1rem }
  .actions { grid-area: 2 / 1 / 3 / 3; flex-direction: row; justify-content: space-between; margin: 0 }
  .controls button { padding-inline: 0.5rem }
  .controls .play { width: 5.25rem }
}

/* On a phone there's no room beside the controls, so the complaint's button goes under the title. */
@media (max-width: 40rem) {
  .masthead { row-gap: 0.4rem }
  .actions { display: contents }
  #take-complaint { grid-area: 2 / 1; justify-self: start }
  .clock { grid-area: 1 / 2 / 3 / 3 }
  .controls { grid-area: 3 / 1 / 4 / 3 }
}

/* A phone's board is long, so the clock and its buttons stay in view. */
@media screen and (max-width: 40rem) and (min-height: 36rem) {
  html { scroll-padding-top: 8.5rem }
  main { padding-top: 0 }
  .masthead {
    position: sticky;
    top: 0;
    z-index: 9;
    padding-block: 0.5rem;
    border-bottom: 1px solid var(--border);
    background: var(--background);
  }
  .masthead hgroup p { display: none }
}

/* Room at the page's foot could spill onto a blank sheet. */
@media print {
  main { padding-bottom: 0 }
}
