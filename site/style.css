/* Where two rules weigh the same, the later file wins. The first four of ours draw the widest
   window, and the last two change that for narrower ones and for paper. */
@import "stet/look";
@import "./page.css";
@import "./board.css";
@import "./timeline.css";
@import "./side.css";
@import "./widths.css";
@import "./paper.css";

/* The page is ink on paper. Its one color, blue, is kept for water that's colder than it should be. */
@palette { color: #1447e6; gray: warm; buttons: ink }

:root {
  --font-sans: "Helvetica Neue", Helvetica, Arial, "Liberation Sans", sans-serif;
  --font-heading: var(--font-sans);
  --radius: 2px;
  --cold: light-dark(#1447e6, #86b0ff);
  --faint: color-mix(in srgb, var(--foreground) 22%, var(--background));

  /* The most of a phone's window that a trace or a complaint may cover. */
  --panel-height: 62dvh;
}
