/* The board is extra/data_table, restyled as a printed timetable. A column's cells and its heading
   have its name as their class. The rules that size them each name one class and one tag, so the
   later one always wins. */
.board { border: 0; border-radius: 0; box-shadow: none; background: none }
.board table { width: 100%; table-layout: fixed; font-size: 0.94rem }
.board :is(th, td) {
  height: 2rem;
  padding: 0 0.5rem;
  white-space: nowrap;
  box-shadow: none;
  transition: none;
}
.board th {
  height: 2.4rem;
  padding-top: 0.3rem;
  vertical-align: top;
  border-bottom: 2px solid var(--foreground);
  background: none;
  color: var(--foreground);
  font-size: 0.78rem;
  font-weight: 700;
}

/* The widths are fixed so that nothing shifts as the figures change. The pipe takes what's left. */
th.name { width: 8.5rem }
th.left { width: 9.75rem }
th.expected { width: 4.75rem }
th.measured { width: 4.75rem }
th.trip { width: 11.25rem }
th.verdict { width: 8.5rem }
:is(th, td):is(.left, .trip) { padding-left: 1.25rem }
th:is(.expected, .measured) { text-align: end }

td.name { font-weight: 700 }
td.name:has([aria-expanded="true"]) { box-shadow: inset 3px 0 var(--foreground) }
.board tr:has([aria-expanded="true"]) { --row-background: var(--accent) }
td.verdict { color: var(--muted-foreground) }
td.verdict svg { margin-right: 0.4em; vertical-align: -0.15em }
.board .silent .verdict { color: var(--foreground); font-style: italic }
.board .arrived { padding: 0 0.3em; border: 1.5px solid; color: var(--cold) }

/* Only a building that needs the van gets a whole line of color. On paper it gets a frame. */
.board .van .verdict { font-weight: 700 }
@media screen {
  /* The fill has its own name, since in the cells every ink turns to the page's color, blue too. */
  .board .van { --van-fill: var(--cold) }
  .board .van td {
    --cold: var(--background);
    --foreground: var(--background);
    --muted-foreground: var(--background);
    --faint: color-mix(in srgb, var(--background) 45%, transparent);
    background: var(--van-fill);
    color: var(--background);
  }

  /* The usual ring is blue, and a pale one at the line's very edge would be lost in the page. */
  .board .van .row-link::after { outline-color: var(--background); outline-offset: -4px }
}

.track { position: relative; pointer-events: none; height: 2px; background: var(--faint) }
.track > *, .track::after { position: absolute; top: 50%; translate: 0 -50% }
.track::after { content: ""; left: 100%; width: 6px; height: 6px; background: var(--foreground) }
.track .hour { width: 1px; height: 10px; background: var(--muted-foreground) }
.track .slug { height: 12px; background: var(--cold) }

th.pipe { overflow: visible }
.hour-labels {
  position: relative;
  color: var(--muted-foreground);
  font-size: 0.66rem;
  font-weight: 400;
}
.hour-labels span { position: absolute; translate: -50% 0 }
