/* All that changes with the window's width, from wide to narrow. Each block adds to those above it.
   These apply on paper too, unless they say `screen`. */

/* Up to 1,424 pixels, a line doesn't say how long ago its water left. */
@media (width <= 89rem) {
  th.left { width: 5.5rem }
  td.left small { display: none }
}

/* Up to 1,256, there's no room beside the board, so the map and the panels go below it. */
@media (width <= 78.5rem) {
  .desk { grid-template-columns: minmax(0, 1fr) }
  aside {
    grid-template-columns: repeat(auto-fit, minmax(min(100%, 20rem), 1fr));
    column-gap: 2.25rem;
  }

  /* While each line is still one row, the board is set tighter, to leave room for its pipes. */
  @media (width >= 50rem) {
    .board table { font-size: 0.875rem }
    .hour-labels { font-size: 0.6rem }
    :is(th, td).pipe { padding-right: 0.9rem }
    :is(th, td):is(.left, .expected, .measured, .verdict) { padding-left: 0 }
    :is(th, td).trip { padding-left: 0.5rem }
    th.name { width: 7.75rem }
    th.left { width: 4rem }
    th.expected { width: 4.5rem }
    th.measured { width: 4.5rem }
    th.trip { width: 10rem }
    th.verdict { width: 7.75rem }
  }

  /* A trace or a complaint is compared with the board, so from 1,000 it goes beside it after all,
     in place of the pipes. */
  @media (width >= 62.5rem) {
    .desk:has(.panel) { grid-template-columns: minmax(38.5rem, 2fr) 1fr; column-gap: 1.25rem }
    .desk:has(.panel) :is(th, td).pipe { display: none }
    .advice { min-height: 5.5rem }
  }
}

/* Up to 1,152, the complaint's button goes under the controls. */
@media (width <= 72rem) {
  .actions { flex-direction: column; align-items: end }
}

/* Up to 832, they both go under the title. */
@media (width <= 52rem) {
  .advice { min-height: 7rem; padding: 0 }
  .masthead { display: grid; grid-template-columns: 1fr auto; column-gap: 1rem }
  .actions { grid-area: 2 / 1 / 3 / 3; flex-direction: row; justify-content: space-between; margin: 0 }
  .controls button { padding-inline: 0.5rem }
  .controls .play { width: 5.25rem }
}

/* Under 800, a line folds in two, and its pipe runs underneath. */
@media (width < 50rem) {
  .board :is(table, thead, tbody) { display: block }
  .board tr {
    display: grid;
    grid-template-columns: 1fr 3.75rem 4.5rem 4rem;
    padding: 0.35rem 0.4rem 0.35rem 0.625rem;
    border-bottom: 1px solid var(--border);
  }
  .board thead tr { border-bottom: 2px solid var(--foreground) }
  .board :is(th, td) {
    display: block;
    width: auto;
    height: auto;
    padding: 0;
    border: 0;
    overflow: visible;
    background: none;
  }
  th:is(.pipe, .trip, .verdict) { display: none }
  /* The name's cell reaches to the line's edge, which is where a traced line's bar goes. */
  td.name { margin-left: -0.625rem; padding-left: 0.625rem }
  /* The focus scrolls as far as the name, and this brings in the rest of its line. */
  .board .row-link { scroll-margin-block: 0.5rem 3rem }
  td.trip { grid-area: 2 / 1 / 3 / 3; font-size: 0.82rem }
  td.verdict { grid-area: 2 / 3 / 3 / 5; text-align: end; font-size: 0.82rem }
  td.pipe { grid-area: 3 / 1 / 4 / 5; margin: 0.5rem 6px 0.4rem 0 }

  @media screen {
    /* The cells no longer fill the line, so the van's blue goes on the line itself. */
    .board .van { background: var(--van-fill) }
    .board .van td { background: none }

    /* A panel rises over the foot of the window, and the page gets room to scroll clear of it. */
    html:has(.panel) { scroll-padding-bottom: var(--panel-height) }
    main:has(.panel) { padding-bottom: var(--panel-height) }
    .panel {
      position: fixed;
      z-index: 10;
      inset: auto 0 0 auto;
      width: min(100%, 28rem);
      max-height: var(--panel-height);
      overflow-y: auto;
      padding: 0.25rem 1rem 1rem;
      border: 1px solid var(--faint);
      background: var(--background);
      box-shadow: 0 0 2rem #0004;
    }
  }
}

/* Up to 640, the complaint's button has a row of its own, and the plant's figures go above their
   chart. */
@media (width <= 40rem) {
  .masthead { row-gap: 0.4rem }
  .actions { display: contents }
  #take-complaint { grid-area: 2 / 1; justify-self: start }
  .clock { grid-area: 1 / 2 / 3 / 3 }
  .controls { grid-area: 3 / 1 / 4 / 3 }
  .timeline { grid-template-columns: 1fr }
  .timeline dl { grid-template-columns: 1fr 1fr; padding: 0 }

  /* A phone's board is long, so the clock and its buttons stay in view if there's the height. */
  @media screen and (height >= 36rem) {
    html { scroll-padding-top: 8.5rem }
    main { padding-top: 0 }
    .masthead {
      position: sticky;
      top: 0;
      z-index: 9;
      padding-block: 0.5rem;
      border-bottom: 1px solid var(--border);
      background: var(--background);
    }
    .masthead hgroup p { display: none }
  }
}
