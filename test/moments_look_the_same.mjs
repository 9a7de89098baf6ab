#!/usr/bin/env node
// The board, the list of events and a trace look identical however they're reached, at every fifth
// minute of the day. An argument sets another step.
import { withTab } from "./chromium.mjs";
import { compareMoments } from "./moments.mjs";

const step = Number(process.argv[2] ?? 5);

await withTab(async tab => {
  await compareMoments(tab, { step });

  // The hotel's trace meets both trips, a fault and a silence.
  await compareMoments(tab, { panel: "&trace=ferry_hotel", step });
});
