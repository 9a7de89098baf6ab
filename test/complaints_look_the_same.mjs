#!/usr/bin/env node
// A complaint looks identical however it's reached, at every fifth minute of the day. An argument
// sets another step.
import { withTab } from "./chromium.mjs";
import { compareMoments } from "./moments.mjs";

const step = Number(process.argv[2] ?? 5);

// The hotel's is at first too early, and then meets both trips, a fault and a silence.
await withTab(tab => compareMoments(tab, { panel: "&complaint=ferry_hotel&since=01:00", step }));
