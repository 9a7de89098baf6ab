#!/usr/bin/env node
// In a window of any size, each line of the board can be scrolled to where nothing covers any of
// it. This asks what's on top at points all over the line, so it doesn't matter what's in the way.
import assert from "node:assert/strict";
import { withTab } from "./chromium.mjs";

// These take in both sides of the sizes at which the panel and the bar at the top begin to float.
const windows = [
  [320, 568], [320, 576], [360, 640], [390, 844], [568, 320], [640, 575], [640, 576], [641, 900],
  [768, 1024], [799, 400], [799, 1400], [800, 640], [1000, 640], [1257, 640],
];

const addresses = [
  "/?at=10:00&trace=fell_view",
  "/?at=10:00&complaint=fell_view&since=06:00",
  "/?at=23:59&complaint=ferry_hotel&since=00:00", // The tallest complaint.
  "/?at=00:00&trace=town_baths", // The shortest trace.
];

// Runs in the page.
function linesOutOfReach() {
  function isClear(line) {
    const { left, right, top, bottom } = line.getBoundingClientRect();
    const across = [left + 1, (left + right) / 2, right - 1];
    const down = [top + 1, (top + bottom) / 2, bottom - 1];
    return across.every(x => down.every(y => line.contains(document.elementFromPoint(x, y))));
  }

  function canBeScrolledTo(line) {
    const top = line.getBoundingClientRect().top + scrollY;
    for (let y = 0; y < innerHeight; y += 8) {
      scrollTo({ top: top - y, behavior: "instant" });
      if (isClear(line)) return true;
    }
    return false;
  }

  const lines = [...document.querySelectorAll(".board tbody tr")];
  if (lines.length !== 16 || !document.querySelector(".panel")) throw new Error("No board or panel.");
  return lines.filter(line => !canBeScrolledTo(line)).map(line => line.id);
}

await withTab(async tab => {
  for (const address of addresses) {
    await tab.visit(address);
    for (const [width, height] of windows) {
      await tab.resize(width, height);
      const where = `at ${address}, ${width} by ${height}`;
      assert.deepEqual(await tab.run(linesOutOfReach), [], `Lines out of reach ${where}`);
    }
  }
});
