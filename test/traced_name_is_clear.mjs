#!/usr/bin/env node
// The bar that marks the traced line stands clear of its name. This goes by a screenshot.
import assert from "node:assert/strict";
import { withTab } from "./chromium.mjs";
import { screenshot } from "./pixels.mjs";

// Gives a letter for each pixel from the traced line's edge to the end of its name: "#" if there's
// any ink there, at the height of the name, and otherwise ".".
async function inkAcross(tab) {
  const picture = await screenshot(tab);
  const name = await tab.boxOf(".board [aria-expanded=true]");
  const edge = Math.round((await tab.boxOf(".board tr:has([aria-expanded=true])")).x);
  const paper = picture.colorAt({ x: name.x + name.width / 2, y: name.y + 1 });
  const isInk = color => color.some((part, i) => Math.abs(part - paper[i]) > 80);
  return Array.from({ length: name.right - edge }, (_, i) => {
    const column = picture.colorsIn({ x: edge + i, y: name.y, width: 1, height: name.height });
    return column.some(isInk) ? "#" : ".";
  }).join("");
}

async function check(tab, width, building) {
  // The window is tall enough that a phone's trace, which lies over its foot, clears the board.
  await tab.resize(width, 2600);
  await tab.visit(`/?at=07:00&trace=${building}`);
  const ink = await inkAcross(tab);
  assert.match(ink, /^#{3}\.{5,}#/, `No clear gap for ${building} at ${width} wide: ${ink}`);
}

await withTab(async tab => {
  for (const width of [360, 390, 799, 800, 1024, 1440]) {
    // The school's line is blue.
    for (const building of ["heron_court", "hill_school"]) await check(tab, width, building);
  }
});
