#!/usr/bin/env node
// The bar that marks the traced line stands clear of its name. This goes by a screenshot.
import assert from "node:assert/strict";
import { withTab } from "./chromium.mjs";

// Runs in the page. It gives a letter for each pixel from the line's edge to the end of its name:
// "#" if there's any ink there, at the height of the name, and otherwise ".".
async function inkAcross(screenshot) {
  const bytes = Uint8Array.from(atob(screenshot), letter => letter.charCodeAt(0));
  const picture = await createImageBitmap(new Blob([bytes]));
  const canvas = new OffscreenCanvas(picture.width, picture.height).getContext("2d", {
    willReadFrequently: true,
  });
  canvas.drawImage(picture, 0, 0);

  const button = document.querySelector(".board [aria-expanded=true]");
  const name = button.getBoundingClientRect();
  const edge = Math.round(button.closest("tr").getBoundingClientRect().x);
  const paper = canvas.getImageData(name.x + name.width / 2, name.y + 1, 1, 1).data;
  return Array.from({ length: name.right - edge }, (_, i) => {
    const { data } = canvas.getImageData(edge + i, name.y, 1, name.height);
    return data.some((part, at) => Math.abs(part - paper[at % 4]) > 80) ? "#" : ".";
  }).join("");
}

async function check(tab, width, building) {
  // The window is tall enough that a phone's trace, which lies over its foot, clears the board.
  const size = { width, height: 2600, deviceScaleFactor: 1, mobile: false };
  await tab.send("Emulation.setDeviceMetricsOverride", size);
  await tab.visit(`/?at=07:00&trace=${building}`);
  const { data } = await tab.send("Page.captureScreenshot");
  const ink = await tab.run(inkAcross, data);
  assert.match(ink, /^#{3}\.{5,}#/, `No clear gap for ${building} at ${width} wide: ${ink}`);
}

await withTab(async tab => {
  for (const width of [360, 390, 799, 800, 1024, 1440]) {
    // The school's line is blue.
    for (const building of ["heron_court", "hill_school"]) await check(tab, width, building);
  }
});
