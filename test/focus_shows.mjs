#!/usr/bin/env node
// The keyboard's focus shows plainly on every line. This goes by screenshots, with it and without.
import assert from "node:assert/strict";
import { withTab } from "./chromium.mjs";
import { blueShare, contrast, screenshot } from "./pixels.mjs";

async function press(tab, key, windowsVirtualKeyCode, text) {
  for (const type of ["keyDown", "keyUp"]) {
    await tab.send("Input.dispatchKeyEvent", { type, key, windowsVirtualKeyCode, text });
  }
}

// Presses Tab until a line has the focus, and gives its name.
async function tabToLine(tab) {
  for (let presses = 0; presses < 20; presses++) {
    await press(tab, "Tab", 9);
    const name = await tab.run(() => document.activeElement.closest("td.name")?.textContent);
    if (name) return name;
  }
  assert.fail("Tab doesn't reach a line");
}

// Gives the colors of the line that has the focus, with it and without, and the line's perimeter.
async function lookAtFocusedLine(tab) {
  await tab.settle();
  const line = await tab.run(() => `#${document.activeElement.closest("tr").id}`);
  const exact = await tab.boxOf(line);
  const [x, y, width, height] = [exact.x, exact.y, exact.width, exact.height].map(Math.round);
  const colors = async () => (await screenshot(tab)).colorsIn({ x, y, width, height });

  const focused = await colors();
  await tab.run(() => document.activeElement.blur());
  const plain = await colors();
  await tab.run(line => document.querySelector(`${line} button`).focus({ preventScroll: true }), line);
  return { focused, plain, perimeter: 2 * (exact.width + exact.height) };
}

async function checkFocusedLine(tab, isVan, where) {
  const { focused, plain, perimeter } = await lookAtFocusedLine(tab);

  // A ring that's one pixel thick would give 1.
  const thickness = focused.filter((color, i) => contrast([color, plain[i]]) >= 3).length / perimeter;
  assert.ok(thickness >= 1.5, `The focus is ${thickness.toFixed(1)} pixels thick on ${where}`);

  const blue = blueShare(focused);
  assert.ok(isVan ? blue > 0.7 : blue < 0.3, `${blue} is blue of ${where}`);
}

async function checkVan(tab, screen) {
  await tab.visit("/?at=07:00");
  while ((await tabToLine(tab)) !== "Hill School");
  await checkFocusedLine(tab, true, `Hill School, ${screen}`);
  await press(tab, "Enter", 13, "\r");
  assert.equal(await tab.textOf(".trace h2"), "Hill School read 69.3° at 07:00");
}

// The lines are then in each of their states, and a phone's trace lies over some of them.
async function checkEveryLine(tab, screen) {
  await tab.visit("/?at=07:00&trace=hill_school");
  await tab.run(() => document.querySelector(".play").focus());
  for (let line = 0; line < 16; line++) {
    const name = await tabToLine(tab);
    await checkFocusedLine(tab, name === "Hill School", `${name}, with a trace open, ${screen}`);
  }
}

await withTab(async tab => {
  for (const [width, height] of [[1440, 900], [390, 844]]) {
    await tab.resize(width, height);
    for (const scheme of ["light", "dark"]) {
      await tab.setColorScheme(scheme);
      await checkEveryLine(tab, `${width} wide and ${scheme}`);
      await checkVan(tab, `${width} wide and ${scheme}`);
    }
  }
});
