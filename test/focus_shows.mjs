#!/usr/bin/env node
// The keyboard's focus shows plainly on every line. This goes by screenshots, with it and without.
import assert from "node:assert/strict";
import { withTab } from "./chromium.mjs";

// Runs in the page. It gives how much of the line the focus changed by a contrast of 3 or more, as
// WCAG measures it, and the share that's blue with the focus.
async function compare(...screenshots) {
  const [focused, plain] = await Promise.all(screenshots.map(async screenshot => {
    const bytes = Uint8Array.from(atob(screenshot), letter => letter.charCodeAt(0));
    const picture = await createImageBitmap(new Blob([bytes]));
    const canvas = new OffscreenCanvas(picture.width, picture.height).getContext("2d");
    canvas.drawImage(picture, 0, 0);
    const { x, y, width, height } = focusedLine.getBoundingClientRect();
    const { data } = canvas.getImageData(...[x, y, width, height].map(Math.round));
    return Array.from({ length: data.length / 4 }, (_, i) => data.subarray(i * 4, i * 4 + 3));
  }));

  const linear = part => (part <= 10 ? part / 255 / 12.92 : ((part / 255 + 0.055) / 1.055) ** 2.4);
  const light = ([red, green, blue]) =>
    0.2126 * linear(red) + 0.7152 * linear(green) + 0.0722 * linear(blue) + 0.05;
  const differ = (a, b) => Math.max(light(a) / light(b), light(b) / light(a)) >= 3;
  const { width, height } = focusedLine.getBoundingClientRect();
  return {
    // A ring that's one pixel thick would give 1.
    thickness: focused.filter((color, i) => differ(color, plain[i])).length / (2 * (width + height)),
    blueShare: focused.filter(([red, , blue]) => blue - red > 80).length / focused.length,
  };
}

async function press(tab, key, windowsVirtualKeyCode, text) {
  for (const type of ["keyDown", "keyUp"]) {
    await tab.send("Input.dispatchKeyEvent", { type, key, windowsVirtualKeyCode, text });
  }
}

// Presses Tab until a line has the focus, and gives its name.
async function tabToLine(tab) {
  for (let presses = 0; presses < 20; presses++) {
    await press(tab, "Tab", 9);
    const name = await tab.run(() => document.activeElement.closest("td.name")?.textContent);
    if (name) return name;
  }
  assert.fail("Tab doesn't reach a line");
}

async function checkFocusedLine(tab, isVan, where) {
  const screenshot = async () =>
    (await tab.send("Page.captureScreenshot", { optimizeForSpeed: true })).data;
  await tab.settle();
  const focused = await screenshot();
  await tab.run(() => {
    window.focusedLine = document.activeElement.closest("tr");
    document.activeElement.blur();
  });
  const { thickness, blueShare } = await tab.run(compare, focused, await screenshot());
  await tab.run(() => focusedLine.querySelector("button").focus({ preventScroll: true }));

  assert.ok(thickness >= 1.5, `The focus is ${thickness.toFixed(1)} pixels thick on ${where}`);
  assert.ok(isVan ? blueShare > 0.7 : blueShare < 0.3, `${blueShare} is blue of ${where}`);
}

async function checkVan(tab, screen) {
  await tab.visit("/?at=07:00");
  while ((await tabToLine(tab)) !== "Hill School");
  await checkFocusedLine(tab, true, `Hill School, ${screen}`);
  await press(tab, "Enter", 13, "\r");
  const heading = await tab.run(() => document.querySelector(".trace h2")?.textContent);
  assert.equal(heading, "Hill School read 69.3° at 07:00");
}

// The lines are then in each of their states, and a phone's trace lies over some of them.
async function checkEveryLine(tab, screen) {
  await tab.visit("/?at=07:00&trace=hill_school");
  await tab.run(() => document.querySelector(".play").focus());
  for (let line = 0; line < 16; line++) {
    const name = await tabToLine(tab);
    await checkFocusedLine(tab, name === "Hill School", `${name}, with a trace open, ${screen}`);
  }
}

await withTab(async tab => {
  for (const [width, height] of [[1440, 900], [390, 844]]) {
    await tab.resize(width, height);
    for (const scheme of ["light", "dark"]) {
      const features = [{ name: "prefers-color-scheme", value: scheme }];
      await tab.send("Emulation.setEmulatedMedia", { features });
      await checkEveryLine(tab, `${width} wide and ${scheme}`);
      await checkVan(tab, `${width} wide and ${scheme}`);
    }
  }
});
