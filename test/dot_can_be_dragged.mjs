#!/usr/bin/env node
// Every part of the timeline's dot can be dragged, at any minute. This finds the dot in a
// screenshot, so it doesn't matter how it's drawn or how large it is.
import assert from "node:assert/strict";
import { withTab } from "./chromium.mjs";

// Runs in the page. It gives the outermost inked pixel in each of eight directions from the
// playhead's foot, leaving out the playhead itself and the chart's axis, and also the middle.
async function pointsOnDot(screenshot) {
  const bytes = Uint8Array.from(atob(screenshot), letter => letter.charCodeAt(0));
  const picture = await createImageBitmap(new Blob([bytes]));
  const canvas = new OffscreenCanvas(picture.width, picture.height).getContext("2d", {
    willReadFrequently: true,
  });
  canvas.drawImage(picture, 0, 0);

  const { x, width, bottom } = document.querySelector(".playhead").getBoundingClientRect();
  const middle = { x: x + width / 2, y: bottom };
  const isInk = ({ x, y }) => canvas.getImageData(Math.floor(x), Math.floor(y), 1, 1).data[0] < 40;
  const edges = [0, 1, 2, 3, 4, 5, 6, 7].map(eighth => {
    const angle = ((eighth + 0.5) * Math.PI) / 4;
    const at = far => ({ x: middle.x + far * Math.cos(angle), y: middle.y + far * Math.sin(angle) });
    let far = 0;
    while (isInk(at(far + 1))) far++;
    return { ...at(far), far };
  });
  return { middle, edges };
}

async function drag(tab, from, to) {
  const mouse = (type, { x, y }) =>
    tab.send("Input.dispatchMouseEvent", { type, x, y, button: "left", clickCount: 1 });
  await mouse("mousePressed", from);
  await mouse("mouseMoved", to);
  await mouse("mouseReleased", to);
  return tab.run(() => document.querySelector(".clock").textContent);
}

function scrubTo(minute) {
  const slider = document.querySelector("input[type=range]");
  slider.value = Number(slider.min) + minute;
  slider.dispatchEvent(new Event("input", { bubbles: true }));
}

await withTab(async tab => {
  await tab.send("Emulation.setEmulatedMedia", {
    features: [{ name: "prefers-color-scheme", value: "light" }],
  });
  for (const width of [390, 1440]) {
    await tab.resize(width, 900);
    await tab.visit("/");
    const noon = await tab.run(() => {
      const { x, y, width } = document.querySelector(".scrubber").getBoundingClientRect();
      return { x: x + width / 2 + 0.05, y };
    });

    // These take in both ends, an hour's line and an hour's label.
    for (const minute of [0, 2, 180, 195, 420, 1437, 1439]) {
      await tab.run(scrubTo, minute);
      const { data } = await tab.send("Page.captureScreenshot");
      const { middle, edges } = await tab.run(pointsOnDot, data);
      const where = `at minute ${minute}, ${width} wide`;
      assert.ok(edges.every(edge => edge.far >= 4), `No dot was found ${where}`);
      for (const point of [middle, ...edges]) {
        await tab.run(scrubTo, minute);
        const offset = [point.x - middle.x, point.y - middle.y].map(Math.round);
        assert.equal(await drag(tab, point, noon), "12:00", `No drag from ${offset} ${where}`);
      }
    }
  }
});
