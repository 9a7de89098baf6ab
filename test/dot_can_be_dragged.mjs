#!/usr/bin/env node
// Every part of the timeline's dot can be dragged, at any minute. This finds the dot in a
// screenshot, so it doesn't matter how it's drawn or how large it is.
import assert from "node:assert/strict";
import { withTab } from "./chromium.mjs";
import { screenshot } from "./pixels.mjs";

// Gives the outermost inked pixel in each of eight directions from the playhead's foot, leaving out
// the playhead itself and the chart's axis, and also the middle.
async function pointsOnDot(tab) {
  const picture = await screenshot(tab);
  const { x, width, bottom } = await tab.boxOf(".playhead");
  const middle = { x: x + width / 2, y: bottom };
  const isInk = point => picture.colorAt(point)[0] < 40;
  const edges = [0, 1, 2, 3, 4, 5, 6, 7].map(eighth => {
    const angle = ((eighth + 0.5) * Math.PI) / 4;
    const at = far => ({ x: middle.x + far * Math.cos(angle), y: middle.y + far * Math.sin(angle) });
    let far = 0;
    while (isInk(at(far + 1))) far++;
    return { ...at(far), far };
  });
  return { middle, edges };
}

async function drag(tab, from, to) {
  const mouse = (type, { x, y }) =>
    tab.send("Input.dispatchMouseEvent", { type, x, y, button: "left", clickCount: 1 });
  await mouse("mousePressed", from);
  await mouse("mouseMoved", to);
  await mouse("mouseReleased", to);
  return tab.textOf(".clock");
}

await withTab(async tab => {
  await tab.setColorScheme("light");
  for (const width of [390, 1440]) {
    await tab.resize(width, 900);
    await tab.visit("/");
    const day = await tab.boxOf(".scrubber");
    const noon = { x: day.x + day.width / 2 + 0.05, y: day.y };

    // These take in both ends, an hour's line and an hour's label.
    for (const minute of [0, 2, 180, 195, 420, 1437, 1439]) {
      await tab.scrubTo(minute);
      const { middle, edges } = await pointsOnDot(tab);
      const where = `at minute ${minute}, ${width} wide`;
      assert.ok(edges.every(edge => edge.far >= 4), `No dot was found ${where}`);
      for (const point of [middle, ...edges]) {
        await tab.scrubTo(minute);
        const offset = [point.x - middle.x, point.y - middle.y].map(Math.round);
        assert.equal(await drag(tab, point, noon), "12:00", `No drag from ${offset} ${where}`);
      }
    }
  }
});
