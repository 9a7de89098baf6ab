#!/usr/bin/env node
// A building that's cold by itself stands out, and no other does. This goes by a screenshot, so it
// doesn't matter which styles do it.
import assert from "node:assert/strict";
import { withTab } from "./chromium.mjs";

const moments = [
  { address: "/?at=06:20", van: ["Hill School"] }, // The trip is due there.
  { address: "/?at=06:40&trace=hill_school", van: ["Hill School"] }, // Now it's there too.
  { address: "/?at=07:00", pointAt: "#line-hill_school", van: ["Hill School"] },
  { address: "/?at=14:50&trace=ferry_hotel", van: [] }, // The hotel was cold, but has gone silent.
];

// Runs in the page, and reads each building's line and its dot on the map from the screenshot.
async function measure(screenshot) {
  const bytes = Uint8Array.from(atob(screenshot), letter => letter.charCodeAt(0));
  const picture = await createImageBitmap(new Blob([bytes]));
  const canvas = new OffscreenCanvas(picture.width, picture.height).getContext("2d", {
    willReadFrequently: true,
  });
  canvas.drawImage(picture, 0, 0);

  const all = (selector, within = document) => [...within.querySelectorAll(selector)];
  const isBlue = ([red, , blue]) => blue - red > 80;

  function pixels(element) {
    const { x, y, width, height } = element.getBoundingClientRect();
    const { data } = canvas.getImageData(x, y, width, height);
    return Array.from({ length: data.length / 4 }, (_, i) => data.subarray(i * 4, i * 4 + 3));
  }

  function blueShare(element) {
    const colors = pixels(element);
    return colors.filter(isBlue).length / colors.length;
  }

  // WCAG's ratio, between the lightest and the darkest pixel of some words.
  function contrast(words) {
    const linear = part => (part <= 10 ? part / 255 / 12.92 : ((part / 255 + 0.055) / 1.055) ** 2.4);
    const light = pixels(words).map(
      ([red, green, blue]) => 0.2126 * linear(red) + 0.7152 * linear(green) + 0.0722 * linear(blue),
    );
    return (Math.max(...light) + 0.05) / (Math.min(...light) + 0.05);
  }

  function shownWords(row) {
    const nodes = all("*", row).flatMap(element => [...element.childNodes]);
    const ranges = nodes.filter(node => node instanceof Text && node.data.trim()).map(node => {
      const range = new Range();
      range.selectNode(node);
      return range;
    });
    return ranges.filter(range => range.getBoundingClientRect().width > 0);
  }

  return {
    lines: all(".board tbody tr").map(row => ({
      name: row.querySelector(".name").textContent,
      blueShare: blueShare(row),
      hasBoldStatus: getComputedStyle(row.querySelector(".verdict")).fontWeight >= 700,
      faintWords: shownWords(row).filter(words => contrast(words) < 3).map(String),
    })),
    blueOnMap: all(".station")
      .filter(station => blueShare(station.querySelector(".dot")) > 0.6)
      .map(station => station.textContent),
  };
}

async function check(tab, { address, pointAt, van }, screen) {
  await tab.visit(address);
  const point = await tab.run(selector => {
    const box = document.querySelector(selector).getBoundingClientRect();
    return { x: box.x + box.width / 2, y: box.y + box.height / 2 };
  }, pointAt ?? "h1");
  await tab.send("Input.dispatchMouseEvent", { type: "mouseMoved", ...point });

  const { data } = await tab.send("Page.captureScreenshot");
  const { lines, blueOnMap } = await tab.run(measure, data);
  const names = isChosen => lines.filter(isChosen).map(line => line.name);
  const where = `at ${address}, ${screen}`;
  assert.equal(lines.length, 16);
  assert.deepEqual(names(line => line.blueShare > 0.75), van, `Lines filled with blue ${where}`);
  assert.deepEqual(names(line => line.blueShare > 0.15), van, `Lines with much blue ${where}`);
  assert.deepEqual(names(line => line.hasBoldStatus), van, `Lines with a bold status ${where}`);
  assert.deepEqual(lines.flatMap(line => line.faintWords), [], `Words too faint to read ${where}`);
  assert.deepEqual(blueOnMap, van, `Blue dots on the map ${where}`);
}

await withTab(async tab => {
  for (const width of [360, 1440]) {
    // The window is tall enough that a phone's trace, which lies over its foot, clears the map.
    const size = { width, height: 2600, deviceScaleFactor: 1, mobile: false };
    await tab.send("Emulation.setDeviceMetricsOverride", size);
    for (const scheme of ["light", "dark"]) {
      const features = [{ name: "prefers-color-scheme", value: scheme }];
      await tab.send("Emulation.setEmulatedMedia", { features });
      for (const moment of moments) await check(tab, moment, `${width} wide and ${scheme}`);
    }
  }
});
