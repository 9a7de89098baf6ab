#!/usr/bin/env node
// A building that's cold by itself stands out, and no other does. This goes by a screenshot, so it
// doesn't matter which styles do it.
import assert from "node:assert/strict";
import { withTab } from "./chromium.mjs";
import { blueShare, contrast, screenshot } from "./pixels.mjs";

const moments = [
  { address: "/?at=06:20", van: ["Hill School"] }, // The trip is due there.
  { address: "/?at=06:40&trace=hill_school", van: ["Hill School"] }, // Now it's there too.
  { address: "/?at=07:00", pointAt: "#line-hill_school", van: ["Hill School"] },
  { address: "/?at=14:50&trace=ferry_hotel", van: [] }, // The hotel was cold, but has gone silent.
];

// Runs in the page. It finds each building's line, the words on it and its dot on the map.
function findParts() {
  const all = (selector, within = document) => [...within.querySelectorAll(selector)];
  const boxOf = part => part.getBoundingClientRect().toJSON();

  function shownWords(row) {
    const nodes = all("*", row).flatMap(element => [...element.childNodes]);
    const words = nodes.filter(node => node instanceof Text && node.data.trim()).map(node => {
      const range = new Range();
      range.selectNode(node);
      return { name: node.data, box: boxOf(range) };
    });
    return words.filter(({ box }) => box.width > 0);
  }

  const rows = all(".board tbody tr");
  return {
    lines: rows.map(row => ({
      name: row.querySelector(".name").textContent,
      box: boxOf(row),
      hasBoldStatus: getComputedStyle(row.querySelector(".verdict")).fontWeight >= 700,
    })),
    words: rows.flatMap(shownWords),
    dots: all(".station").map(it => ({ name: it.textContent, box: boxOf(it.querySelector(".dot")) })),
  };
}

async function check(tab, { address, pointAt = "h1", van }, screen) {
  await tab.visit(address);
  await tab.send("Input.dispatchMouseEvent", { type: "mouseMoved", ...(await tab.middleOf(pointAt)) });
  const picture = await screenshot(tab);
  const { lines, words, dots } = await tab.run(findParts);

  const blue = part => blueShare(picture.colorsIn(part.box));
  const isFaint = part => contrast(picture.colorsIn(part.box)) < 3;
  const names = (parts, isChosen) => parts.filter(isChosen).map(part => part.name);
  const where = `at ${address}, ${screen}`;
  assert.equal(lines.length, 16);
  assert.deepEqual(names(lines, line => blue(line) > 0.75), van, `Lines filled with blue ${where}`);
  assert.deepEqual(names(lines, line => blue(line) > 0.15), van, `Lines with much blue ${where}`);
  assert.deepEqual(names(lines, line => line.hasBoldStatus), van, `Lines with a bold status ${where}`);
  assert.deepEqual(names(words, isFaint), [], `Words too faint to read ${where}`);
  assert.deepEqual(names(dots, dot => blue(dot) > 0.6), van, `Blue dots on the map ${where}`);
}

await withTab(async tab => {
  for (const width of [360, 1440]) {
    // The window is tall enough that a phone's trace, which lies over its foot, clears the map.
    await tab.resize(width, 2600);
    for (const scheme of ["light", "dark"]) {
      await tab.setColorScheme(scheme);
      for (const moment of moments) await check(tab, moment, `${width} wide and ${scheme}`);
    }
  }
});
