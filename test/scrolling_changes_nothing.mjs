#!/usr/bin/env node
// Scrolling never changes the minute, or what's open. This swipes from each part of the page that
// can be pressed, along paths of many shapes. The browser decides which of them scroll.
import assert from "node:assert/strict";
import { withTab } from "./chromium.mjs";

const complaint = "/?at=10:00&complaint=hill_school&since=06:00";
const trace = `${complaint}&trace=hill_school&reading=06:42`;

// A path is the points that a finger passes, measured from where it lands.
const line = (right, down) => [1, 2, 3, 4, 5].map(step => [(right * step) / 5, (down * step) / 5]);
const upAndDown = [line(0, -100), line(0, 100)];
const crooked = [-1, 1].flatMap(side => [
  ...[15, 60, 95, 100].map(drift => line(side * drift, -100)),
  ...[2, 8, 14].map(wobble => [[side * wobble, 0], [side * wobble, -30], [0, -100]]),
  [[0, -20], [side * 60, -30], [side * 120, -30]],
  [[0, -40], [side * 30, -20], [side * 30, 0]],
]);

const starts = [
  { address: trace, parts: [".scrubber", ".playhead"], paths: [...upAndDown, ...crooked] },
  { address: trace, parts: [".play", "#take-complaint", ".trace-chart", ".stops b"] },
  { address: complaint, parts: [".complaint select", ".spells b", ".complaint header button"] },
  { address: "/?at=10:00", parts: ["#line-hill_school", ".station .dot", ".diary b"] },
];

// These run in the page.
function whatIsShown() {
  return [...document.querySelectorAll(".clock, .play, .panel")].map(part => part.textContent);
}

// A browser cancels the pointer when it takes a swipe for scrolling, and clicks for a tap.
function listen() {
  window.heard = [];
  for (const name of ["pointercancel", "click"]) addEventListener(name, () => heard.push(name), true);
}

// Scrolls a part of the page into view, and gives its middle.
async function reach(tab, selector) {
  await tab.run(selector => {
    document.querySelector(selector).scrollIntoView({ block: "nearest", behavior: "instant" });
  }, selector);
  return tab.middleOf(selector);
}

// The times are given, so that a busy machine swipes at the same speed. A finger that rests before
// it lifts leaves the page still, and otherwise the page coasts on.
async function swipe(tab, { x, y }, path, { rest = 0.2 } = {}) {
  let timestamp = Date.now() / 1000;
  const touch = (type, touchPoints, seconds) =>
    tab.send("Input.dispatchTouchEvent", { type, touchPoints, timestamp: (timestamp += seconds) });
  await touch("touchStart", [{ x, y }], 0);
  for (const [right, down] of path) await touch("touchMove", [{ x: x + right, y: y + down }], 0.01);
  await touch("touchEnd", [], rest);
}

async function checkSwipes(tab, { address, parts, paths = upAndDown }, screen) {
  await tab.visit(address);
  await tab.run(listen);
  const before = await tab.run(whatIsShown);
  for (const part of parts) {
    for (const path of paths) {
      const where = `${JSON.stringify(path)} from ${part}, at ${address} on ${screen}`;
      await swipe(tab, await reach(tab, part), path);
      await tab.settle();
      assert.deepEqual(await tab.run(() => heard.splice(0)), ["pointercancel"], `No scroll: ${where}`);
      assert.deepEqual(await tab.run(whatIsShown), before, `The page was changed by ${where}`);
    }

    const point = await reach(tab, part);
    await tab.send("Input.dispatchMouseEvent", { type: "mouseWheel", ...point, deltaX: 0, deltaY: 60 });
    await tab.settle();
    assert.deepEqual(await tab.run(whatIsShown), before, `The page was changed by a wheel on ${part}`);
  }
}

// A finger that stops a coasting page is part of the scroll too, though it doesn't move.
async function checkStopping(tab, triesLeft = 5) {
  await tab.visit("/?at=10:00");
  await tab.run(listen);

  // This keeps the timeline under the finger, however far the page has coasted.
  await tab.run(() => {
    document.body.style.height = "50000px";
    Object.assign(document.querySelector(".timeline").style, { position: "fixed", width: "90%" });
  });
  const before = await tab.run(whatIsShown);
  await swipe(tab, { x: 200, y: 800 }, line(0, -400), { rest: 0 });
  await swipe(tab, await reach(tab, ".scrubber"), [[2, 0]], { rest: 0.05 });
  await tab.settle();

  // On a busy machine the page may have stopped first, and then that was a real tap.
  if ((await tab.run(() => heard.includes("click"))) && triesLeft > 0) {
    return checkStopping(tab, triesLeft - 1);
  }
  assert.deepEqual(await tab.run(whatIsShown), before, "The page was changed by stopping it");
}

await withTab(async tab => {
  await tab.send("Emulation.setTouchEmulationEnabled", { enabled: true });
  await tab.resize(390, 844, { mobile: true });
  for (const start of starts) await checkSwipes(tab, start, "a phone");
  await checkStopping(tab);
  await tab.resize(820, 1180, { mobile: true });
  await checkSwipes(tab, { address: trace, parts: [".scrubber", ".trace-chart"] }, "a tablet");
});
