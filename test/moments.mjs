// Checks that a moment looks identical however it's reached. This compares the whole document, with
// every element and attribute.
import assert from "node:assert/strict";

// Plays the day, and then comes to the same minutes by scrubbing, and to each hour by a link.
// `panel` is added to the address, and `step` is how many minutes apart the moments are.
export async function compareMoments(tab, { panel = "", step }) {
  const minutes = [...Array(24 * 60).keys()].filter(minute => minute % step === 0);

  // 617 is prime, so this lands on each of them once, and leaps both back and forward.
  const shuffled = minutes.map((_, i) => minutes[(i * 617) % minutes.length]);

  // At the fastest speed, this makes a frame play one step.
  const frameLength = 50 * step;

  const address = minute => `/?at=${clockText(minute)}${panel}`;
  const look = minute => tab.run(lookAt, clockText(minute));
  const open = async minute => {
    await tab.visit(address(minute));
    await tab.run(takeControl, frameLength);
  };

  await open(0);
  await tab.run(playFast);
  const played = new Map();
  for (const minute of minutes) played.set(minute, await look(minute));
  assert.equal(new Set(played.values()).size, minutes.length);

  for (const minute of shuffled) {
    await tab.scrubTo(minute);
    assertSame(await look(minute), played.get(minute), `Scrubbing to ${address(minute)}`);
  }

  for (const minute of minutes.filter(minute => minute % 60 === 0)) {
    await open(minute);
    assertSame(await look(minute), played.get(minute), `A link to ${address(minute)}`);
  }
}

// Runs in the page. It takes over the frames, so that a day can be played without waiting for it.
function takeControl(frameLength) {
  const waiting = new Map();
  let frameTime = Math.ceil(performance.now()), lastId = 0;
  window.requestAnimationFrame = callback => (waiting.set(++lastId, callback), lastId);
  window.cancelAnimationFrame = id => waiting.delete(id);

  window.runFrame = async () => {
    const callbacks = [...waiting.values()];
    waiting.clear();
    frameTime += frameLength;
    for (const callback of callbacks) callback(frameTime);
    await scheduler.yield();
  };

  // The order of attributes, classes and styles makes no difference. Play is the one control that
  // should differ, since it says whether the replay is running.
  window.describe = node => {
    if (node instanceof Text) return node.data;
    if (!(node instanceof Element) || node.matches(".play")) return "";
    const attributes = [...node.attributes].map(({ name, value }) => {
      if (name === "class") return [...node.classList].sort().join(" ");
      if (name === "style") return value.split(";").map(part => part.trim()).sort().join(";");

      // data_table makes up a UUID for its ids each time that the page loads.
      return `${name}=${value.replace(/\w{8}(-\w{4}){3}-\w{12}/, "UUID")}`;
    });
    if (node.matches("input, .complaint select")) attributes.push(`holds=${node.value}`);
    const children = [...node.childNodes].map(describe).join("");
    return `\n<${node.tagName} ${attributes.filter(Boolean).sort().join(" ")}>${children}</>`;
  };
}

// These run in the page too.
async function lookAt(time) {
  for (let frames = 0; document.querySelector(".clock").textContent !== time; frames++) {
    if (frames === 10) throw new Error(`The clock never showed ${time}.`);
    await runFrame();
  }
  return describe(document.querySelector("main"));
}

function playFast() {
  const speed = document.querySelector("[aria-label=Speed]");
  speed.value = "fast";
  speed.dispatchEvent(new Event("change", { bubbles: true }));
  document.querySelector(".play").click();
}

function clockText(minute) {
  return [Math.floor(minute / 60), minute % 60].map(part => `${part}`.padStart(2, "0")).join(":");
}

// Reports just the first element that differs.
function assertSame(seen, played, where) {
  if (seen === played) return;
  const [seenLines, playedLines] = [seen.split("\n"), played.split("\n")];
  const first = playedLines.findIndex((line, i) => line !== seenLines[i]);
  assert.fail(`${where} has\n${seenLines[first]}\nwhere playing had\n${playedLines[first]}`);
}
