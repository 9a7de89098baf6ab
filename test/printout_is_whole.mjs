#!/usr/bin/env node
// On paper, a complaint or a trace is there once, whole, and covers nothing, and the van's line
// stands out. This goes by a real printout, with backgrounds off.
import assert from "node:assert/strict";
import { withTab } from "./chromium.mjs";
import { print } from "./paper.mjs";

// Between them, these get each of the page's layouts but the widest.
const papers = {
  Letter: { paperWidth: 8.5, paperHeight: 11 },
  A4: { paperWidth: 8.27, paperHeight: 11.69 },
  A5: { paperWidth: 5.83, paperHeight: 8.27 },
  "Letter, on its side": { paperWidth: 11, paperHeight: 8.5 },
  "A4, on its side": { paperWidth: 11.69, paperHeight: 8.27 },
};

const moments = [
  {
    address: "/?at=07:00&complaint=hill_school&since=06:00",
    van: ["Hill School"],
    phrases: [
      "Building Hill School Cold since 06:00",
      "Short of heat for 52 min, from its own fault. Good heat for 14% of the time.",
      "06:00–06:09",
      "06:09–now",
    ],
  },
  {
    address: "/?at=23:59&complaint=ferry_hotel&since=00:00",
    van: [],
    phrases: ["00:00–06:25", "21:56–now"],
  },
  {
    address: "/?at=07:00&trace=heron_court",
    van: ["Hill School"],
    phrases: ["Heron Court read 53.1° at 07:00"],
  },
  { address: "/?at=06:20&trace=hill_school", van: ["Hill School"] }, // The trip is due there.
  { address: "/?at=06:40&trace=fell_view", van: ["Hill School"] }, // Now it's there too.
  { address: "/?at=14:40&complaint=ferry_hotel&since=01:00", van: ["Ferry Hotel"] },
  { address: "/?at=10:00&complaint=hill_school&since=06:00&trace=hill_school&reading=06:42", van: [] },
];

// Runs in the page. It gives what the screen says, for the paper to be compared with.
function wording() {
  const texts = selector => [...document.querySelectorAll(selector)].map(part => part.textContent);
  const statuses = texts("td.verdict");
  return {
    lines: texts("td.name").map((name, i) => ({ name, status: statuses[i] })),
    panel: texts(".panel :is(.story, .tally, li), .trace-chart > text:last-of-type"),
  };
}

// A phrase may be broken over lines, so spaces are left out.
const letters = text => text.replace(/\s/g, "");

// Gives the runs of text that make up each printing of a phrase.
function printings(runs, phrase) {
  const owners = runs.flatMap(run => letters(run.text).split("").map(() => run));
  const parts = runs.map(run => letters(run.text)).join("").split(letters(phrase));
  let end = 0;
  return parts.slice(0, -1).map(before => {
    const start = end + before.length;
    end = start + letters(phrase).length;
    return [...new Set(owners.slice(start, end))];
  });
}

// Each line's runs, from its name to its status. Only on the board does a time follow a name.
function printedLines(runs, lines) {
  return lines.map(({ name, status }) => {
    const start = runs.findIndex((run, i) => run.text === name && /^\d\d:\d\d$/.test(runs[i + 1]?.text));
    assert.ok(start >= 0, `${name} has no line`);
    const end = runs.indexOf(printings(runs.slice(start), status)[0].at(-1));
    return { name, runs: runs.slice(start, end + 1) };
  });
}

function printedMap(runs, lines) {
  const found = printings(runs, ["Plant", ...lines.map(line => line.name)].join(""));
  assert.equal(found.length, 1, "The map's names aren't all printed");
  return { name: "the map", runs: found[0] };
}

function checkPanel(runs, phrases, others) {
  const panel = phrases.flatMap(phrase => {
    const found = printings(runs, phrase);
    assert.equal(found.length, 1, `"${phrase}" is printed ${found.length} times`);
    return found[0];
  });
  const { sheet } = panel[0];
  assert.ok(panel.every(run => run.sheet === sheet), "The panel is split between sheets");

  const [xs, ys] = [panel.map(run => run.x), panel.map(run => run.y)];
  const isUnder = run =>
    run.sheet === sheet && run.x >= Math.min(...xs) && Math.min(...ys) <= run.y && run.y <= Math.max(...ys);
  const covered = others.filter(other => other.runs.some(isUnder)).map(other => other.name);
  assert.deepEqual(covered, [], "The panel covers something");
}

function checkLines(shapes, lines, van) {
  const split = lines.filter(({ runs }) => runs[0].sheet !== runs.at(-1).sheet);
  assert.deepEqual(split.map(line => line.name), [], "Lines are split between sheets");

  const paleness = ({ color: [red, green, blue] }) => 0.2126 * red + 0.7152 * green + 0.0722 * blue;
  const palest = chosen => Math.max(...chosen.flatMap(line => line.runs).map(paleness));
  const isVan = line => van.includes(line.name);
  const others = lines.filter(line => !isVan(line));
  assert.ok(palest(lines.filter(isVan)) <= palest(others), "The van's line is the faintest");

  // No other blue mark is as much as four inches wide.
  const wide = shapes.filter(({ color: [red, , blue], width }) => blue - red > 0.3 && width > 4 * 72);
  const isMarked = ({ sheet, y }) =>
    wide.some(shape => shape.sheet === sheet && shape.top > y) &&
    wide.some(shape => shape.sheet === sheet && shape.bottom < y);
  const marked = lines.filter(line => line.runs.every(isMarked)).map(line => line.name);
  assert.deepEqual(marked, van, "The lines that are marked in blue aren't the van's");
}

await withTab(async tab => {
  for (const [i, { address, van, phrases = [] }] of moments.entries()) {
    // A printout shouldn't depend on the screen that it's made from.
    await tab.setColorScheme(i % 2 ? "dark" : "light");
    await tab.resize(i % 3 ? 1440 : 390, 844);
    await tab.visit(address);
    const shown = await tab.run(wording);
    assert.equal(shown.lines.length, 16);
    for (const [name, paper] of Object.entries(papers)) {
      const { runs, shapes } = await print(tab, paper);
      try {
        const lines = printedLines(runs, shown.lines);
        checkLines(shapes, lines, van);
        checkPanel(runs, [...phrases, ...shown.panel], [...lines, printedMap(runs, lines)]);
      } catch (cause) {
        throw new Error(`Printing ${address} on ${name}: ${cause.message}`, { cause });
      }
    }
  }
});
