// Takes a screenshot, and reads its colors. A color is its red, green and blue, each up to 255.
import assert from "node:assert/strict";
import { inflateSync } from "node:zlib";

export async function screenshot(tab) {
  const { data } = await tab.send("Page.captureScreenshot", { optimizeForSpeed: true });
  const png = decodePng(Buffer.from(data, "base64"));

  function colorAt({ x, y }) {
    const isInside = 0 <= x && x < png.width && 0 <= y && y < png.height;
    if (!isInside) assert.fail(`${x}, ${y} is outside the window`);
    const [row, start] = [png.rows[Math.floor(y)], Math.floor(x) * png.pixelLength];
    return [row[start], row[start + 1], row[start + 2]];
  }

  function colorsIn(box) {
    const [width, height] = [box.width, box.height].map(Math.floor);
    return Array.from({ length: width * height }, (_, i) =>
      colorAt({ x: box.x + (i % width), y: box.y + Math.floor(i / width) }),
    );
  }

  return { colorAt, colorsIn };
}

export function blueShare(colors) {
  return colors.filter(([red, , blue]) => blue - red > 80).length / colors.length;
}

// WCAG's ratio, between the lightest and the darkest of these colors.
export function contrast(colors) {
  const lightness = colors.map(luminance);
  return (Math.max(...lightness) + 0.05) / (Math.min(...lightness) + 0.05);
}

function luminance([red, green, blue]) {
  const linear = part => (part <= 10 ? part / 255 / 12.92 : ((part / 255 + 0.055) / 1.055) ** 2.4);
  return 0.2126 * linear(red) + 0.7152 * linear(green) + 0.0722 * linear(blue);
}

// This knows only as much of PNG as Chromium writes for a screenshot.
function decodePng(file) {
  const [width, height] = [file.readUInt32BE(16), file.readUInt32BE(20)];
  const pixelLength = file[25] === 6 ? 4 : 3; // The fourth byte is for transparency.
  const rowLength = width * pixelLength;

  const packed = [];
  for (let at = 8; at < file.length; at += file.readUInt32BE(at) + 12) {
    const isPixels = file.toString("latin1", at + 4, at + 8) === "IDAT";
    if (isPixels) packed.push(file.subarray(at + 8, at + 8 + file.readUInt32BE(at)));
  }

  const unpacked = inflateSync(Buffer.concat(packed));
  const rows = [];
  for (let at = 0; at < unpacked.length; at += rowLength + 1) {
    const guess = guesses[unpacked[at]];
    const row = unpacked.subarray(at + 1, at + 1 + rowLength);
    const above = rows.at(-1) ?? new Uint8Array(rowLength);
    for (let i = 0; i < pixelLength; i++) row[i] += guess(0, above[i], 0);
    for (let i = pixelLength; i < rowLength; i++) {
      row[i] += guess(row[i - pixelLength], above[i], above[i - pixelLength]);
    }
    rows.push(row);
  }

  return { width, height, pixelLength, rows };
}

// Each row starts by naming one of these ways to guess a byte, and holds how far off the guess is.
const guesses = [
  () => 0,
  left => left,
  (_, above) => above,
  (left, above) => (left + above) >> 1,
  (left, above, corner) => {
    const miss = guess => Math.abs(left + above - corner - guess);
    return [left, above, corner].reduce((best, next) => (miss(next) < miss(best) ? next : best));
  },
];
