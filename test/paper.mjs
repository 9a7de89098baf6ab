// Prints the page to a PDF with backgrounds off, and reads back what's on each sheet. It knows only
// as much of PDF as Chromium writes for this page.
import { inflateSync } from "node:zlib";

// Gives the runs of text in the order that they're drawn, and the box round each filled or stroked
// shape. Each has its sheet and color. Places are in points, from the sheet's bottom left corner.
export async function print(tab, paper) {
  const { data } = await tab.send("Page.printToPDF", { ...paper, printBackground: false });
  const file = Buffer.from(data, "base64").toString("latin1");
  const objects = new Map([...file.matchAll(/^(\d+) 0 obj\n(.*?)\nendobj/gms)].map(it => it.slice(1)));
  const follow = (object, name) => objects.get(object.match(`/${name} (\\d+) 0 R`)[1]);

  const printout = { runs: [], shapes: [] };
  [...file.match(/\/Kids \[(.*?)\]/s)[1].matchAll(/(\d+) 0 R/g)].forEach(([, id], sheet) => {
    const page = objects.get(id);
    const font = name => readLetters(unpack(follow(follow(page, name), "ToUnicode")));
    readSheet(unpack(follow(page, "Contents")), font, sheet, printout);
  });

  // Words with a halo are drawn twice in one place.
  const isHalo = (run, next) => run.text === next?.text && run.x === next.x && run.y === next.y;
  return { ...printout, runs: printout.runs.filter((run, i, runs) => !isHalo(run, runs[i + 1])) };
}

function unpack(object) {
  const packed = object.slice(object.indexOf("stream\n") + "stream\n".length);
  if (!object.includes("/FlateDecode")) return packed;
  return inflateSync(Buffer.from(packed, "latin1")).toString("latin1");
}

// Gives a function from a string's hexadecimal codes to its text.
function readLetters(table) {
  const hex = digits => parseInt(digits, 16);
  const [, range, entries] = table.match(/<(\w+)> <\w+>\nendcodespacerange(.*)/s);
  const letters = [];
  for (const [, first, last = first, text] of entries.matchAll(/^<(\w+)> (?:<(\w+)> )?<(\w+)>$/gm)) {
    for (let code = hex(first); code <= hex(last); code++) {
      letters[code] = String.fromCharCode(...text.match(/..../g).map(it => hex(it) + code - hex(first)));
    }
  }
  return codes => codes.match(RegExp(`.{${range.length}}`, "g")).map(code => letters[hex(code)]).join("");
}

function readSheet(contents, font, sheet, { runs, shapes }) {
  const saved = [];
  let state = { matrix: [1, 0, 0, 1, 0, 0], rg: [0, 0, 0], RG: [0, 0, 0] };
  let operands = [], path = [], read;

  function place(x, y) {
    const [a, b, c, d, e, f] = state.matrix;
    return { x: a * x + c * y + e, y: b * x + d * y + f };
  }

  function paint(color) {
    const [xs, ys] = [path.map(point => point.x), path.map(point => point.y)];
    const width = Math.max(...xs) - Math.min(...xs);
    shapes.push({ sheet, color, width, bottom: Math.min(...ys), top: Math.max(...ys) });
    path = [];
  }

  const operators = {
    q: () => saved.push({ ...state }),
    Q: () => (state = saved.pop()),
    cm(a, b, c, d, e, f) {
      const [origin, right, up] = [place(e, f), place(a + e, b + f), place(c + e, d + f)];
      const from = ({ x, y }) => [x - origin.x, y - origin.y];
      state.matrix = [...from(right), ...from(up), origin.x, origin.y];
    },
    rg: (...color) => (state.rg = color),
    RG: (...color) => (state.RG = color),
    m: (x, y) => path.push(place(x, y)),
    l: (x, y) => path.push(place(x, y)),
    re: (x, y, width, height) => path.push(place(x, y), place(x + width, y + height)),
    n: () => (path = []),
    f: () => paint(state.rg),
    "f*": () => paint(state.rg),
    S: () => paint(state.RG),
    Tf: name => (read = font(name.slice(1))),
    Tm: (...matrix) => runs.push({ sheet, color: state.rg, text: "", ...place(...matrix.slice(4)) }),
    Tj: codes => (runs.at(-1).text += read(codes.slice(1, -1))),
  };

  for (const word of contents.split(/\s+/)) {
    if (/^(>>)?[a-z*]+$/i.test(word)) {
      operators[word]?.(...operands);
      operands = [];
    } else {
      operands.push(isNaN(word) ? word : Number(word));
    }
  }
}
