// Opens the built site in Chromium, for the scripts beside this file. They look at what Stet's page
// tests can't: the pixels, and the whole document.
import { spawn } from "node:child_process";
import { once } from "node:events";
import { existsSync } from "node:fs";
import { mkdtemp, readFile, rm } from "node:fs/promises";
import { createServer } from "node:http";
import { tmpdir } from "node:os";
import { delimiter, extname, join } from "node:path";

const timeLimit = 300_000;
const contentTypes = { ".html": "text/html", ".css": "text/css", ".js": "text/javascript" };

// Calls `test` with a tab, and then stops the browser and the server.
export async function withTab(test) {
  const program = findChromium();
  const server = await serve(process.env.SITE);
  const profile = await mkdtemp(join(tmpdir(), "heat-arrivals-"));

  // Chromium's sandbox won't start as root, and only this project's own page is loaded.
  const browser = spawn(
    program,
    ["--headless", "--no-sandbox", "--remote-debugging-pipe", `--user-data-dir=${profile}`],
    { stdio: ["ignore", "ignore", "ignore", "pipe", "pipe"], timeout: timeLimit },
  );
  const stopped = once(browser, "exit");
  try {
    await test(await newTab(connect(browser, stopped), `http://127.0.0.1:${server.address().port}`));
  } finally {
    browser.kill();
    await stopped;
    server.close();
    await rm(profile, { recursive: true, maxRetries: 10 });
  }
}

function findChromium() {
  const names = ["chromium", "chromium-browser", "google-chrome"];
  const places = process.env.PATH.split(delimiter).flatMap(dir => names.map(name => join(dir, name)));
  const found = process.env.CHROME || process.env.CHROME_PATH || places.find(existsSync);
  if (!found) throw new Error("Chromium isn't on PATH, and CHROME_PATH isn't set.");
  return found;
}

async function serve(site) {
  const server = createServer(async (request, response) => {
    const { pathname } = new URL(request.url, "http://127.0.0.1");
    const file = join(site, pathname === "/" ? "index.html" : pathname);
    if (!existsSync(file)) return response.writeHead(404).end();
    response.setHeader("content-type", contentTypes[extname(file)] ?? "application/octet-stream");
    response.end(await readFile(file));
  });
  await once(server.listen(0, "127.0.0.1"), "listening");
  return server;
}

// Gives a function that sends one command of the DevTools protocol, and waits for its answer.
function connect(browser, stopped) {
  const [, , , commands, answers] = browser.stdio;
  const waiting = [];
  let unread = "";
  answers.setEncoding("utf8").on("data", chunk => {
    const messages = (unread + chunk).split("\0");
    unread = messages.pop();
    for (const message of messages.map(text => JSON.parse(text))) waiting[message.id]?.(message);
  });

  const gone = stopped.then(() => ({ error: { message: "Chromium stopped, or ran out of time." } }));
  return async (method, params, sessionId) => {
    commands.write(JSON.stringify({ id: waiting.length, method, params, sessionId }) + "\0");
    const { result, error } = await Promise.race([new Promise(done => waiting.push(done)), gone]);
    if (error) throw new Error(`${method}: ${error.message}`);
    return result;
  };
}

async function newTab(send, origin) {
  const { targetId } = await send("Target.createTarget", { url: "about:blank" });
  const { sessionId } = await send("Target.attachToTarget", { targetId, flatten: true });
  const tab = {
    send: (method, params) => send(method, params, sessionId),

    // Runs a function inside the page, where it can't see this script's variables.
    async run(code, ...args) {
      const { result, exceptionDetails } = await tab.send("Runtime.evaluate", {
        expression: `(${code})(...${JSON.stringify(args)})`,
        awaitPromise: true,
        returnByValue: true,
      });
      if (exceptionDetails) throw new Error(result.description);
      return result.value;
    },

    resize: (width, height, { mobile = false } = {}) =>
      tab.send("Emulation.setDeviceMetricsOverride", { width, height, deviceScaleFactor: 1, mobile }),

    // The scheme is "light" or "dark".
    setColorScheme: value =>
      tab.send("Emulation.setEmulatedMedia", { features: [{ name: "prefers-color-scheme", value }] }),

    textOf: selector => tab.run(selector => document.querySelector(selector)?.textContent, selector),

    boxOf: selector =>
      tab.run(selector => document.querySelector(selector).getBoundingClientRect().toJSON(), selector),

    async middleOf(selector) {
      const { x, y, width, height } = await tab.boxOf(selector);
      return { x: x + width / 2, y: y + height / 2 };
    },

    // Moves the timeline's slider to this many minutes after midnight.
    scrubTo: minute =>
      tab.run(minute => {
        const slider = document.querySelector("input[type=range]");
        slider.value = Number(slider.min) + minute;
        slider.dispatchEvent(new Event("input", { bubbles: true }));
      }, minute),

    // Waits until the page, and what's in it, have stopped scrolling.
    settle: () =>
      tab.run(async () => {
        let stillFrames = 0;
        const restart = () => (stillFrames = 0);
        addEventListener("scroll", restart, true);
        while (stillFrames++ < 3) await new Promise(requestAnimationFrame);
        removeEventListener("scroll", restart, true);
      }),

    async visit(address) {
      await tab.send("Page.navigate", { url: origin + address });
      await tab.run(async () => {
        while (document.readyState !== "complete" || !document.querySelector(".clock")) {
          await new Promise(done => setTimeout(done, 10));
        }
      });
    },
  };
  return tab;
}
