// Drives the built site in Chromium, for the scripts beside this file. They need to set the
// browser's default font size, or have it refuse to copy, which a page test can't.
import { spawn } from "node:child_process";
import { once } from "node:events";
import { mkdtempSync, readFileSync, rmSync } from "node:fs";
import { createServer } from "node:http";
import { tmpdir } from "node:os";
import { extname, join } from "node:path";
import { setTimeout as sleep } from "node:timers/promises";

const contentTypes = { ".html": "text/html", ".js": "text/javascript", ".svg": "image/svg+xml" };

async function serve(site) {
  const server = createServer((request, response) => {
    const { pathname } = new URL(request.url, "http://localhost");
    const file = join(site, pathname === "/" ? "index.html" : pathname);
    try {
      const body = readFileSync(file);
      response.setHeader("content-type", contentTypes[extname(file)] ?? "text/plain").end(body);
    } catch {
      response.writeHead(404).end();
    }
  });
  await once(server.listen(0, "127.0.0.1"), "listening");
  return server.unref(); // So the script ends, and fails, if Chromium dies.
}

// Gives `work` a tab, and fails the script if any of that tab's checks failed.
export async function withTab(work) {
  const server = await serve(process.env.SITE);
  const profile = mkdtempSync(join(tmpdir(), "two-talons-"));
  const flags = [
    "--headless", "--remote-debugging-pipe", "--disable-background-networking",
    `--user-data-dir=${profile}`,
  ];
  if (process.env.STET_NO_BROWSER_SANDBOX === "1") flags.push("--no-sandbox");
  const chromium = spawn(process.env.CHROME_PATH ?? "chromium", flags, {
    stdio: ["ignore", "ignore", "ignore", "pipe", "pipe"],
  });
  const closed = once(chromium, "close");

  const waiting = new Map();
  let lastId = 0, unread = "";
  chromium.stdio[4].setEncoding("utf8").on("data", (text) => {
    const messages = (unread + text).split("\0");
    unread = messages.pop();
    for (const reply of messages.map((one) => JSON.parse(one))) waiting.get(reply.id)?.(reply);
  });

  async function send(method, params, sessionId) {
    const id = ++lastId;
    chromium.stdio[3].write(JSON.stringify({ id, method, params, sessionId }) + "\0");
    const { result, error } = await new Promise((resolve) => waiting.set(id, resolve));
    if (error) throw new Error(`${method}: ${error.message}`);
    return result;
  }

  try {
    const { targetId } = await send("Target.createTarget", { url: "about:blank" });
    const { sessionId } = await send("Target.attachToTarget", { targetId, flatten: true });
    const tab = new Tab((method, params) => send(method, params, sessionId), server.address().port);
    await work(tab);
    console.log(`${tab.failures} of ${tab.checks} checks failed.`);
    if (tab.failures > 0) process.exitCode = 1;
  } finally {
    send("Browser.close");
    await closed;
    server.close();
    rmSync(profile, { recursive: true, force: true, maxRetries: 5 });
  }
}

// These run in the page, where any function that's given to `tab.ask` can call them.
const pageHelpers = `
  const all = (selector) => [...document.querySelectorAll(selector)];
  const nameOf = (element) => element.ariaLabel ?? element.textContent;

  // No edge is off the screen, clipped or covered.
  function isInSight(element) {
    const { left, right, top, bottom } = element.getBoundingClientRect();
    if (left < 0 || right > document.documentElement.clientWidth) return false;
    const [x, y] = [(left + right) / 2, (top + bottom) / 2];
    return [[left + 2, y], [right - 2, y], [x, top + 2], [x, bottom - 2]]
      .every((point) => element.contains(document.elementFromPoint(...point)));
  }

  // Scrolls only up and down, and only what a person could scroll.
  function scrollIntoSight(element) {
    const scrollers = all("*").filter((box) =>
      box.contains(element) && ["auto", "scroll"].includes(getComputedStyle(box).overflowY));
    for (const box of [...scrollers.reverse(), document.documentElement]) {
      for (let top = 0; !isInSight(element) && top < box.scrollHeight; top += 8) box.scrollTop = top;
    }
  }
`;

class Tab {
  checks = 0;
  failures = 0;

  constructor(send, port) {
    this.send = send;
    this.address = `http://127.0.0.1:${port}/`;
  }

  check(isTrue, complaint) {
    this.checks += 1;
    if (isTrue) return;
    this.failures += 1;
    console.log(`${this.screenName}: ${complaint}`);
  }

  async ask(question, ...values) {
    const expression = `{ ${pageHelpers} (${question})(...${JSON.stringify(values)}) }`;
    const reply = await this.send("Runtime.evaluate", { expression, returnByValue: true });
    if (reply.exceptionDetails) throw new Error(reply.exceptionDetails.exception.description);
    return reply.result.value;
  }

  async waitUntil(awaited, question, ...values) {
    for (let tries = 0; tries < 1000; tries++) {
      if (await this.ask(question, ...values)) return;
      await sleep(20);
    }
    throw new Error(`${awaited} never appeared`);
  }

  async waitFor(selector) {
    await this.waitUntil(selector, (selector) => all(selector).length > 0, selector);
  }

  // A page may only copy while it has the focus. `press` is no real gesture, so the browser also
  // asks for its permission to copy at any time.
  async setClipboardPermission(setting) {
    await this.send("Emulation.setFocusEmulationEnabled", { enabled: true });
    const permission = { name: "clipboard-write", allowWithoutSanitization: true };
    await this.send("Browser.setPermission", { permission, setting });
  }

  async setScreen(width, height, fontSize, isTouch) {
    this.screenName = `${width} × ${height}, ${fontSize} px, ${isTouch ? "touch" : "mouse"}`;
    await this.send("Page.setFontSizes", { fontSizes: { standard: fontSize } });
    await this.send("Emulation.setTouchEmulationEnabled", { enabled: isTouch });
    await this.send("Emulation.setScrollbarsHidden", { hidden: isTouch }); // A phone's fade away.
    const metrics = { width, height, deviceScaleFactor: 1, mobile: isTouch };
    await this.send("Emulation.setDeviceMetricsOverride", metrics);
    const features = [{ name: "prefers-reduced-motion", value: "reduce" }];
    await this.send("Emulation.setEmulatedMedia", { features });
  }

  async open(moves) {
    await this.send("Page.navigate", { url: `${this.address}icon.svg` });
    await this.waitFor("svg:root");
    const story = { shuffle: { fresh: 1 }, moves, earlier_best: 0 };
    await this.ask((story) => localStorage.setItem("two-talons", JSON.stringify(story)), story);
    await this.send("Page.navigate", { url: this.address });
    await this.waitFor(".panel");
  }

  // Presses a control as a key would, wherever it is.
  async press(name) {
    await this.ask((name) => all("button, input").find((one) => nameOf(one) === name).click(), name);
    await this.ask(() => document.getAnimations().forEach((animation) => animation.cancel()));
  }
}
