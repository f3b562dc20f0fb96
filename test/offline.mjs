#!/usr/bin/env node
// Opens the built site once, and then again with no signal, in a Chromium that has been restarted.
// A page test can't do this, since it has no service worker.
import assert from "node:assert/strict";
import { spawn } from "node:child_process";
import { once } from "node:events";
import { existsSync, mkdtempSync, readFileSync, rmSync } from "node:fs";
import { createServer } from "node:http";
import { tmpdir } from "node:os";
import { delimiter, extname, join } from "node:path";
import { setTimeout as sleep } from "node:timers/promises";

const site = process.env.SITE;
const patience = 60_000;
const profile = mkdtempSync(join(tmpdir(), "offline-"));
const types = {
  ".html": "text/html",
  ".js": "text/javascript",
  ".css": "text/css",
  ".svg": "image/svg+xml",
};

let signal = "good";

// Nothing may be cached, so that only the service worker's copy can open the page.
const server = createServer((request, response) => {
  if (signal === "stalled") return;
  const asked = join(site, new URL(request.url, "http://site").pathname);
  const file = extname(asked) && existsSync(asked) ? asked : join(site, "index.html");
  response.writeHead(200, {
    "content-type": types[extname(file)] ?? "text/plain",
    "content-security-policy": readFileSync(join(site, "policy.txt"), "utf8").trim(),
    "cache-control": "no-store",
  });
  response.end(readFileSync(file));
});
await once(server.listen(0, "127.0.0.1"), "listening");
const origin = `http://127.0.0.1:${server.address().port}`;

function loseSignal() {
  server.close();
  server.closeAllConnections();
}

function findChromium() {
  const folders = process.env.PATH.split(delimiter);
  const names = ["chromium", "chromium-browser", "google-chrome", "chrome-headless-shell"];
  const paths = names.flatMap((name) => folders.map((folder) => join(folder, name)));
  return process.env.CHROME_PATH ?? paths.find(existsSync) ?? assert.fail("Chromium isn't on PATH");
}

// Starts Chromium on the one profile, and gives `use` a tab. It's driven by the DevTools protocol.
async function withTab(use) {
  const flags = ["--headless", "--remote-debugging-pipe", "--disable-background-networking"];
  if (process.env.STET_NO_BROWSER_SANDBOX) flags.push("--no-sandbox");
  const browser = spawn(findChromium(), [...flags, `--user-data-dir=${profile}`], {
    stdio: ["ignore", "ignore", "ignore", "pipe", "pipe"],
    timeout: 4 * patience,
  });
  const exited = once(browser, "exit");
  const waiting = new Map();
  let unread = "";
  browser.stdio[4].setEncoding("utf8").on("data", (text) => {
    const messages = (unread + text).split("\0");
    unread = messages.pop();
    for (const reply of messages.map((json) => JSON.parse(json))) waiting.get(reply.id)?.(reply);
  });

  async function send(method, params = {}, sessionId) {
    const id = waiting.size + 1;
    const reply = new Promise((resolve) => waiting.set(id, resolve));
    browser.stdio[3].write(`${JSON.stringify({ id, method, params, sessionId })}\0`);
    const answer = await Promise.race([reply, exited.then(() => null)]);
    return (answer ?? assert.fail(`Chromium ended during ${method}`)).result;
  }

  try {
    const { targetId } = await send("Target.createTarget", { url: "about:blank" });
    const { sessionId } = await send("Target.attachToTarget", { targetId, flatten: true });
    await use(new Tab((method, params) => send(method, params, sessionId)));
  } finally {
    await send("Browser.close").catch(() => {});
    await exited;
  }
}

class Tab {
  constructor(send) {
    this.send = send;
  }

  async value(expression) {
    const options = { expression, awaitPromise: true, returnByValue: true };
    return (await this.send("Runtime.evaluate", options))?.result.value;
  }

  async until(what, expression) {
    for (const end = Date.now() + patience; Date.now() < end; await sleep(50)) {
      if ((await this.value(expression)) === true) return;
    }
    const shown = await this.value("document.body.innerText");
    assert.fail(`With the signal ${signal}, there's no ${what}. The page shows:\n${shown}`);
  }

  async visit(path) {
    const { errorText } = await this.send("Page.navigate", { url: origin + path });
    assert.ok(!errorText, `With the signal ${signal}, ${path} didn't open: ${errorText}`);
  }

  sees(selector, text) {
    const all = `[...document.querySelectorAll(${JSON.stringify(selector)})]`;
    return this.until(`“${text}”`, `${all}.some(it => it.textContent === ${JSON.stringify(text)})`);
  }

  click(label) {
    const button = `document.querySelector(${JSON.stringify(`[aria-label="${label}"]`)})`;
    return this.until(`“${label}”`, `${button} !== null && (${button}.click(), true)`);
  }
}

try {
  // Only Today is opened at the library, so the other screens have to be fetched unasked.
  await withTab(async (tab) => {
    await tab.visit("/");
    await tab.click("Hand over Gilead to Mabel Okafor");
    await tab.sees(".done cite", "Gilead");
    await tab.until(
      "service worker",
      "navigator.serviceWorker.getRegistration().then(it => it?.active?.state === 'activated')",
    );
  });

  // A weak signal connects, and then never answers.
  signal = "stalled";
  await withTab(async (tab) => {
    await tab.visit("/");
    await tab.sees(".done cite", "Gilead");
  });

  signal = "lost";
  loseSignal();
  await withTab(async (tab) => {
    for (const [path, selector, text] of [
      ["/crates", "h1", "In the van"],
      ["/records?show=readers", "td", "Wen Liu"],
      ["/route", "h1", "The route"],
      ["/load", "h1", "Load the van"],
      ["/", ".done cite", "Gilead"],
    ]) {
      await tab.visit(path);
      await tab.sees(selector, text);
    }

    await tab.until("icon", "document.querySelector('.brand img').naturalWidth > 0");
    await tab.click("Take back Braiding Sweetgrass from Mabel Okafor");
    await tab.sees(".destination h2", "Heron Landing crate");
    await tab.visit("/crates");
    await tab.sees("[aria-label='Heron Landing crate'] .spine", "Braiding Sweetgrass");
  });
} finally {
  loseSignal();
  rmSync(profile, { recursive: true, force: true, maxRetries: 5 });
}
