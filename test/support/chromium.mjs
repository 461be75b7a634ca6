// Drives a real Chromium on the built site, for the little that a page test can't do: killing the
// browser, forcing its colors, and reading the page's whole markup.
import { spawn } from "node:child_process";
import { once } from "node:events";
import { mkdtempSync, rmSync } from "node:fs";
import { readFile } from "node:fs/promises";
import { createServer } from "node:http";
import { tmpdir } from "node:os";
import { extname, join } from "node:path";
import { setTimeout as sleep } from "node:timers/promises";

const contentTypes = { ".html": "text/html", ".js": "text/javascript", ".css": "text/css" };

// Runs `scene` with a function that starts the browser. Each start finds what the last one left on
// the disk.
export async function withBrowser(scene) {
  const server = createServer(serve).listen(0, "127.0.0.1");
  await once(server, "listening");
  const profile = mkdtempSync(join(tmpdir(), "oasis-"));
  const browsers = [];
  try {
    await scene(async () => {
      browsers.push(new Browser(profile, `http://127.0.0.1:${server.address().port}`));
      await browsers.at(-1).attach();
      return browsers.at(-1);
    });
  } finally {
    for (const browser of browsers) await browser.kill();
    server.close();
    rmSync(profile, { recursive: true, force: true, maxRetries: 10 });
  }
}

// /blank is an empty page of the same site, from which its storage can be set up.
async function serve(request, response) {
  const path = request.url === "/" ? "/index.html" : request.url;
  if (path === "/blank") return response.setHeader("content-type", "text/html").end();
  const body = await readFile(join(process.env.SITE, path)).catch(() => null);
  if (!body) return response.writeHead(404).end();
  response.setHeader("content-type", contentTypes[extname(path)] ?? "text/plain").end(body);
}

class Browser {
  #process; #exit; #origin; #session;
  #replies = [];

  constructor(profile, origin) {
    const flags = ["--headless", "--remote-debugging-pipe", `--user-data-dir=${profile}`];
    if (process.getuid() === 0) flags.push("--no-sandbox"); // Chromium has none for root.
    this.#origin = origin;
    this.#process = spawn(process.env.CHROME_PATH || process.env.CHROME || "chromium", flags, {
      detached: true,
      stdio: ["ignore", "ignore", "ignore", "pipe", "pipe"],
    });
    this.#exit = once(this.#process, "exit");
    let unread = "";
    this.#process.stdio[4].setEncoding("utf8").on("error", () => {}).on("data", (text) => {
      const messages = (unread + text).split("\0");
      unread = messages.pop();
      for (const message of messages.map((it) => JSON.parse(it))) this.#replies[message.id]?.(message);
    });
  }

  async send(method, params = {}) {
    const { result, error } = await new Promise((reply) => {
      const id = this.#replies.push(reply) - 1;
      this.#process.stdio[3].write(JSON.stringify({ id, method, params, sessionId: this.#session }) + "\0");
    });
    if (error) throw new Error(`${method}: ${error.message}`);
    return result;
  }

  async attach() {
    const { targetId } = await this.send("Target.createTarget", { url: "about:blank" });
    this.#session = (await this.send("Target.attachToTarget", { targetId, flatten: true })).sessionId;
    await this.send("Page.enable");
  }

  // Calls `code` in the page, and gives its result.
  async run(code, ...values) {
    const expression = `(${code})(...${JSON.stringify(values)})`;
    const { result, exceptionDetails } =
      await this.send("Runtime.evaluate", { expression, awaitPromise: true, returnByValue: true });
    if (exceptionDetails) throw new Error(result.description);
    return result.value;
  }

  // Waits until `code` is true in the page.
  async until(code, ...values) {
    for (const deadline = Date.now() + 15_000; Date.now() < deadline; await sleep(10)) {
      if (await this.run(code, ...values).catch(() => false)) return;
    }
    throw new Error(`Still false after 15 seconds: ${code} ${values}`);
  }

  async visit(path) {
    await this.run(() => (window.isLeaving = true));
    await this.send("Page.navigate", { url: this.#origin + path });
    await this.until(() => !window.isLeaving && document.readyState === "complete");
  }

  // Leaves the site with nothing stored but these texts, in its local storage.
  async replaceStorage(texts) {
    await this.visit("/blank");
    await this.send("Storage.clearDataForOrigin", { origin: this.#origin, storageTypes: "all" });
    await this.run((texts) => void Object.assign(localStorage, texts), texts);
  }

  async openGame() {
    await this.visit("/");
    await this.until(() => document.querySelector("#year") !== null);
  }

  // Presses the button that has this label, once there is one, and lets the page draw.
  async press(label) {
    await this.until(async (label) => {
      const button = [...document.querySelectorAll("button:enabled")]
        .find((it) => (it.ariaLabel ?? it.textContent.trim()) === label);
      button?.click();
      await new Promise(requestAnimationFrame);
      return button !== undefined;
    }, label);
  }

  // The same, for the first button that matches this selector.
  async pressFirst(selector) {
    await this.until((selector) => document.querySelector(`${selector}:enabled`) !== null, selector);
    await this.press(await this.run((selector) => document.querySelector(`${selector}:enabled`).ariaLabel, selector));
  }

  async quit() {
    await this.send("Browser.close");
    await this.#exit;
  }

  // Ends all of its processes at once, with no chance to save.
  async kill() {
    if (this.#process.exitCode === null && this.#process.signalCode === null) {
      process.kill(-this.#process.pid, "SIGKILL");
    }
    await this.#exit;
  }
}
