#!/usr/bin/env node
// Kills the browser two seconds after a move, and looks at what the page comes back with.
import assert from "node:assert/strict";
import { readFileSync } from "node:fs";
import { describe, test } from "node:test";
import { setTimeout as sleep } from "node:timers/promises";
import { withBrowser } from "./support/chromium.mjs";

const year5 = readFileSync("test/support/year-5.json", "utf8");

// The year, the silver and the renown, the season's work, and each palm's tag.
function garden() {
  const parts = document.querySelectorAll("#year, #silver, #renown, aside h2, #water, #climbs, .tag");
  return [...parts].map((it) => `${it.dataset.tag ?? ""} ${it.textContent}`).join("\n");
}

// Starts a browser whose disk has the garden of year 5, as the first release of the page saved it.
async function startInYear5(start) {
  const first = await start();
  await first.replaceStorage({ oasis: year5 });
  await first.quit();
  const browser = await start();
  await browser.openGame();
  assert.match(await browser.run(garden), /Year 5 of/);
  return browser;
}

async function playYear(browser) {
  await browser.press("Begin spring");
  while (await browser.run(() => document.querySelector("dialog") !== null)) {
    await browser.press("Give the name");
  }

  for (const next of ["Next week", "Next week", "Next week", "Harvest"]) {
    const climb = () => browser.run(() => document.querySelector(".climb:enabled")?.ariaLabel);
    for (let label; (label = await climb()); ) await browser.press(label);
    await browser.press(next);
  }

  await browser.press("On to winter");
}

// Gives the browser that has been started in this one's place. `onOpening` is run as its page loads.
async function expectToOutlastKill(browser, start, onOpening = () => {}) {
  const left = await browser.run(garden);
  await sleep(2000);
  await browser.kill();
  const next = await start();
  await next.send("Page.addScriptToEvaluateOnNewDocument", { source: `(${onOpening})()` });
  await next.openGame();
  await next.until(`(left) => (${garden})() === left`, left).catch(() => {});
  await sleep(500); // It has to stay, too.
  assert.equal(await next.run(garden), left);
  return next;
}

function scene(title, steps) {
  test(title, () => withBrowser(steps));
}

describe("a killed browser", { concurrency: 3 }, () => {
  scene("keeps four years, and the names that were given in them", async (start) => {
    const browser = await startInYear5(start);
    for (let year = 5; year < 9; year++) await playYear(browser);
    const left = await browser.run(garden);
    assert.match(left, /Year 9 of/);
    assert.doesNotMatch(left, /No\. \d|Seedling/);
    await expectToOutlastKill(browser, start);
  });

  // The page saves in these three ways. Each is the last thing done before a kill of its own.
  scene("keeps a move, an Undo and a new garden, one kill after another", async (start) => {
    let browser = await startInYear5(start);
    for (const labels of [
      ["Water plot 1"],
      ["Water plot 3", "Water plot 4", "Undo"],
      ["New garden", "Begin again"],
    ]) {
      const before = await browser.run(garden);
      for (const label of labels) await browser.press(label);
      await browser.until(`(before) => (${garden})() !== before`, before);
      browser = await expectToOutlastKill(browser, start);
    }
  });

  scene("keeps a first garden, with nothing saved before it", async (start) => {
    const browser = await start();
    await browser.openGame();
    await playYear(browser);
    await expectToOutlastKill(browser, start);
  });

  scene("isn't set back by a move that's made the instant that the page opens", async (start) => {
    const browser = await startInYear5(start);
    await playYear(browser);
    await expectToOutlastKill(browser, start, () => {
      const watcher = new MutationObserver(() => {
        if (!document.querySelector("#year")) return;
        watcher.disconnect();
        if (document.querySelector("#year").textContent.startsWith("Year 5 ")) {
          document.querySelector("aside .primary").click();
        }
      });
      watcher.observe(document, { subtree: true, childList: true });
    });
  });
});
