#!/usr/bin/env node
// Kills the browser two seconds after a move, and looks at what the page comes back with.
import assert from "node:assert/strict";
import { readFileSync } from "node:fs";
import { setTimeout as sleep } from "node:timers/promises";
import { withBrowser } from "./support/chromium.mjs";

const year5 = readFileSync("test/support/year-5.json", "utf8");

// The year, the silver and the renown, the season's work, and each palm's tag.
function garden() {
  const parts = document.querySelectorAll("#year, #silver, #renown, aside h2, #water, #climbs, .tag");
  return [...parts].map((it) => `${it.dataset.tag ?? ""} ${it.textContent}`).join("\n");
}

// Starts a browser whose disk has the garden of year 5, as the first release of the page saved it.
async function startInYear5(start) {
  const first = await start();
  await first.visit("/blank");
  await first.run((save) => localStorage.setItem("oasis", save), year5);
  await first.quit();
  const browser = await start();
  await browser.openGame();
  assert.match(await browser.run(garden), /Year 5 of/);
  return browser;
}

async function playYear(browser) {
  await browser.press("Begin spring");
  while (await browser.run(() => document.querySelector("dialog") !== null)) {
    await browser.press("Give the name");
  }

  for (const next of ["Next week", "Next week", "Next week", "Harvest"]) {
    const climb = () => browser.run(() => document.querySelector(".climb:enabled")?.ariaLabel);
    for (let label; (label = await climb()); ) await browser.press(label);
    await browser.press(next);
  }

  await browser.press("On to winter");
}

// Gives the browser that has been started in this one's place.
async function expectToOutlastKill(browser, start) {
  const left = await browser.run(garden);
  await sleep(2000);
  await browser.kill();
  const next = await start();
  await next.openGame();
  await next.until(`(left) => (${garden})() === left`, left).catch(() => {});
  assert.equal(await next.run(garden), left);
  return next;
}

await withBrowser(async (start) => {
  const browser = await startInYear5(start);
  for (let year = 5; year < 9; year++) await playYear(browser);
  const left = await browser.run(garden);
  assert.match(left, /Year 9 of/);
  assert.doesNotMatch(left, /No\. \d|Seedling/);
  await expectToOutlastKill(browser, start);
});
