#!/usr/bin/env node
// Looks at the page with forced colors, as a high-contrast theme has them.
import assert from "node:assert/strict";
import { readFileSync } from "node:fs";
import { test } from "node:test";
import { withBrowser } from "./support/chromium.mjs";
import { readMarks, readTexts, setColors } from "./support/pixels.mjs";

// The garden of year 5, but with Old Honey blooming late, so that it has a palm of each timing.
const garden = JSON.parse(readFileSync("test/support/year-5.json", "utf8"), (_, it) =>
  it?.number === 1 && it.nature ? { ...it, nature: { ...it.nature, timing: "late" } } : it);

async function openIn(theme, start) {
  const browser = await start();
  await browser.send("Emulation.setDeviceMetricsOverride", {
    width: 1280, height: 1400, deviceScaleFactor: 2, mobile: false,
  });
  await setColors(browser, theme);
  await browser.replaceStorage({ oasis: JSON.stringify(garden) });
  await browser.openGame();
  return browser;
}

for (const theme of ["light", "dark"]) {
  test(`the weeks, sweetness, growth and years can be read in a ${theme} theme`, () =>
    withBrowser(async (start) => {
      const browser = await openIn(theme, start);
      for (const label of ["Begin spring", "Leave it nameless", "Old Honey, plot 7"]) await browser.press(label);
      assert.deepEqual({
        weeks: await readMarks(browser, ".weeks"),
        sweetness: await readMarks(browser, ".records .pips"),
        growth: await readMarks(browser, "[data-tag='1'] .growth"),
        years: await readMarks(browser, ".lifetimes div div"),
        tag: await readTexts(browser, ".tag.selected b"),
      }, {
        weeks: ["[#]#oo", "[o]##o", "[#]#oo", "[o]o##"],
        sweetness: ["#####oo", "####ooo", "##ooooo"],
        growth: ["####ooo"],
        years: ["#####" + "o".repeat(16), "o".repeat(21), "o".repeat(21)],
        tag: [{ text: "♀5", isClear: true }],
      });
    }));
}
