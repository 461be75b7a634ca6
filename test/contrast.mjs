#!/usr/bin/env node
// Looks at the page with forced colors, as a high-contrast theme has them.
import assert from "node:assert/strict";
import { readFileSync } from "node:fs";
import { test } from "node:test";
import { withBrowser } from "./support/chromium.mjs";
import { readMarks, readTexts, setColors } from "./support/pixels.mjs";

// The garden of year 5, but with Old Honey blooming late, so that it has a palm of each timing.
const garden = JSON.parse(readFileSync("test/support/year-5.json", "utf8"), (_, it) =>
  it?.number === 1 && it.nature ? { ...it, nature: { ...it.nature, timing: "late" } } : it);

const setWidth = (browser, width) =>
  browser.send("Emulation.setDeviceMetricsOverride", { width, height: 1400, deviceScaleFactor: 2, mobile: false });

async function openIn(theme, start) {
  const browser = await start();
  await setWidth(browser, 1280);
  await setColors(browser, theme);
  await browser.replaceStorage({ oasis: JSON.stringify(garden) });
  await browser.openGame();
  return browser;
}

// This runs in the page, with ordinary colors. It labels each row of marks, which are elements with
// nothing in them but a color, and gives how each mark looks.
function findMarks() {
  const isMark = (it) => it instanceof HTMLElement && it.matches(":empty:not(input)") &&
    it.checkVisibility() && getComputedStyle(it).backgroundColor !== "rgba(0, 0, 0, 0)";
  const scope = document.querySelector("dialog") ?? document.querySelector("main");
  const rows = [...scope.querySelectorAll("*")].filter((it) => it.children.length > 1 && [...it.children].every(isMark));
  for (const it of document.querySelectorAll("[data-marks]")) delete it.dataset.marks;
  return rows.map((row) => {
    row.dataset.marks = "";
    const looks = [...row.children].map((it) => getComputedStyle(it)).map((it) => it.backgroundColor + it.outlineStyle);
    return { name: row.className || row.parentElement.className, looks };
  });
}

// Whatever can't be made out in this theme, of all the page's text and marks. A disabled button is
// meant to be faint.
async function faultsIn(theme, browser) {
  await setColors(browser, "ordinary");
  const rows = await browser.run(findMarks);
  await setColors(browser, theme);
  const texts = await readTexts(browser, "main :not(:disabled, :disabled *)");
  const faults = texts.filter((it) => !it.isClear).map((it) => it.text);
  for (const [i, read] of (await readMarks(browser, "[data-marks]")).entries()) {
    const { name, looks } = rows[i];
    const shapes = read.match(/\[.\]|./g);
    const areMixedUp = shapes.some((shape, at) => looks[shapes.indexOf(shape)] !== looks[at]);
    if (read.includes("_") || areMixedUp) faults.push(`the marks of ${name}`);
  }

  return faults;
}

// Leaves the pointer over the selected row of the blooms, as a click on it would.
async function pointAtSelectedRow(browser) {
  const box = await browser.run(() => document.querySelector(".blooms [aria-pressed=true]")?.getBoundingClientRect().toJSON());
  await browser.send("Input.dispatchMouseEvent", { type: "mouseMoved", x: (box?.x ?? 0) + 5, y: (box?.y ?? 0) + 5 });
}

const tour = [
  ["Seedling 6, plot 1"],
  ["Plant plot 5", "The valley"],
  ["Water plot 3", "The Watchman, plot 4", "Chronicle"],
  ["How to play"],
  ["Back to the garden", "Varieties", "Begin spring"],
  ["Leave it nameless", "Next week", "Gather from plot 13", "Gather from plot 4", "Amber Secret, plot 2"],
  ["Dust plot 2", "The Watchman, plot 4"],
  ["Next week", "Next week", "Harvest"],
];

for (const theme of ["light", "dark"]) {
  test(`no text or mark of any season is lost in a ${theme} theme`, () =>
    withBrowser(async (start) => {
      const browser = await openIn(theme, start);
      const faults = new Set();
      for (const labels of tour) {
        for (const label of labels) await browser.press(label);
        await pointAtSelectedRow(browser);
        for (const fault of await faultsIn(theme, browser)) faults.add(fault);
      }

      assert.deepEqual([...faults], []);
    }));

  test(`the weeks, sweetness, growth and years can be read in a ${theme} theme`, () =>
    withBrowser(async (start) => {
      const browser = await openIn(theme, start);
      for (const label of ["Begin spring", "Leave it nameless", "Old Honey, plot 7"]) await browser.press(label);
      assert.deepEqual({
        weeks: await readMarks(browser, ".weeks"),
        sweetness: await readMarks(browser, ".records .pips"),
        growth: await readMarks(browser, "[data-tag='1'] .growth"),
        years: await readMarks(browser, ".lifetimes div div"),
        tag: await readTexts(browser, ".tag.selected b"),
      }, {
        weeks: ["[#]#oo", "[o]##o", "[#]#oo", "[o]o##"],
        sweetness: ["#####oo", "####ooo", "##ooooo"],
        growth: ["####ooo"],
        years: ["#####" + "o".repeat(16), "o".repeat(21), "o".repeat(21)],
        tag: [{ text: "♀5", isClear: true }],
      });

      await setWidth(browser, 360);
      assert.deepEqual(await readMarks(browser, "[data-tag='1'] .growth, .lifetimes .current div"), [
        "#####" + "o".repeat(16), "####ooo",
      ]);
    }));
}
