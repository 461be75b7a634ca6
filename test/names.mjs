#!/usr/bin/env node
// Measures where each character is drawn, beside names that run from right to left.
import assert from "node:assert/strict";
import { readFileSync } from "node:fs";
import { test } from "node:test";
import { withBrowser } from "./support/chromium.mjs";

// This runs in the page. It gives each run of text as a list of its pieces, with where they're drawn.
// A piece is one of these names, or else a single character.
function measure(selector, names) {
  const shows = (character) => !/[\p{C}\s]/u.test(character);
  const runs = new Map();
  const walker = document.createTreeWalker(document.querySelector(selector), NodeFilter.SHOW_TEXT);
  for (let node; (node = walker.nextNode()); ) {
    let block = node.parentElement;
    while (getComputedStyle(block).display === "inline") block = block.parentElement;
    if (!runs.has(block)) runs.set(block, []);
    for (const { 0: text, index } of node.data.matchAll(/./gsu)) {
      const range = new Range();
      range.setStart(node, index);
      range.setEnd(node, index + text.length);
      const { left, right, top, bottom } = range.getBoundingClientRect();
      if (shows(text)) runs.get(block).push({ text, boxes: [{ left, right, top, bottom }] });
    }
  }

  return [...runs.values()].map((pieces) => {
    for (const name of names.map((it) => [...it].filter(shows))) {
      for (let at = 0; at < pieces.length; at++) {
        if (!name.every((character, i) => pieces[at + i]?.text === character)) continue;
        const boxes = pieces.slice(at, at + name.length).flatMap((it) => it.boxes);
        pieces.splice(at, name.length, { text: name.join(""), boxes });
      }
    }

    return pieces;
  });
}

async function leftToRight(browser, selector, names) {
  const runs = await browser.run(measure, selector, names);
  return runs.flat().sort((a, b) => a.boxes[0].left - b.boxes[0].left).map((it) => it.text).join(" ");
}

async function rename(browser, tag, name) {
  for (const label of [tag, "Rename"]) await browser.press(label);
  await browser.run(() => document.querySelector("dialog input").select());
  await browser.send("Input.insertText", { text: name });
  await browser.press("Give the name");
}

test("a pouch and a cross keep their order with Arabic names", () =>
  withBrowser(async (start) => {
    const browser = await start();
    const [him, her] = ["غنامي", "برحي"];
    await browser.openGame();
    await rename(browser, "The Watchman, plot 4", him);
    await rename(browser, "Old Honey, plot 7", her);
    for (const label of ["Begin spring", "Next week", "Gather from plot 4", "Dust plot 7"]) await browser.press(label);
    const pouch = await leftToRight(browser, ".pouches button", [him, "♂2", "pinches"]);
    for (const label of ["Next week", "Next week", "Harvest", "On to winter", "Plant plot 1"]) await browser.press(label);
    const cross = await leftToRight(browser, ".stones b", [him, her]);
    const figures = await leftToRight(browser, ".stones span small", ["♀5", "♂2"]);
    assert.deepEqual([pouch, cross, figures.slice(0, 7)], [`${him} ♂2 · 3 pinches`, `${her} × ${him}`, "♀5 × ♂2"]);
  }));

// Each piece of the page's text that's drawn to the left of the one before it, on the same line.
async function outOfOrder(browser, name) {
  const isBehind = (a, b) => Math.abs(a.bottom - b.bottom) < 6 && b.left < a.left - 0.5;
  return (await browser.run(measure, "main", [name]))
    .filter((pieces) => pieces.slice(1).some((piece, i) =>
      pieces[i].boxes.some((a) => piece.boxes.some((b) => isBehind(a, b)))))
    .map((pieces) => pieces.map((it) => it.text).join(""));
}

// The garden of year 50, moved on to the last year, with this name for every variety that has one.
// Its grown palms all have an offshoot, so that they're offered for planting and for orchards.
function gardenOf(name) {
  const game = JSON.parse(readFileSync("test/support/year-50.json", "utf8"));
  for (const entry of game.book.entries) entry.name &&= name;
  for (const palm of game.grove.plots.filter((it) => it?.times_flowered > 0)) {
    Object.assign(palm, { age: 15, times_flowered: 8, offshoots: 1, offshoots_cut: 0 });
  }

  return JSON.stringify({ ...game, year: 63, earnings: [...game.earnings, ...Array(13).fill(0)] });
}

// A step is a button's label, or its selector if it begins with a dot.
const tour = [
  ["Share out the water", "Plant plot 3", "The valley"],
  [".tag .name", "Chronicle"],
  ["Rename"],
  ["Cancel", "Varieties", "Begin spring", "Next week", "Next week", ".climb.gather", ".climb:not(.gather)"],
  ["Next week", "Harvest"],
  ["Look back"],
];

const oddNames = {
  "Arabic": "غنامي",
  "Hebrew, between a digit and a stop": "2 תמר!",
  "Arabic digits": "٣٤",
  "a script from beyond the first plane": "\u{1e900}\u{1e923}",
  "a right-to-left mark": "Qx\u200f",
  "an override that's left open": "\u202eQx",
  "an isolate that's left open": "Qx\u2067برحي",
  "an isolate that's closed too soon": "Qx\u2069برحي",
  "the end of a paragraph": "Qx\u2029برحي",
  "control characters that end one": "Qx\u001c\u0085برحي",
};

test("no name changes the order of any text around it", () =>
  withBrowser(async (start) => {
    const browser = await start();
    const faults = {};
    for (const [kind, name] of Object.entries(oddNames)) {
      await browser.replaceStorage({ oasis: gardenOf(name) });
      await browser.openGame();
      for (const steps of tour) {
        for (const step of steps) await (step.startsWith(".") ? browser.pressFirst(step) : browser.press(step));
        const [fault] = await outOfOrder(browser, name);
        if (fault) faults[kind] ??= fault;
      }
    }

    assert.deepEqual(faults, {});
  }));
