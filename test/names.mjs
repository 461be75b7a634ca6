#!/usr/bin/env node
// Measures where each character is drawn, beside names that run from right to left.
import assert from "node:assert/strict";
import { test } from "node:test";
import { withBrowser } from "./support/chromium.mjs";

// This runs in the page. It gives each run of text as a list of its pieces, with where they're drawn.
// A piece is one of these names, or else a single character.
function measure(selector, names) {
  const shows = (character) => !/[\p{C}\s]/u.test(character);
  const runs = new Map();
  const walker = document.createTreeWalker(document.querySelector(selector), NodeFilter.SHOW_TEXT);
  for (let node; (node = walker.nextNode()); ) {
    let block = node.parentElement;
    while (getComputedStyle(block).display === "inline") block = block.parentElement;
    if (!runs.has(block)) runs.set(block, []);
    for (const { 0: text, index } of node.data.matchAll(/./gsu)) {
      const range = new Range();
      range.setStart(node, index);
      range.setEnd(node, index + text.length);
      const { left, right, top, bottom } = range.getBoundingClientRect();
      if (shows(text)) runs.get(block).push({ text, boxes: [{ left, right, top, bottom }] });
    }
  }

  return [...runs.values()].map((pieces) => {
    for (const name of names.map((it) => [...it].filter(shows))) {
      for (let at = 0; at < pieces.length; at++) {
        if (!name.every((character, i) => pieces[at + i]?.text === character)) continue;
        const boxes = pieces.slice(at, at + name.length).flatMap((it) => it.boxes);
        pieces.splice(at, name.length, { text: name.join(""), boxes });
      }
    }

    return pieces;
  });
}

async function leftToRight(browser, selector, names) {
  const runs = await browser.run(measure, selector, names);
  return runs.flat().sort((a, b) => a.boxes[0].left - b.boxes[0].left).map((it) => it.text).join(" ");
}

async function rename(browser, tag, name) {
  for (const label of [tag, "Rename"]) await browser.press(label);
  await browser.run(() => document.querySelector("dialog input").select());
  await browser.send("Input.insertText", { text: name });
  await browser.press("Give the name");
}

test("a pouch and a cross keep their order with Arabic names", () =>
  withBrowser(async (start) => {
    const browser = await start();
    const [him, her] = ["غنامي", "برحي"];
    await browser.openGame();
    await rename(browser, "The Watchman, plot 4", him);
    await rename(browser, "Old Honey, plot 7", her);
    for (const label of ["Begin spring", "Next week", "Gather from plot 4", "Dust plot 7"]) await browser.press(label);
    const pouch = await leftToRight(browser, ".pouches button", [him, "♂2", "pinches"]);
    for (const label of ["Next week", "Next week", "Harvest", "On to winter", "Plant plot 1"]) await browser.press(label);
    const cross = await leftToRight(browser, ".stones b", [him, her]);
    const figures = await leftToRight(browser, ".stones span small", ["♀5", "♂2"]);
    assert.deepEqual([pouch, cross, figures.slice(0, 7)], [`${him} ♂2 · 3 pinches`, `${her} × ${him}`, "♀5 × ♂2"]);
  }));
