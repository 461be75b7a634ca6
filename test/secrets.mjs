#!/usr/bin/env node
// Opens games that differ only in their hidden seedlings, and compares every element, attribute and
// text of their pages.
import assert from "node:assert/strict";
import { readFileSync } from "node:fs";
import { test } from "node:test";
import { withBrowser } from "./support/chromium.mjs";

// Between them, these have both ends of every trait.
const marvel = { sex: "female", sweetness: 7, bounty: 6, timing: "early", hue: "black", is_hardy: false };
const dud = { sex: "male", sweetness: 1, bounty: 2, timing: "late", hue: "gold", is_hardy: true };

const savedGame = (year) => JSON.parse(readFileSync(`test/support/year-${year}.json`, "utf8"));
const isHidden = (palm) => palm?.is_known === false;

// This runs in the page. The data table's ids are random, so they're left out.
async function settledMarkup() {
  let before;
  while (before !== document.documentElement.outerHTML) {
    before = document.documentElement.outerHTML;
    for (let frame = 0; frame < 2; frame++) await new Promise(requestAnimationFrame);
  }

  return before.replace(/[\da-f]{8}(-[\da-f]{4}){3}-[\da-f]{12}/g, "");
}

// Gives the page's markup as it opens, and after each of these buttons has been pressed.
async function markupOf(browser, game, traits, labels) {
  const save = structuredClone(game);
  for (const palm of save.grove.plots.filter(isHidden)) Object.assign(palm.variety.nature, traits);
  await browser.replaceStorage({ oasis: JSON.stringify(save) });
  await browser.openGame();
  const markup = () => browser.run(settledMarkup);
  const pages = [await markup()];
  assert.ok(pages[0].includes(`Year ${game.year} of`) && !pages[0].includes('id="unread"'));
  for (const label of labels) {
    await browser.press(label);
    pages.push(await markup());
  }

  return pages.flatMap((page) => page.split("<"));
}

// Each seedling's card is opened, and then the `labels` are pressed.
async function expectAlike(browser, game, [one, other], labels = []) {
  const cards = game.grove.plots.flatMap((palm, plot) =>
    isHidden(palm) ? [`Seedling ${palm.variety.number}, plot ${plot + 1}`] : []);
  assert.ok(cards.length > 0);
  const expected = await markupOf(browser, game, one, [...cards, ...labels]);
  const found = await markupOf(browser, game, other, [...cards, ...labels]);
  assert.deepEqual(found.filter((part, i) => part !== expected[i]).slice(0, 3), []);
  assert.equal(found.length, expected.length);
}

const restOfYear = ["Next week", "Next week", "Harvest", "On to winter"];
const records = ["The valley", "Chronicle"];

test("the first winter is the same with male seedlings as with female", () =>
  withBrowser(async (start) => {
    await expectAlike(await start(), savedGame(1), [{ sex: "male" }, { sex: "female" }], records);
  }));

test("no season shows what a seedling is, in a young garden or an old one", () =>
  withBrowser(async (start) => {
    const browser = await start();
    const year = ["Water plot 1", "Begin spring", "Next week", ...restOfYear];
    await expectAlike(browser, savedGame(1), [marvel, dud], [...records, ...year]);
    await expectAlike(browser, savedGame(30), [marvel, dud], [...records, ...restOfYear]);
  }));

test("no orchard, founded or sending an offshoot home, shows what a seedling is", () =>
  withBrowser(async (start) => {
    await expectAlike(await start(), savedGame(50), [marvel, dud], [
      "The valley", "Violet Lantern, plot 9", "Found an orchard at Tamarisk",
      "Plant plot 3", "Send Raven Drop home from Long Market, for 140 silver",
    ]);
  }));

test("sharing out too little water doesn't show what a seedling is", () =>
  withBrowser(async (start) => {
    const game = savedGame(31);
    game.works.channels = 2;
    // The seedling would flower this spring, so a sweet male might be taken for one of the two.
    Object.assign(game.grove.plots.find(isHidden), { age: 7, years_to_go: 0 });
    await expectAlike(await start(), game, [{ ...marvel, sex: "male" }, { ...dud, sex: "female" }], [
      "Share out the water",
    ]);
  }));

test("no plot shows what its seedling is", () =>
  withBrowser(async (start) => {
    const browser = await start();
    const game = savedGame(5);
    const tried = new Set();
    while (tried.size < game.grove.plots.length) {
      await expectAlike(browser, game, [marvel, dud]);
      game.grove.plots.forEach((palm, plot) => isHidden(palm) && tried.add(plot));
      game.grove.plots.unshift(game.grove.plots.pop());
    }
  }));
