#!/usr/bin/env node
// Whatever a tab does to one sheet, however late, every other sheet stays as it was last left.
// Each kind of change is made in a tab that hasn't yet heard of each kind of change in another.
import assert from "node:assert/strict";
import { withChromium } from "./lib/chromium.mjs";

// For an open sheet that faces south, each has the step that leads up to it, the step that saves,
// and the sheets that it leaves.
const changes = {
  write: title => ["", `enter(field(), "${title}!")`, [[`${title}!`, "south"]]],
  choose: title => ["", `enter(chooser(), "west")`, [[title, "west"]]],
  empty: () => ["", `enter(field(), "")`, []],
  delete: () => [`press("Delete this walk")`, `press("Delete")`, []],
  begin: title => [
    `press("New walk")`,
    `enter(field(), "${title}?")`,
    [[title, "south"], [`${title}?`, ""]],
  ],
};

const kinds = Object.keys(changes);
const pairs = kinds.flatMap(late => kinds.map(early => [late, early]));
const titlesOf = (late, early) => [`Slow ${late}, ${early}`, `Quick ${early}, ${late}`];

async function tryEveryPair(slow, quick, open) {
  const expected = [];
  for (const [late, early] of pairs) {
    const [first, second] = titlesOf(late, early);
    const [beforeLate, lateStep, lateSheets] = changes[late](first);
    const [beforeEarly, earlyStep, earlySheets] = changes[early](second);
    await open(slow, first);
    await open(quick, second);
    await slow.run(beforeLate);
    await quick.run(beforeEarly);
    await slow.runLate(lateStep, async () => {
      await quick.run(earlyStep);
      await quick.settle();
    });
    await slow.settle();
    expected.push(...lateSheets, ...earlySheets);
  }

  await slow.load();
  await slow.run(`press("My walks")`);
  const titles = await slow.run("walks().map(walk => walk.textContent.trim())");
  await slow.run(`press("My walks")`);
  const found = [];
  for (const title of titles) {
    await pick(slow, title);
    found.push(await slow.run("[field().value, chooser().value]"));
  }

  assert.deepEqual(found.map(String).sort(), expected.map(String).sort());
}

async function pick(tab, title) {
  await tab.run(`press("My walks")`);
  await tab.run(`press("${title}")`);
}

// Sheets that are begun now.
await withChromium(async openTab => {
  const [slow, quick] = [await openTab(), await openTab()];
  await tryEveryPair(slow, quick, async (tab, title) => {
    await tab.run(`press("New walk")`);
    await tab.run(`enter(field(), "${title}")`);
    await tab.run(`enter(chooser(), "south")`);
    await tab.settle();
  });
});

// Sheets that were saved all together, under one key.
await withChromium(async openTab => {
  const titles = pairs.flatMap(pair => titlesOf(...pair));
  const shelf = JSON.stringify({
    sheets: Object.fromEntries(titles.map((title, at) => [`id-${at}`, title])),
    starts: Object.fromEntries(titles.map((_, at) => [`id-${at}`, "south"])),
  });
  const slow = await openTab();
  await slow.run(`localStorage.setItem("stet-account/:unsent/sheets", ${JSON.stringify(shelf)})`);
  await slow.load();
  await tryEveryPair(slow, await openTab(), pick);
});

// In one sheet, a late choice costs no words, and late words cost no choice.
await withChromium(async openTab => {
  const slow = await openTab();
  await slow.run(`enter(field(), "Go.")`);
  await slow.settle();
  const quick = await openTab();
  for (const [late, early, expected] of [
    [`enter(chooser(), "south")`, `enter(field(), "Go on.")`, ["Go on.", "south"]],
    [`enter(field(), "Go back.")`, `enter(chooser(), "west")`, ["Go back.", "west"]],
  ]) {
    await slow.runLate(late, () => quick.run(early).then(quick.settle));
    await slow.settle();
    await slow.load();
    assert.deepEqual(await slow.run("[field().value, chooser().value]"), expected);
  }
});
