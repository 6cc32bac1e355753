#!/usr/bin/env node
// A tab that's still catching up with typing in a 48 KB sheet leaves another tab's writing alone.
import assert from "node:assert/strict";
import { setTimeout as sleep } from "node:timers/promises";
import { withChromium } from "./lib/chromium.mjs";

const long = "Head north for 500 m. Turn left and follow the lane for 300 m past the church. Climb to 300 m. "
  .repeat(500);
const ending = "Then walk on past the mill to the inn.";

await withChromium(async openTab => {
  async function begin(text, way) {
    const tab = await openTab();
    await tab.run(`press("New walk")`);
    await tab.waitFor("document.activeElement == field()");
    await tab.call("Input.insertText", { text });
    await tab.run(`enter(chooser(), "${way}")`);
    await tab.settle();
    return tab;
  }

  const other = await begin("Go south for 1 km.", "east");
  const busy = await begin(long, "west");
  const keys = [];
  for (const text of ending) {
    keys.push(busy.call("Input.dispatchKeyEvent", { type: "keyDown", text }));
    await sleep(150);
  }

  await sleep(1000);
  await other.call("Input.insertText", { text: " Turn left at the oak." });
  await Promise.all(keys);

  const sheets = [
    [busy, `${long.slice(0, 38)}…`, long + ending, "west"],
    [other, "Go south for 1 km. Turn left at the oak.", "Go south for 1 km. Turn left at the oak.", "east"],
  ];
  const shown = "[field().value, chooser().value]";
  for (const [tab, , text, way] of sheets) {
    await tab.settle();
    assert.deepEqual(await tab.run(shown), [text, way]);
  }

  await other.load();
  for (const [, title, text, way] of sheets) {
    await other.run(`press("My walks")`);
    await other.run(`press("${title}")`);
    assert.deepEqual(await other.run(shown), [text, way]);
  }
});
