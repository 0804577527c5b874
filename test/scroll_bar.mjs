#!/usr/bin/env node
// On a short laptop screen, the look-alikes' buttons bring a scroll bar. The plate mustn't shift.
import assert from "node:assert/strict";
import { play } from "./support/chromium.mjs";

const hasScrollBar = "document.documentElement.clientWidth < innerWidth";
const overflows = "document.documentElement.scrollHeight > innerHeight";
const overflowsSideways = "document.body.scrollWidth > document.documentElement.clientWidth";

await play({ plate: 26, width: 1366, height: 650 }, async (tab) => {
  const before = await tab.box("canvas");
  assert(!await tab.read(overflows));
  await tab.mark("B4 D9 G2 I8");
  await tab.until(`document.querySelector("#show-another") && ${overflows} && ${hasScrollBar}`);
  assert.deepEqual(await tab.box("canvas"), before);
});

// Whatever hides the scroll bar or brings it, the plate keeps its place and size. In the narrower
// windows, its size goes by their width.
for (const [width, height] of [[1366, 650], [1280, 500], [900, 640], [400, 760], [700, 380]]) {
  await play({ plate: 26, width, height }, async (tab) => {
    const before = await tab.box("canvas");
    for (const step of [
      () => tab.mark("B4 D9 G2 I8"),
      () => tab.until(`document.querySelector("#show-another")`),
      () => tab.read(`document.querySelector("#show-another").click()`),
      () => tab.click('[aria-label="How to play"]'),
      () => tab.click('[aria-label="Close"]'),
      () => tab.until(`!document.querySelector("dialog")`),
      () => tab.mark("I8"),
    ]) {
      await step();
      await tab.nextFrame();
      assert.deepEqual(await tab.box("canvas"), before, `at ${width} by ${height}, after ${step}`);
    }

    assert(!await tab.read(overflowsSideways));
  });
}

// The press comes before the page has been told of the scroll.
await play({ plate: 26, width: 1366, height: 650 }, async (tab) => {
  await tab.mark("B4 D9 G2 I8");
  await tab.until(`document.querySelector("#show-another")`);
  await tab.read(`addEventListener("scroll", (it) => it.stopImmediatePropagation(), true)`);
  await tab.read("scrollTo(0, 999)");
  const before = await tab.box("canvas");
  await tab.clickAt(await tab.spot(8, 7));
  await tab.until(`!document.querySelector("#show-another")`);
  assert.deepEqual(await tab.box("canvas"), before);
});
