#!/usr/bin/env node
// On a short laptop screen, the look-alikes' buttons bring a scroll bar. The plate mustn't shift.
import assert from "node:assert/strict";
import { play } from "./support/chromium.mjs";

const hasScrollBar = "document.documentElement.clientWidth < innerWidth";
const overflows = "document.documentElement.scrollHeight > innerHeight";

await play({ plate: 26, width: 1366, height: 650 }, async (tab) => {
  const before = await tab.box("canvas");
  assert(!await tab.read(overflows));
  await tab.mark("B4 D9 G2 I8");
  await tab.until(`document.querySelector("#show-another") && ${overflows} && ${hasScrollBar}`);
  assert.deepEqual(await tab.box("canvas"), before);
});
