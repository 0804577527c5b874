#!/usr/bin/env node
// When the browser's graphics restart, every canvas is wiped. The plate has to come back by itself.
import assert from "node:assert/strict";
import { setTimeout as sleep } from "node:timers/promises";
import { play } from "./support/chromium.mjs";

// Nothing is left to move: the film's colors keep still, and the pointer is off the plate.
async function stillPicture(tab) {
  const features = [{ name: "prefers-reduced-motion", value: "reduce" }];
  await tab.send("Emulation.setEmulatedMedia", { features });
  await tab.send("Input.dispatchMouseEvent", { type: "mouseMoved", x: 1, y: 1 });
  await tab.read("document.activeElement.blur()");
  await tab.nextFrame();
  await tab.nextFrame();
  return tab.picture();
}

// Returns two seconds after the graphics are back.
async function restartGraphics(tab) {
  await tab.read(`isBack = false; addEventListener("contextrestored", () => isBack = true, true)`);
  await tab.send("Browser.crashGpuProcess");
  await tab.until("isBack");
  await sleep(2000);
}

async function assertShows(tab, picture, what) {
  assert(await stillPicture(tab) === picture, `The plate doesn't look like ${what}.`);
}

await play({ plate: 27 }, async (tab) => {
  const next = await stillPicture(tab);
  await tab.click('[aria-label="Previous plate"]');
  await tab.mark("B4");
  const withOne = await stillPicture(tab);
  await tab.mark("D9");
  const withBoth = await stillPicture(tab);
  assert.equal(new Set([next, withOne, withBoth]).size, 3);

  await restartGraphics(tab);
  await assertShows(tab, withBoth, "plate 26 with B4 and D9");
  await tab.mark("D9");
  await assertShows(tab, withOne, "plate 26 with B4 alone");
  await tab.click('[aria-label="Next plate"]');
  await assertShows(tab, next, "a new plate 27");
});

await play({ plate: 1 }, async (tab) => {
  await tab.mark("A2 C7 H4");
  await tab.until(`document.querySelector("aside > .primary")`);
  await tab.click("aside > .primary");
  await tab.until(`document.querySelector(".verdict")`);
  const wiped = await stillPicture(tab);
  await restartGraphics(tab);
  await assertShows(tab, wiped, "plate 1 with its paint gone");
});
