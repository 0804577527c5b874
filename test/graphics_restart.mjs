#!/usr/bin/env node
// When the browser's graphics restart, every canvas is wiped. The plate has to come back by itself.
import assert from "node:assert/strict";
import { setTimeout as sleep } from "node:timers/promises";
import { play } from "./support/chromium.mjs";

// Nothing is left to move: the film's colors keep still, and the pointer is off the plate.
async function stillPicture(tab) {
  const features = [{ name: "prefers-reduced-motion", value: "reduce" }];
  await tab.send("Emulation.setEmulatedMedia", { features });
  await tab.send("Input.dispatchMouseEvent", { type: "mouseMoved", x: 1, y: 1 });
  await tab.read("document.activeElement.blur()");
  await tab.nextFrame();
  await tab.nextFrame();
  return tab.picture();
}

// Returns two seconds after the graphics are back.
async function restartGraphics(tab) {
  await tab.read(`isBack = false; addEventListener("contextrestored", () => isBack = true, true)`);
  await tab.send("Browser.crashGpuProcess");
  await tab.until("isBack");
  await sleep(2000);
}

async function assertShows(tab, picture, what) {
  assert(await stillPicture(tab) === picture, `The plate doesn't look like ${what}.`);
}

await play({ plate: 27 }, async (tab) => {
  const next = await stillPicture(tab);
  await tab.click('[aria-label="Previous plate"]');
  await tab.mark("B4");
  const withOne = await stillPicture(tab);
  await tab.mark("D9");
  const withBoth = await stillPicture(tab);
  assert.equal(new Set([next, withOne, withBoth]).size, 3);

  await restartGraphics(tab);
  await assertShows(tab, withBoth, "plate 26 with B4 and D9");
  await tab.mark("D9");
  await assertShows(tab, withOne, "plate 26 with B4 alone");
  await tab.click('[aria-label="Next plate"]');
  await assertShows(tab, next, "a new plate 27");
});

await play({ plate: 1 }, async (tab) => {
  await tab.mark("A2 C7 H4");
  await tab.until(`document.querySelector("aside > .primary")`);
  await tab.click("aside > .primary");
  await tab.until(`document.querySelector(".verdict")`);
  const wiped = await stillPicture(tab);
  await restartGraphics(tab);
  await assertShows(tab, wiped, "plate 1 with its paint gone");
});

// However often it happens, and even if the page has no frames meanwhile. This plate has no head
// start, so its glass is out of use until the peephole is scratched.
await play({ plate: 76 }, async (tab) => {
  await tab.mark("B4");
  const painted = await stillPicture(tab);
  await restartGraphics(tab);
  await assertShows(tab, painted, "plate 76");

  await tab.read(`
    frame = requestAnimationFrame, missed = [];
    requestAnimationFrame = (callback) => missed.push(callback)`);
  await restartGraphics(tab);
  await tab.read("requestAnimationFrame = frame; missed.forEach((callback) => frame(callback))");
  await assertShows(tab, painted, "plate 76, after a restart that it slept through");

  await tab.click("#tool-scratch");
  await tab.clickAt(await tab.spot(4.5, 4.5));
  const scratched = await stillPicture(tab);
  await tab.send("Page.reload");
  await tab.until(`!window.missed && document.querySelector("canvas")`);
  await assertShows(tab, scratched, "it did before the reload");
});

// Each canvas is lost in its own time, so any one that the page draws on may be the last.
await play({ plate: 26 }, async (tab) => {
  await tab.read(`
    pens = new Set(), draw = CanvasRenderingContext2D.prototype.drawImage;
    CanvasRenderingContext2D.prototype.drawImage = function (source, ...place) {
      pens.add(this).add(source.getContext("2d"));
      draw.call(this, source, ...place);
    }`);

  const before = await stillPicture(tab);
  const count = await tab.read("pens.size");
  assert(count > 0);
  for (let index = 0; index < count; index++) {
    await tab.read(`[...pens][${index}].reset(); pens.clear()`);
    await assertShows(tab, before, `it did before canvas ${index} was lost`);
  }
});
