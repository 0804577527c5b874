#!/usr/bin/env node
// A pinch zooms the page, wherever its fingers land, and costs no peephole.
import assert from "node:assert/strict";
import { play } from "./support/chromium.mjs";

const [onD4, onE5, abovePlate, belowPlate] = [[3.5, 3.5], [4.5, 4.5], [3.5, -1.8], [4.5, 10]];

for (const [places, liftsFirst] of [
  [[onD4, onE5], 0], [[onD4, onE5], 1], [[abovePlate, onE5], 0], [[onD4, belowPlate], 1],
]) {
  await play({ plate: 26, width: 390, height: 664, isPhone: true }, async (tab) => {
    const spots = await Promise.all(places.map(([x, y]) => tab.spot(x, y)));
    const spreadBy = (pixels) => spots.map(({ x, y }, id) => {
      const shift = id === 0 ? -pixels : pixels;
      return { id, x: x + shift, y: y + shift };
    });

    const touch = async (type, touchPoints) => {
      await tab.send("Input.dispatchTouchEvent", { type, touchPoints });
      await tab.nextFrame();
    };

    await tab.nextFrame();
    await touch("touchStart", spreadBy(0).slice(0, 1));
    await touch("touchStart", spreadBy(0));
    for (let pixels = 7; pixels <= 70; pixels += 7) await touch("touchMove", spreadBy(pixels));
    await touch("touchEnd", [spreadBy(70)[liftsFirst]]);
    await touch("touchEnd", []);
    assert.equal(await tab.read(`document.querySelector("#peepholes-left").textContent`), "4");
    await tab.until("visualViewport.scale > 1.2");
  });
}
