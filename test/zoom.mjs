#!/usr/bin/env node
// Two fingers zoom or scroll the page, wherever they land, and cost no peephole.
import assert from "node:assert/strict";
import { setTimeout as sleep } from "node:timers/promises";
import { play } from "./support/chromium.mjs";

const phone = { plate: 26, width: 390, height: 664, isPhone: true };
const [onD4, onE5, abovePlate, belowPlate] = [[3.5, 3.5], [4.5, 4.5], [3.5, -1.8], [4.5, 10]];
const [onC8, onF8] = [[2.5, 7.5], [5.5, 7.5]];

// Each finger's slide is in pixels, across and down.
const apart = [[-70, -70], [70, 70]];
const upward = [[0, -120], [0, -120]];

async function slideFingers(tab, places, slides, liftsFirst = 0) {
  const spots = await Promise.all(places.map(([x, y]) => tab.spot(x, y)));
  const fingersAt = (tenths) => spots.map(({ x, y }, id) => {
    const [across, down] = slides[id];
    return { id, x: x + across * tenths / 10, y: y + down * tenths / 10 };
  });

  await tab.nextFrame();
  await tab.touch("touchStart", fingersAt(0).slice(0, 1));
  await tab.touch("touchStart", fingersAt(0));
  for (let tenths = 1; tenths <= 10; tenths++) await tab.touch("touchMove", fingersAt(tenths));
  await tab.touch("touchEnd", [fingersAt(10)[liftsFirst]]);
  await tab.touch("touchEnd", []);
}

for (const [places, liftsFirst] of [
  [[onD4, onE5], 0], [[onD4, onE5], 1], [[abovePlate, onE5], 0], [[onD4, belowPlate], 1],
]) {
  await play(phone, async (tab) => {
    await slideFingers(tab, places, apart, liftsFirst);
    assert.equal(await tab.text("#peepholes-left"), "4");
    await tab.until("visualViewport.scale > 1.2");
  });
}

// After a scroll and a zoom, one finger scratches the square that shows under it.
await play(phone, async (tab) => {
  await slideFingers(tab, [onC8, onF8], upward);
  await tab.until("scrollY > 0");
  assert.equal(await tab.text("#peepholes-left"), "4");

  await slideFingers(tab, [onD4, onE5], apart);
  await tab.until("visualViewport.scale > 1.2");
  await sleep(1000);
  const { x, y } = await tab.spot(4.5, 3.5);
  const [left, top] = await tab.read("[visualViewport.offsetLeft, visualViewport.offsetTop]");
  await tab.touch("touchStart", [{ id: 0, x: x - left, y: y - top }]);
  await tab.touch("touchEnd", []);
  assert.match(await tab.text("#on-plate"), /Square E4 to F5 shows a wall\. Ringed: G2 and I8\.$/);
  assert.equal(await tab.text("#peepholes-left"), "3");
});
