#!/usr/bin/env node
// The pointer is a hand over anyone who can be sent, and the usual arrow over the grass.
import assert from "node:assert/strict";
import { withChromium } from "./lib/chromium.mjs";

async function cursorAt(tab, across, up) {
  await tab.pointAtGreen(across, up);
  return tab.run(async () => {
    await rig.frame();
    return getComputedStyle(document.querySelector("canvas")).cursor;
  });
}

await withChromium([], async browser => {
  const tab = await browser.open("/?seed=1");
  await tab.run(() => rig.press("Pause"));
  assert.equal(await cursorAt(tab, -555, 130), "pointer");
  assert.equal(await cursorAt(tab, 0, -60), "auto");
  console.log("passed: the pointer is a hand over the postman, and an arrow over the grass");
});
