#!/usr/bin/env node
// Restarts Chromium's graphics for real, and expects just what an undisturbed visit shows.
import assert from "node:assert/strict";
import { softwareGpu, withChromium } from "./lib/chromium.mjs";

// The village goes on for a frame without its canvas, and has one more once that's back.
async function restartGraphics(browser, tab) {
  await tab.run(() => {
    window.lost = rig.heard("contextlost");
    window.restored = rig.heard("contextrestored");
  });
  await browser.send("Browser.crashGpuProcess");
  await tab.run(async () => {
    const tooLate = new Promise((_, fail) => {
      setTimeout(() => fail(new Error("Chromium didn't take the canvas and give it back")), 60_000);
    });
    await Promise.race([lost, tooLate]);
    await rig.frame();
    await Promise.race([restored, tooLate]);
    await rig.frame();
  });
}

const look = tab => tab.run(() => ({ story: rig.story(), squares: rig.squares() }));

// A GPU and a CPU smooth the crayon's edges differently, which moves a square by a level or two.
function expectSame(actual, expected) {
  assert.equal(actual.story, expected.story);
  const gap = Math.max(...actual.squares.map((level, at) => Math.abs(level - expected.squares[at])));
  assert.ok(gap < 3, `part of the picture is out by ${gap.toFixed(0)} in 255, at: ${actual.story}`);
}

// Makes the visit twice, and restarts the graphics only the second time.
async function check(title, screen, visit) {
  await withChromium(softwareGpu, async browser => {
    const usual = [];
    const calm = await browser.open("/?seed=1", screen);
    await visit(calm, () => calm.run(() => rig.pass(0.5)), async () => usual.push(await look(calm)));
    await calm.close();
    for (const { squares } of usual) assert.ok(squares.every(level => level > 0), "it's never painted");

    const tab = await browser.open("/?seed=1", screen);
    await visit(tab, () => restartGraphics(browser, tab), async () => {
      expectSame(await look(tab), usual.shift());
    });
  });
  console.log(`passed: ${title}`);
}

const words = (tab, selector) => tab.run(it => rig.words(it), selector);

await check("the picture comes back twice, and Wilf still knocks", {}, async (tab, restart, compare) => {
  await tab.run(() => rig.pass(8));
  await restart();
  await compare();
  await restart();
  await compare();
  await tab.run(() => rig.until("#ribbons", "2 ribbons"));
  assert.equal(await words(tab, "#last-go"), "Wilf knocked it off");
  await compare();
});

await check("a paused picture comes back just as it was", {}, async (tab, restart, compare) => {
  await tab.run(() => rig.pass(8).then(() => rig.press("Pause")));
  const before = await look(tab);
  await restart();
  await compare();
  expectSame(await look(tab), before);
  assert.equal(await words(tab, ".pause"), "Play");
});

const phone = { width: 390, height: 800 };
await check("December comes back on a phone, and January follows", phone, async (tab, restart, compare) => {
  await tab.run(async () => {
    await rig.press("Hurry");
    await rig.until("#date", "December, year 1");
    await rig.press("Hurry");
    await rig.pass(3);
  });
  await restart();
  await compare();
  assert.equal(await words(tab, "#record"), "Record: Grandmother, 96 cm");

  await tab.tapGreen(-205, -120);
  assert.match(await words(tab, ".waiting"), /Dog/);

  // A look at every frame takes in the sunset, the night and the dawn.
  await tab.run(() => rig.press("Hurry"));
  for (let looksInJanuary = 0; looksInJanuary < 2; ) {
    await tab.run(() => rig.frame());
    await compare();
    if (await words(tab, "#date") === "January, year 1") looksInJanuary++;
  }
});
