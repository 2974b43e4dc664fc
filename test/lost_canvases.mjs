#!/usr/bin/env node
// Whenever the browser can draw, the page shows just what it would have if no canvas had ever been
// lost, pixel for pixel and word for word.
import assert from "node:assert/strict";
import { withChromium } from "./lib/chromium.mjs";

const screens = [
  { width: 1280, height: 800 },
  { width: 390, height: 800 },
  { width: 1440, height: 900, density: 2 },
  { width: 568, height: 320 },
];
const tiny = screens[3];

// Makes the visit twice, and lets it take canvases away only the second time.
async function check(browser, title, address, screen, visit) {
  const visits = [];
  for (const isCalm of [true, false]) {
    const tab = await browser.open(address, { ...screen, scripts: ["lose_canvases.js"] });
    const seen = [];
    await visit(tab, {
      take: choice => isCalm || tab.run(it => thief.take(it), choice),
      giveBack: choice => isCalm || tab.run(it => thief.giveBack(it), choice),
      look: async seconds => seen.push(await tab.run(async it => {
        await rig.frame(it);
        return { story: rig.story(), pixels: await rig.digest() };
      }, seconds)),
    });
    await tab.close();
    visits.push(seen);
  }

  const [usual, disturbed] = visits;
  assert.ok(new Set(usual.map(it => it.pixels)).size > 1, "the picture never changes");
  usual.forEach((expected, at) => {
    assert.deepEqual(disturbed[at], expected, `${title}: look ${at} differs, at: ${expected.story}`);
  });
  console.log(`passed: ${title}`);
}

// Early in a hurried dawn, both months' land and all three skies show through one another.
async function loseEachAtDawn(tab, { take, giveBack, look }) {
  const oneTick = 1 / 240;
  await tab.run(async () => {
    await rig.press("Hurry");
    await rig.pass(2.5);
    await rig.until("#date", "July, year 1", 1 / 60);
  });
  for (let age = 0; age < 12; age++) {
    await take(age);
    await giveBack(age);
    await look(oneTick);
  }

  await take("all");
  await giveBack("all");
  for (let i = 0; i < 5; i++) await look(10 * oneTick);
}

// A canvas may come back before the next frame, as it does in a hidden tab, or days later.
function drawnVisit(seed) {
  return async (tab, { take, giveBack, look }) => {
    let state = seed * 7919;
    const pick = choices => choices[(state = state * 48271 % 0x7fffffff) % choices.length];
    const meddle = () => pick([
      () => tab.run(() => rig.press("Hurry")),
      () => tab.run(() => rig.press("Hurry")),
      () => tab.run(() => document.querySelector(".pause").click()),
      () => tab.run(it => rig.press(it), pick(["Dog", "Postman", "Grandmother"])),
      () => tab.resize(pick(screens)),
      () => {},
    ])();

    for (let loss = 0; loss < 8; loss++) {
      await meddle();
      await look(0.25);
      await take(pick(["all", "all", "shown", "hidden"]));
      await meddle();
      for (let frames = pick([0, 0, 1, 4, 28]); frames > 0; frames--) await tab.run(() => rig.frame());
      await giveBack(pick(["all", "shown"]));
      await look(0.25);
      await giveBack("all");
    }
  };
}

await withChromium([], async browser => {
  await check(browser, "each canvas by itself, at dawn", "/?seed=1", tiny, loseEachAtDawn);
  for (const [at, screen] of screens.entries()) {
    const seed = at + 1;
    await check(browser, `drawn losses for seed ${seed}`, `/?seed=${seed}`, screen, drawnVisit(seed));
  }

  const tab = await browser.open("/?seed=1", tiny);
  const [before, after] = await tab.run(async () => {
    delete CanvasRenderingContext2D.prototype.isContextLost;
    return [await rig.digest(), await rig.pass(1).then(rig.digest)];
  });
  assert.notEqual(after, before);
  console.log("passed: a browser that never says if a canvas is lost is still painted");
});
