#!/usr/bin/env node
// With a device's high-contrast colors, a button that's on has to show it by more than its color.
import assert from "node:assert/strict";
import { withChromium } from "./lib/chromium.mjs";

async function openForced(browser, scheme, screen = {}) {
  const tab = await browser.open("/?seed=1", screen);
  await tab.send("Emulation.setEmulatedMedia", {
    features: [
      { name: "forced-colors", value: "active" },
      { name: "prefers-color-scheme", value: scheme },
    ],
  });
  return tab;
}

// Measures a button in a screenshot. `ring` is how much of a row just outside its edge is inked,
// from 0 to 1, `fill` is its brightness beside the label, and `isLegible` is about all of its words.
async function lookAt(tab, label) {
  await tab.run(() => document.getAnimations().forEach(animation => animation.finish()));
  const { data } = await tab.send("Page.captureScreenshot", { optimizeForSpeed: true });
  return tab.run(async (label, screenshot) => {
    const image = await createImageBitmap(new Blob([Uint8Array.fromBase64(screenshot)]));
    const pen = new OffscreenCanvas(image.width, image.height).getContext("2d");
    pen.drawImage(image, 0, 0);
    const brightnessAlong = (left, y, width) => {
      const { data } = pen.getImageData(Math.round(left), Math.round(y), Math.round(width), 1);
      return Array.from({ length: data.length / 4 }, (_, i) => {
        return 0.21 * data[4 * i] + 0.72 * data[4 * i + 1] + 0.07 * data[4 * i + 2];
      });
    };

    const box = rig.button(label).getBoundingClientRect(), [page] = brightnessAlong(0, box.top, 1);
    const outside = brightnessAlong(box.left, box.bottom + 1, box.width);
    const texts = document.createTreeWalker(rig.button(label), NodeFilter.SHOW_TEXT), contrasts = [];
    while (texts.nextNode()) {
      const range = new Range();
      range.selectNode(texts.currentNode);
      const { left, top, width, height } = range.getBoundingClientRect();
      if (width === 0) continue;
      const levels = brightnessAlong(left, top + height / 2, width);
      contrasts.push(Math.max(...levels) - Math.min(...levels));
    }

    return {
      isLegible: contrasts.length > 0 && contrasts.every(it => it > 110),
      ring: outside.filter(it => Math.abs(it - page) > 128).length / outside.length,
      fill: brightnessAlong(box.left + 5, box.top + box.height / 2, 1)[0],
    };
  }, label, data);
}

const buttons = tab => tab.run(() => [...document.querySelectorAll("button")].map(it => ({
  label: it.textContent,
  isEnabled: !it.disabled,
  isOn: it.matches(".waiting, [aria-pressed=true]"),
  place: JSON.stringify(it.getBoundingClientRect()),
})));

// Presses every button in turn, once the postman's has a scheme on it.
async function checkEveryButton(browser, scheme, screen) {
  const tab = await openForced(browser, scheme, screen);
  await tab.run(() => rig.press("Postman").then(() => rig.until(".scheme", "scheme")));
  const atFirst = (await buttons(tab)).filter(it => it.isEnabled), seenOn = new Set();
  for (const { label } of atFirst) {
    for (const step of ["before", "after"]) {
      if (step === "after") await tab.run(it => rig.press(it), label);
      const all = (await buttons(tab)).filter(it => it.isEnabled);
      const now = all[atFirst.findIndex(it => it.label === label)];
      const { ring, isLegible } = await lookAt(tab, now.label);
      const what = `in ${scheme} colors, "${label}" ${step} it's pressed`;
      assert.ok(now.isOn ? ring > 0.4 : ring === 0, `${what} doesn't show whether it's on`);
      assert.ok(isLegible, `${what} can't be read`);
      assert.deepEqual(all.map(it => it.place), atFirst.map(it => it.place), `${what} moves a button`);
      if (now.isOn) seenOn.add(label);
    }
  }

  assert.ok(["Postmanscheme", "Dog", "Hurry the year"].every(label => seenOn.has(label)));
  console.log(`passed: every button shows whether it's on, in ${scheme} colors, ${screen.width} wide`);
}

await withChromium([], async browser => {
  for (const scheme of ["light", "dark"]) {
    for (const width of [1280, 390]) await checkEveryButton(browser, scheme, { width, height: 900 });
  }

  const tab = await openForced(browser, "light");
  await tab.run(() => rig.pass(4));
  await tab.run(() => rig.press("Dog"));
  for (let frames = 0; !(await tab.run(() => rig.words(".caption"))).includes("dog"); frames++) {
    assert.ok(frames < 100, "the dog never has his go");
    assert.ok((await lookAt(tab, "Dog")).ring > 0.4, "the dog's button doesn't show that he's waiting");
    assert.equal((await lookAt(tab, "Postman")).ring, 0);
    await tab.run(() => rig.frame());
  }

  assert.deepEqual(await lookAt(tab, "Dog"), await lookAt(tab, "Postman"));
  console.log("passed: the dog's button stands out from the postman's until his go begins");
});
