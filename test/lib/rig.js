// This runs in the page, ahead of the page's own code. Frames come only when a script asks for them,
// so two visits that take the same steps paint the very same pictures.
window.rig = (() => {
  const asked = new Map();
  let lastRequest = 0, clock = 0;
  const realFrame = requestAnimationFrame.bind(window);
  window.requestAnimationFrame = callback => (asked.set(++lastRequest, callback), lastRequest);
  window.cancelAnimationFrame = request => asked.delete(request);

  const settle = () => scheduler.postTask(() => {}, { priority: "background" });
  const shown = () => document.querySelector("canvas");
  const words = selector => [...document.querySelectorAll(selector)].map(it => it.textContent).join("|");
  const button = label => [...document.querySelectorAll("button")].find(it => it.textContent.startsWith(label));
  const heard = event => new Promise(done => shown().addEventListener(event, done, { once: true }));

  async function frame(seconds = 0.25) {
    clock += 1000 * seconds;
    const callbacks = [...asked.values()];
    asked.clear();
    for (const callback of callbacks) callback(clock);
    await settle();
  }

  // Painting is slow on a software GPU, so this leaves it out until one last frame. A paused page
  // wouldn't paint that one.
  async function unpainted(steps, lastSeconds) {
    const pen = shown().getContext("2d"), strokes = ["fill", "fillRect", "stroke", "drawImage"];
    for (const name of strokes) pen[name] = () => {};
    await steps();
    for (const name of strokes) delete pen[name];
    await frame(lastSeconds);
  }

  // This reads a copy, since Chromium takes a canvas off the GPU once it has been read.
  function pixels() {
    const { width, height } = shown();
    const copy = new OffscreenCanvas(width, height).getContext("2d", { willReadFrequently: true });
    copy.drawImage(shown(), 0, 0);
    return copy.getImageData(0, 0, width, height);
  }

  return {
    button,
    frame,
    heard,
    words,

    async start() {
      while (!shown() || asked.size === 0) await new Promise(realFrame);
      await frame(0);
    },

    pass: seconds => unpainted(async () => {
      for (let passed = 0.25; passed < seconds; passed += 0.25) await frame();
    }),

    until: (selector, expected, secondsPerFrame = 0.25) => unpainted(async () => {
      for (let frames = 0; words(selector) !== expected; frames++) {
        if (frames === 500) throw new Error(`${selector} never said "${expected}"`);
        await frame(secondsPerFrame);
      }
    }, secondsPerFrame),

    async press(label) {
      button(label).click();
      await settle();
    },

    story: () => words(".caption, .facts li, .pause, .waiting, [aria-pressed=true]"),

    digest: async () => new Uint8Array(await crypto.subtle.digest("SHA-1", pixels().data)).join(),

    // The mean red, green, blue and alpha of each square in a grid that's 35 across and 18 down.
    squares() {
      const { data, width } = pixels(), side = width / 35, sums = Array(35 * 18 * 4).fill(0);
      for (let at = 0; at < 18 * side * width * 4; at++) {
        const x = (at >> 2) % width, y = Math.floor((at >> 2) / width);
        sums[(Math.floor(y / side) * 35 + Math.floor(x / side)) * 4 + at % 4] += data[at];
      }
      return sums.map(sum => sum / side ** 2);
    },
  };
})();
