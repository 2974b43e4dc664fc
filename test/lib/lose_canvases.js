// This runs in the page, and takes its canvases away by the HTML standard's steps. Unlike a real
// restart, it can take any of them, between any two frames, and as often as it's asked.
window.thief = (() => {
  const pens = [], lost = new Set();
  const { getContext } = HTMLCanvasElement.prototype;
  HTMLCanvasElement.prototype.getContext = function (...options) {
    const pen = getContext.apply(this, options);
    if (!pens.includes(pen)) pens.unshift(pen);
    return pen;
  };
  CanvasRenderingContext2D.prototype.isContextLost = function () { return lost.has(this); };

  // A choice is "all", "shown", "hidden", or a number that counts back from the newest canvas.
  const chosen = choice => pens.filter((pen, age) => {
    return ["all", pen.canvas.isConnected ? "shown" : "hidden", age].includes(choice);
  });

  return {
    take(choice) {
      for (const pen of chosen(choice).filter(pen => !lost.has(pen))) {
        lost.add(pen);
        pen.reset();
        pen.canvas.dispatchEvent(new Event("contextlost", { cancelable: true }));
      }
    },

    // Whatever was drawn on a canvas while it was lost is gone too.
    giveBack(choice) {
      for (const pen of chosen(choice).filter(pen => lost.has(pen))) {
        lost.delete(pen);
        pen.save();
        pen.resetTransform();
        pen.clearRect(0, 0, pen.canvas.width, pen.canvas.height);
        pen.restore();
        pen.canvas.dispatchEvent(new Event("contextrestored"));
      }
    },
  };
})();
