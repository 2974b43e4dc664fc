@import "stet/look";

@palette { color: #9147b8; gray: warm }

:root {
  --font-sans: "Iowan Old Style", "Palatino Linotype", Palatino, Georgia, serif;
  --font-size: 17px;
  --paper: #fdf8ec;
  --ink: #3a3340;
}

body { background: var(--paper) }

main {
  display: flex;
  flex-direction: column;
  justify-content: center;
  gap: 0.55rem;
  min-height: 100dvh;
  padding: 0.5rem 0;
  background: var(--paper);
  color: var(--ink);
}

/* The title is lettered in the picture, so this one is for screen readers and phones. */
h1 { position: absolute; top: 0; margin: 0; clip-path: inset(50%) }

/* The picture takes all the room that the words and the buttons leave. */
canvas {
  display: block;
  width: min(100%, max(36rem, (100dvh - 10rem) * 1400 / 740));
  aspect-ratio: 1400 / 740;
  margin: auto;
  touch-action: manipulation;
  -webkit-tap-highlight-color: transparent;
}

canvas.inviting { cursor: pointer }

.caption {
  margin: 0;
  padding: 0 1rem;
  font-size: clamp(1.1rem, 1.9vw, 1.55rem);
  font-style: italic;
  line-height: 1.3;
  text-align: center;
}

.buttons {
  display: flex;
  flex-wrap: wrap;
  align-items: center;
  justify-content: center;
  gap: 0.4rem;
  padding: 0 0.75rem;
  outline: none;
}

.hint, .facts { color: #6b6070; font-size: 0.9rem }

/* A button is a wobbly outline, lightly colored in. */
button {
  --crayon: #c3c4cf;
  --pressure: 30%;
  --wax: color-mix(in srgb, var(--crayon) var(--pressure), transparent);
  height: 2rem;
  min-height: 0;
  padding: 0 0.7rem;
  border: 2px solid color-mix(in srgb, var(--crayon) 70%, var(--ink));
  border-radius: 14px 7px 16px 8px / 8px 15px 7px 14px;
  background: repeating-linear-gradient(130deg, var(--wax) 0 3px, transparent 4px 5px, var(--wax) 6px 7px);
  box-shadow: none;
  color: var(--ink);
  font-size: 0.92rem;
}

button:nth-child(odd) { border-radius: 8px 15px 7px 14px / 14px 7px 16px 8px }
button:hover:enabled { --pressure: 45%; rotate: -1.5deg }
button.waiting, button[aria-pressed="true"]:enabled { --pressure: 45%; box-shadow: 0 0 0 2px var(--ink) }
button.hurry { --crayon: #f3b922; font-weight: 700 }
button.pause { min-width: 5.4rem }

/* Forced colors drop shadows, so a button that's on opts out, and takes the device's colors itself. */
@media (forced-colors: active) {
  button.waiting, button[aria-pressed="true"]:enabled {
    forced-color-adjust: none;
    border-color: ButtonText;
    outline-color: Highlight;
    background: Highlight;
    box-shadow: 0 0 0 2px ButtonText;
    color: HighlightText;
  }

  .scheme { forced-color-adjust: auto; color: ButtonText }
}

/* The tag hangs on a button's top edge, so that no button moves as tags come and go. */
.senders { row-gap: 0.7rem; margin-top: 0.2rem }
.senders button { position: relative; overflow: visible }

.scheme {
  position: absolute;
  top: -0.68rem;
  left: 50%;
  translate: -50%;
  display: flex;
  align-items: center;
  padding: 0 0.25rem 0 0.1rem;
  border: 1px solid #a56d0a;
  border-radius: 6px 4px 7px 3px;
  background: #ffdf3d;
  font-size: 0.68rem;
  line-height: 1.15;
}

button .scheme svg { width: 1em; height: 1em }

main > footer {
  display: flex;
  align-items: center;
  justify-content: space-between;
  width: min(100%, 66rem);
  margin: 0 auto;
}

.pacing { flex: none }

.facts {
  display: flex;
  flex-wrap: wrap;
  margin: 0;
  padding: 0 0.75rem;
  list-style: none;
}

.facts li { margin: 0 }
.facts li + li::before { content: "·"; margin: 0 0.55rem }

/* A phone shows the middle of the green, and the rest is a swipe away. */
@media (max-width: 700px) and (orientation: portrait) {
  main { justify-content: start; gap: 0.7rem }
  h1 { position: static; clip-path: none; color: #9147b8; font-size: 1.4rem; text-align: center }
  .stage { overflow-x: auto }
  canvas { width: min(200vw, 860px); max-width: none }
  .caption { display: grid; place-items: center; min-height: 2.6em }
  .hint { width: 100%; text-align: center }
  .senders { order: 1 }
  main > footer { display: contents }
  .facts { order: 2; justify-content: center; gap: 0 1rem }
  .facts li + li::before { content: none }
  button { height: 2.4rem }
}
