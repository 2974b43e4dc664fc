@import "stet/look";

@palette { color: #9147b8; gray: warm }

:root {
  --font-sans: "Iowan Old Style", "Palatino Linotype", Palatino, Georgia, serif;
  --font-size: 17px;
  --paper: #fdf8ec;
  --ink: #3a3340;
}

body { background: var(--paper) }

main {
  display: flex;
  flex-direction: column;
  justify-content: center;
  gap: 0.55rem;
  min-height: 100dvh;
  padding: 0.5rem 0;
  background: var(--paper);
  color: var(--ink);
}

/* The picture takes all the room that the words and the buttons leave. */
canvas {
  display: block;
  width: min(100%, (100dvh - 10.5rem) * 1400 / 740);
  aspect-ratio: 1400 / 740;
  margin: auto;
  touch-action: manipulation;
  -webkit-tap-highlight-color: transparent;
}

canvas.inviting { cursor: pointer }
