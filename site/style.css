@import "stet/look";

@palette { color: #ffc629 }

:root {
  --ink: #1c1230;
  --cream: #fff6df;
  --gold: #ffc629;
  --font-sans: "Iowan Old Style", "Palatino Linotype", Palatino, Georgia, "DejaVu Serif", serif;
  --font-heading: var(--font-sans);
}

main {
  display: grid;
  grid-template: minmax(0, 1fr) auto / minmax(0, 1fr);
  height: 100dvh;
  background: var(--ink);
  color: var(--cream);
}

.stage {
  position: relative;
  grid-area: 1 / 1;
  overflow: hidden;
  container-type: size;
  user-select: none;
  -webkit-user-select: none;
}

canvas {
  position: absolute;
  inset: 0;
  width: 100%;
  height: 100%;
  touch-action: none;
}

/* The field may be all that's in view, so it has to let a pinch zoom out again. */
canvas.zoomed-in { touch-action: pinch-zoom }
